// Load 1's address is load 0's guess, and 2 uses load 1. Load 3 and its user 63 stand apart.
fn two_chains() -> Guesses {
  var guesses = Guesses.new()
  guesses.begin(0)
  guesses.inherit(1, 0)
  guesses.begin(1)
  guesses.inherit(2, 1)
  guesses.begin(3)
  guesses.inherit(63, 3)
  guesses
}

test "a guess's users include those that use it through others" {
  guesses = two_chains()
  expect guesses.users_of(0) == 0b110 and guesses.users_of(1) == 0b100
  expect guesses.users_of(3) == 1 << 63
}

test "a result that rests on two guesses needs both confirmed" {
  var guesses = two_chains()
  guesses.end(1)
  expect guesses.masks[2] != 0
  guesses.end(0)
  expect guesses.masks[2] == 0 and guesses.masks[63] != 0
}

test "a dropped guess frees its bit, and the next guess starts with no users" {
  var guesses = two_chains()
  guesses.forget(0b110)
  expect guesses.count() == 2 and not guesses.is_guess(1)
  guesses.begin(9)
  expect guesses.users_of(9) == 0
}

test "each of the most guesses has a bit of its own" {
  var guesses = Guesses.new()
  for load in 0..max_guesses { guesses.begin(load) }
  expect guesses.count() == max_guesses and guesses.users_of(each(0..max_guesses)) == 0
}
