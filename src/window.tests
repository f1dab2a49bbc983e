import ./instruction { Register }

fn Window.add_copy(edit self, d: Register, a: Register) -> Id {
  @add(0, Instruction { op: :add, d, a })
}

test "an instruction is ready once its producers have published" {
  var window = Window.new()
  first = window.add_copy(1, 0)
  second = window.add_copy(2, 0)
  sum = window.add(0, Instruction { op: :add, d: 3, a: 1, b: 2 })
  expect window.ready == only(first) | only(second)

  for id in [first, second] { window.start(id) }
  window.publish(second)
  expect window.ready == 0
  window.publish(first)
  expect window.ready == only(sum)
}

test "a discarded instruction is nobody's producer" {
  var window = Window.new()
  kept = window.add_copy(1, 0)
  _ = window.add_copy(1, 1)
  window.discard_after(kept)
  expect window.size() == 1 and window.waiting == only(kept)
  reader = window.add_copy(2, 1)
  expect window.entries[slot_of(reader)].a_producer == kept
}

test "a full window keeps its order wherever it starts in the ring" {
  var window = Window.new()
  for _ in 0..each(0, 1, 63, 100) {
    window.start(window.add_copy(0, 0))
    window.remove_oldest()
  }

  for _ in 0..slot_count { _ = window.add_copy(0, 0) }
  (first, last) = (window.oldest, window.next - 1)
  expect window.oldest_of(window.waiting) == first and window.youngest_of(window.waiting) == last
  expect window.older_than(first) == 0 and window.older_than(last) == ~only(last)
  expect window.younger_than(last) == 0 and window.younger_than(first) == ~only(first)
}
