// Loads that are spared on a guess, which is either their own or the stored value's. On the second
// pass of each case, a store at r2 is guessed to be at 8, and is really somewhere else.
import ../design { Design }
import ../machine { Run, Tally }
import ./twice { eager_and_early, run_twice }

const comparing = Design { ..eager_and_early, compare_values: true }

// Instruction 5 reads 80 and then 208, where it's guessed to find 0x0201 again. The store's byte
// agrees with that guess, whatever memory holds.
test "a load that's spared on its own guess ends up with the store's byte, and memory's others" {
  (held, loaded, wrong) = each((0x0201, 0x0201, 0), (0x0701, 0x0201, 1), (0x0709, 0x0209, 1))
  spared = run_twice(comparing, :selective, 208, """
    .words 80, 0x0201
    .words 208, {held}
    add r5, r0, 2
    stb r5, [r2+1]
    add r7, r1, r1
    ldw r3, [r7-48]
    out r3
    """)

  expect spared.state.output == [0x0201, u32(loaded)]
  expect spared.tallies[5]
    == Tally { runs: 2, slow: 1, guesses: 1, right: 1 - wrong, wrong, repeated: wrong, early: 1 }
}

test "a guessed load that two stores spare ends up with the bytes of both" {
  stores = "add r5, r0, 2\nstb r5, [r2+1]\nstb r0, [r2+2]"
  load = "add r7, r1, r1\nldw r3, [r7-48]\nout r3"
  words = ".words 80, 0x0201\n.words 208, 0x09080706"
  spared = run_twice(comparing, :selective, 208, "{words}\n{stores}\n{load}")
  expect spared.state.output == [0x0201, 0x0900_0206]
  expect spared.tallies[6].wrong == 1 and spared.tallies[6].clashes == 0
}

// Instruction 4 loads r5 from 80 and then 208. The second time, it's guessed to be 12 again, and
// that's still open when instruction 5 becomes certain that it's storing r5 over the 12 at 84.
fn after_guessed_value(value: Int, body: Str) -> Run {
  run_twice(comparing, :selective, 84, """
    .words 80, 12, 12
    .words 208, {value}
    div r7, r1, 1
    add r7, r7, r7
    ldw r5, [r7-48]
    stw r5, [r2]
    {body}
    """)
}

test "a load that's spared on a store's guessed value is repeated only if that's wrong" {
  (value, repeated) = each((12, 0), (16, 3))
  spared = after_guessed_value(value, "ldw r3, [84]\nout r3\nldw r4, [88]\nout r4")
  expect spared.state.output == [12, 0, u32(value), 0]
  expect spared.tallies[4].guesses == 1 and spared.tallies[4].repeated == repeated
  expect spared.tallies[6].clashes == 0 and spared.tallies[6].early == Int(value == 12)
}

test "a store whose address came from such a load isn't certain until the guess is checked" {
  spared = after_guessed_value(16, "ldw r3, [84]\nstw r1, [r3+32]\nldw r4, [48]\nout r4")
  expect spared.state.output == [0, 128] and spared.tallies[8].clashes == 1
  expect spared.tallies[6].clashes == 0
}

test "a fault that comes only from such a load is dropped" {
  // On the second pass, r4 is 0 with the guess, and -4 with the true value.
  spared = after_guessed_value(16, "ldw r3, [84]\nsub r4, r1, r3+116\nrem r6, r1, r4")
  expect spared.state.ending == :halted and spared.tallies[4].false_faults == 1
}

test "a branch that such a load sends the other way discards nothing" {
  // On the second pass, r4 is 140 with the guess, and 144 with the true value.
  body = "ldw r3, [84]\nadd r4, r3, r1\nadd r6, r0, OTHER\nbeq r4, r6, skip\nout r1\nskip:"
  misled = after_guessed_value(16, body.replace("OTHER", "140"))
  steady = after_guessed_value(16, body.replace("OTHER", "1"))
  expect misled.tallies[4].wrong == 1
  expect misled.cycles == steady.cycles and misled.tallies == steady.tallies
}
