// Early loads that pass a store at a guessed address, and what their clashes undo.
import ../machine { Run, Tally }
import ./twice { eager, eager_and_early, run_twice }

// Instruction 2 stores at r2, so it's guessed to write the word at 8, and really writes at
// `second`. On the first pass, a load that follows it is slow, since the cache is empty.
fn after_guessed_store(second: Int, body: Str) -> Run {
  code = "stw r1, [r2]\n{body}"
  early = run_twice(eager_and_early, :selective, second, code)
  expect early.state == run_twice(eager, none, second, code).state
  early
}

test "a load that passes a store and shares no byte is left alone, whatever the guess" {
  (second, load) = (each(8, 20), each("ldw r3, [16]", "ldb r3, [19]", "ldb r3, [24]"))
  expect after_guessed_store(second, "{load}\nout r3").tallies[3]
    == Tally { runs: 2, slow: 1, early: 1 }
}

test "a clash undoes the load and its users, through registers and memory, and nothing else" {
  users = "add r4, r3, 1\nstw r4, [32]\nldb r5, [32]\nout r5"
  independent = "ldw r6, [36]\nout r6\nadd r3, r0, 0\nout r3"
  early = after_guessed_store(20, "ldw r3, [20]\n{users}\n{independent}")
  expect early.state.output == [1, 0, 0, 129, 0, 0]
  expect early.tallies[3] == Tally { runs: 2, slow: 1, repeated: 5, clashes: 1 }
  expect early.tallies[8].early == 1
}

test "a load clashes even if its value is the same" {
  expect after_guessed_store(20, "ldb r3, [23]").tallies[3].clashes == 1
}

test "a load that faults doesn't clash" {
  early = after_guessed_store(20, "shr r3, r1, 7\nldw r4, [r3+20]")
  expect early.state.ending == :faulted(:misaligned, 4) and early.tallies[4].clashes == 0
}

test "a load that a later store fed doesn't clash" {
  expect after_guessed_store(20, "stw r0, [20]\nldw r3, [20]").tallies[4]
    == Tally { runs: 2, early: 1 }
}

test "a load that an older load's clash has undone doesn't clash itself" {
  early = after_guessed_store(20, "ldb r3, [21]\nldw r4, [r3+20]")
  expect early.tallies[3] == Tally { runs: 2, slow: 1, repeated: 2, clashes: 1 }
  expect early.tallies[4] == Tally { runs: 2 }
}

test "a store whose address came from a clashing load isn't certain until that's redone" {
  early = after_guessed_store(20, "ldw r3, [20]\nstw r1, [r3+32]\nldw r4, [160]\nout r4")
  expect early.state.output == [0, 128] and early.tallies[5].clashes == 1
}

test "a fault that comes only from a clashing load is dropped, and one that it hid is delivered" {
  // On the second pass, r4 is 0 with the stale word, and -128 with the stored one.
  dropped = after_guessed_store(20, "ldw r3, [20]\nsub r4, r1, r3+128\nrem r5, r1, r4")
  expect dropped.state.ending == :halted and dropped.tallies[3].false_faults == 1
  hidden = after_guessed_store(20, "ldw r3, [20]\nldw r4, [r3+128]")
  expect hidden.state.ending == :faulted(:outside_memory, 4)
}

test "a branch that a stale load sends the other way discards nothing" {
  // r4 is really 128 on the second pass, but the stale word makes it 0.
  route = each("add r4, r3, 0", "stw r3, [32]\nldw r4, [32]")
  branches = "add r7, r0, 64\nbeq r1, r7, skip\nbeq r4, OTHER, skip\ndiv r5, r1, 3\nskip: out r5"
  body = "ldw r3, [20]\n{route}\n{branches}"
  misled = after_guessed_store(20, body.replace("OTHER", "r0"))
  steady = after_guessed_store(20, body.replace("OTHER", "r7"))
  expect misled.tallies[3].clashes == 1 and misled == steady
}

// Whether a branch on r4 turns fetch too late to be hidden by the second pass's slow load.
fn is_turn_late(opening: Str) -> Bool {
  body = "{opening}\nadd r4, r4, r1\nadd r7, r0, OTHER\nbeq r4, r7, next\nnext:"
  turned = run_twice(eager_and_early, :selective, 8, body.replace("OTHER", "128"))
  steady = run_twice(eager_and_early, :selective, 8, body.replace("OTHER", "1"))
  turned.cycles > steady.cycles
}

test is_turn_late {
  "stw r1, [r2]\nldw r4, [20]"                             => true
  "stw r1, [r2]\nldw r3, [20]\nstw r3, [32]\nldw r4, [32]" => true
  "stw r1, [r2]\nldw r3, [20]"                             => false
  "stw r1, [r2]\nldw r3, [20]\ndiv r4, r1, -1"             => false
  "ldw r4, [20]\nstw r1, [r2]"                             => false
}
