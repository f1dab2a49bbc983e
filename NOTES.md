# Notes

## Open questions
SPEC.md is a brief, so the instruction set and the timing are invented. These choices affect the researcher's numbers the most.
- **What does one load "gain"?** Guesses overlap, so a run's gain has no exact split. A load's gain is how much longer the run takes if that one load is never guessed. The loads' gains needn't add up to the run's: if the next address needs two loads, each is credited with the whole gain. It also takes two more runs for each guessed load, so a program with thousands of them is slow to report. Sharing out one run's saved cycles would be quick and would add up, but the shares would be arbitrary.
- **May a guess steer a branch, or place a store?** No. Both are computed on guesses, but a branch turns fetch around, and later loads pass a store, only once those guesses are confirmed. Otherwise a wrong guess would undo work that never used its value. A bolder machine might gain more.
- **Should older values win back a load's confidence?** They do. After a wrong guess, the load's earlier runs that are still in flight commit and count as fitting steps, so it can be guessed again by the pattern that just failed. The alternative is not to guess it until the run that was wrong has committed. That would make about 1 guess in 170 fewer on lookup.s, and 1 in 5 fewer on a loop whose commits lag far behind its loads.
- **Should a byte program's file say how long its data is?** It doesn't, so a file that's cut short within its data is accepted, and runs with zeros for the missing bytes. A length or a checksum in the header would catch that, but existing files would have to be made again.

## Rules that must always hold
1. Guessing never changes what my program does: its output, registers, memory and ending are those of running it one instruction at a time.
2. No result becomes permanent while it depends on an unconfirmed guess.
3. Selective repair repeats every instruction that used a wrong value, and leaves independent ones alone.
4. A fault caused only by a wrong guess is never delivered to my program, and a real fault always is.
5. A load is guessed only if it's slow and the machine is confident enough about it.
6. The numbers in the report are what the machine really did, and are the same on every run.

## Other rules
- The cache is direct-mapped, and any number of misses may be in flight. A load whose line is on its way waits for the rest of that time, and is slow if that's longer than a hit.
- A load on a wrong guess or a wrong path still fills the cache, so it can help or hurt later loads. A committed store puts its line in the cache at no cost.
- A load waits until every older store's address is certain. It then takes its value from the latest store that overlaps it, in the time of a hit. If that store has only some of its bytes, it waits for the store to commit.
- A guess can be used 3 cycles after its load starts. A slow load that isn't guessed when it starts is not guessed later in that wait.
- The predictor learns from every committed load, slow or not. A wrong guess takes away its confidence in that load at once. With `--confidence 0`, a load is guessed once it has been committed at all.
- Discarding happens after every wrong guess, even one that nothing has used yet.
- Each branch has a two-bit counter, which starts by expecting a backward branch to be taken and a forward one not. A taken branch doesn't slow fetch.
- Guesses and repeated instructions are counted on wrong paths too. A load's table row appears if it was committed or guessed.
- A guess is checked against the address that its load used, even one that rests on another guess. If that holds another value, the guess counts as wrong and costs the load its confidence.
- A fault that rested on a wrong guess counts as a false fault, even if it comes again with the true value and is then delivered.
- A label may be a number, as in what `list` prints. A branch to that number goes to the label, and not to the instruction with that number.
- A halt counts as an instruction, and one that faults doesn't.
- A program's output is printed with the report, after all the runs have ended.
