# Notes

## Open questions
SPEC.md is a brief, so the instruction set and the timing are invented. These choices affect the researcher's numbers the most.
- **What does one load "gain"?** Guesses overlap, so a run's gain has no exact split. A load's gain is how much longer the run takes if that one load is never guessed. The loads' gains needn't add up to the run's.
- **May a guess steer a branch, or place a store?** No. Both are computed on guesses, but a branch turns fetch around, and later loads pass a store, only once those guesses are confirmed. Otherwise a wrong guess would undo work that never used its value. A bolder machine might gain more.

## Rules that must always hold
1. Guessing never changes what my program does: its output, registers, memory and ending are those of running it one instruction at a time.
2. No result becomes permanent while it depends on an unconfirmed guess.
3. Selective repair repeats every instruction that used a wrong value, and leaves independent ones alone.
4. A fault caused only by a wrong guess is never delivered to my program, and a real fault always is.
5. A load is guessed only if it's slow and the machine is confident enough about it.
6. The numbers in the report are what the machine really did, and are the same on every run.

## Other rules
- The cache is direct-mapped, and any number of misses may be in flight. A load whose line is on its way waits for the rest of that time, and is slow if that's longer than a hit.
- A load on a wrong guess or a wrong path still fills the cache, so it can help or hurt later loads. A committed store puts its line in the cache at no cost.
- A load waits until every older store's address is certain. It then takes its value from the latest store that overlaps it, in the time of a hit. If that store has only some of its bytes, it waits for the store to commit.
- A guess can be used 3 cycles after its load starts. A slow load that isn't guessed when it starts is not guessed later in that wait.
- The predictor learns from every committed load, slow or not. A wrong guess takes away its confidence in that load at once. With `--confidence 0`, a load is guessed once it has been committed at all.
- Discarding happens after every wrong guess, even one that nothing has used yet.
- Each branch has a two-bit counter, which starts by expecting a backward branch to be taken and a forward one not. A taken branch doesn't slow fetch.
- Guesses and repeated instructions are counted on wrong paths too. A load's table row appears if it was committed or guessed.
- A halt counts as an instruction, and one that faults doesn't.
- A program's output is printed with the report, after all the runs have ended.
