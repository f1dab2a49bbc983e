# Notes

## Open questions
SPEC.md is a brief, so the instruction set and the timing are invented. These choices affect the researcher's numbers the most.
- **What does one load "gain"?** Guesses overlap, so a run's gain has no exact split. A load's gain is how much longer the run takes if that one load is never guessed. The loads' gains needn't add up to the run's.
- **May a guess steer a branch, or place a store?** No. Both are computed on guesses, but a branch turns fetch around, and later loads pass a store, only once those guesses are confirmed. Otherwise a wrong guess would undo work that never used its value. A bolder machine might gain more.

## Rules that must always hold
1. Guessing never changes what my program does: its output, registers, memory and ending are those of running it one instruction at a time.
2. No result becomes permanent while it depends on an unconfirmed guess.
3. Selective repair repeats every instruction that used a wrong value, and leaves independent ones alone.
4. A fault caused only by a wrong guess is never delivered to my program, and a real fault always is.
5. A load is guessed only if it's slow and the machine is confident enough about it.
6. The numbers in the report are what the machine really did, and are the same on every run.
