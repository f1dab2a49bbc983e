# Notes

## Open questions
None.

## Rules that must always hold
1. Guessing never changes what my program does, whatever the options: its output, registers, memory and ending are those of running it one instruction at a time. So a fault caused only by a wrong guess is never delivered, and a real one always is.
2. No result becomes permanent while it rests on an unconfirmed guess. Nothing that an early load gave becomes permanent, or is delivered as a fault, before the stores older than that load are certain.
3. Selective repair repeats all the work that rests on a wrong guess or a clashing load, and nothing else.
4. A load is guessed only if it's slow and the machine is confident enough about it.
5. A byte load is never guessed to hold more than 255.
6. The numbers in the report are what the machine really did, and are the same on every run.
7. An option changes only what it's for. `--early-loads` can't change the "no guessing" cycles, `--compare-values` can change only selective repair with early loads, and `--skip-load-gains` can change only each load's `gained`.
8. Assembling a listing gives back the same byte program, byte for byte.

## Other rules
### Timing
- In each cycle, guesses are checked first. Then stores become certain, oldest first, and only then does a branch turn fetch or anything commit or start.
- The cache is direct-mapped, and any number of misses may be in flight. A load whose line is on its way waits for the rest of that time.
- A load on a wrong guess or a wrong path still fills the cache, so it can help or hurt later loads. A committed store puts its line in the cache at no cost.
- Each branch has a two-bit counter, which starts by expecting a backward branch to be taken and a forward one not. A taken branch doesn't slow fetch.

### Loads and stores
- A store has an address once its address register can be used. If a repair or a clash takes that away, loads that haven't started wait for it again.
- A load takes its value from the latest older store that overlaps it, in the time of a hit. If that store has only some of its bytes, the load waits for it to commit.
- A store's clashes are taken oldest first. A load that has faulted, or is already undone, doesn't clash.
- Work that a clash undoes loses its open guesses, and may start again in that cycle. A clash costs no confidence.
- A store needn't have started in order to spare a load.

### Guesses
- A guess can be used 3 cycles after its load starts. A slow load that isn't guessed when it starts is not guessed later in that wait.
- A guess is scored against what memory held, when its load started, at the address that the load used. That is so even if the address rested on another guess, or the load later clashes. It's also so if a store that spared the load made the guess true, even where repeating the load's users costs more than a clash.
- The predictor learns from every committed load, slow or not. A wrong guess takes away its confidence in that load at once. The load's older runs that are still in flight can win it back as they commit, even for the pattern that just failed. With `--confidence 0`, a load is guessed once it has been committed at all.
- Discarding happens after every wrong guess, even one that nothing has used yet.

### The report
- Guesses, clashes and repeated instructions are counted on wrong paths too. A load has a row if it was committed, was guessed or clashed.
- If a load was spared on a stored value that rests on a wrong guess, the repeated work counts in the guessed load's row, and isn't a clash.
- The loads' gains needn't add up to the run's. If the next address needs two loads, each is credited with the whole gain.
- A fault counts as false even if it comes again with the true value and is then delivered. Under discarding, only those with the wrong guess in their mask count.
- A halt counts as an instruction, and one that faults doesn't.
- A program's output is printed with the report, after all the runs have ended.

### Sources
- A label may be a number, as in what `list` prints. A branch to that number goes to the label, and not to the instruction with that number.
