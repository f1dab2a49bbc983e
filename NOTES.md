# Notes

## Open questions
None.

## Rules that must always hold
1. Guessing never changes what my program does, whatever the options: its output, registers, memory and ending are those of running it one instruction at a time.
2. No result becomes permanent while it depends on an unconfirmed guess. Nothing that an early load gave becomes permanent, or is delivered as a fault, before the stores older than that load are certain.
3. Selective repair repeats all the work that used a wrong guess or a clashing load, and nothing else. A load that passed a store and doesn't clash is left alone, even if the store's guessed address was wrong. A spared load has used the value that it was compared with.
4. A fault caused only by a wrong guess is never delivered to my program, and a real fault always is.
5. A load is guessed only if it's slow and the machine is confident enough about it.
6. The numbers in the report are what the machine really did, and are the same on every run.
7. `--early-loads` doesn't change the "no guessing" cycles.
8. `--compare-values` changes no number for "no guessing" or for discarding, and nothing without `--early-loads`.
9. With `--confidence` of 3 or more, no report depends on which of the periods that fit is followed.
10. A byte load is never guessed to hold more than 255.
11. Assembling a listing gives back the same byte program, byte for byte.
12. `--skip-load-gains` changes nothing in a report but each load's `gained`.

## Other rules
- The cache is direct-mapped, and any number of misses may be in flight. A load whose line is on its way waits for the rest of that time, and is slow if that's longer than a hit.
- A load on a wrong guess or a wrong path still fills the cache, so it can help or hurt later loads. A committed store puts its line in the cache at no cost.
- A store is certain once its address register can be used and rests on no guess, and all older stores are certain. In each cycle, stores become certain oldest first, after guesses are checked, and before branches turn fetch or anything commits or starts.
- A load waits until every older store is certain, or with `--early-loads`, until each one's address register can be used. It then takes its value from the latest store that overlaps it, in the time of a hit. If that store has only some of its bytes, it waits for the store to commit.
- If a repair or a clash takes a store's address away, loads that haven't started wait for it again.
- When a store becomes certain, a later load clashes if it has started without a fault, shares a byte with the store, and took its value neither from that store nor from one between them. Without `--compare-values`, that is so even if the value would be the same.
- With `--compare-values`, such a load is spared if, in that cycle, its result and the register that the store writes can both be used, and each byte that they share is the same. The store needn't have started, nothing waits for a value, and each store is judged by itself.
- A load that's spared on a stored value that rests on a guess now rests on that guess too, and so do its users. Their branches and stores wait for it to be confirmed, and if it's wrong, they're repeated in the guessed load's row. That isn't a clash.
- A spared load's own guess is scored against what memory held when it started, and its users are repeated if that differs. That is so even if the store made the guess true, and even where it costs more than a clash. The value that replaces the guess has the store's bytes, and memory's for the rest.
- A clash undoes the load and all that used its result, and drops their faults and open guesses. They may start again in that cycle. It costs no confidence. Clashing loads are taken oldest first, and one that's already undone doesn't clash.
- A guess never steers a branch: one that rests on a guess turns fetch only once that's confirmed. One that used an early load, directly or not, turns fetch only once the stores older than that load are certain.
- A guess can be used 3 cycles after its load starts. A slow load that isn't guessed when it starts is not guessed later in that wait.
- The predictor learns from every committed load, slow or not. A wrong guess takes away its confidence in that load at once. The load's older runs that are still in flight can win it back as they commit, even for the pattern that just failed. With `--confidence 0`, a load is guessed once it has been committed at all.
- Discarding happens after every wrong guess, even one that nothing has used yet.
- Each branch has a two-bit counter, which starts by expecting a backward branch to be taken and a forward one not. A taken branch doesn't slow fetch.
- Guesses, clashes and repeated instructions are counted on wrong paths too. A load's table row appears if it was committed, was guessed or clashed.
- A load's gain is found by leaving it out, so the loads' gains needn't add up to the run's. If the next address needs two loads, each is credited with the whole gain.
- A guess is checked against the address that its load used, even one that rests on another guess. If that holds another value, the guess counts as wrong and costs the load its confidence. An early load's guess is checked against what memory held when it started, even if it later clashes.
- A fault that rested on a wrong guess or a clashing load counts as a false fault, even if it comes again with the true value and is then delivered. Under discarding, only those with the wrong guess in their mask count.
- A label may be a number, as in what `list` prints. A branch to that number goes to the label, and not to the instruction with that number.
- A halt counts as an instruction, and one that faults doesn't.
- A program's output is printed with the report, after all the runs have ended.
