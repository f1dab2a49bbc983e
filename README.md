# guess
`guess` is an emulator for researchers who want to know whether a processor can usefully guess data before it arrives. When a load has to wait for memory, this invented processor guesses its value from the load's recent values, and runs the instructions that depend on it without waiting. A result *rests on* a guess if it was worked out from it, through registers or memory.

When memory answers and a guess was wrong, there are two ways to recover:
- **Selective repair** repeats just the instructions that rest on the wrong guess, and leaves the others alone.
- **Discarding** throws away all the work after the load, and fetches it again.

The command runs your program in three ways: with no guessing, with selective repair and with discarding. It then reports how accurate the guesses were, how much work was repeated and how many cycles each load gained.

## Running a program
These commands build the emulator, turn a source into a *byte program*, and run that. The source builds a linked list and then walks it. Its nodes are mostly 64 bytes apart, so the next pointer is slow to load but easy to guess.

```sh
stet build
tmp/main assemble examples/list.s -o tmp/list.bin
tmp/main run tmp/list.bin
```
```text
out 1918935452
Halted after 102,988 instructions.

                    cycles  gained  speedup  guesses  accuracy  repeated  false faults
no guessing         812596
selective repair    166055  646541    4.89x     6920     98.0%      1851             2
discard later work  166679  645917    4.88x     6920     98.0%      1851             2

selective repair    runs  slow  guesses  right  wrong  accuracy  repeated  gained
13: ldw r2, [r1+4]  7913  7666        0      0      0         -         0       0
15: ldw r1, [r1]    7913  7666     6920   6303    124     98.0%      1851  646541

discard later work  runs  slow  guesses  right  wrong  accuracy  repeated  gained
13: ldw r2, [r1+4]  7913  7543        0      0      0         -         0       0
15: ldw r1, [r1]    7913  7543     6920   6303    124     98.0%      1851  645917
```

The report starts with what the program printed and how it ended. Its first table compares the three runs, and shows that guessing makes this program nearly five times as fast. The other two have a row for each load, and show that the whole gain comes from instruction 15, which loads the next pointer. The two ways to recover hardly differ here, since the later work all needs that pointer.

| Column | Meaning |
|-|-|
| runs, slow | The load's committed runs, and how many of them had to wait for memory |
| guesses | All that were made. One that's thrown away before its check is neither right nor wrong |
| accuracy | Right guesses as a share of those checked. Discarding drops more unchecked, so it can score higher |
| repeated | Instructions that had started, and were undone by a wrong guess or a clash |
| false faults | Faults that rested on a wrong guess or a clashing load, and were dropped |
| gained | For a run, the cycles saved over no guessing. For a load, how many more the run takes if that load alone is never guessed. It can be negative |

Options change the machine. The first command below lists them, and the second lets the machine guess sooner and have more guesses open. A program that never halts needs `--limit N`, which stops it after N instructions.

```sh
tmp/main run --help
tmp/main run tmp/list.bin --guesses 16 --confidence 2
```

There are more programs in examples/. In lookup.s, there's work that a wrong guess needn't disturb, so selective repair repeats about half as much as discarding. The pointers in scattered.s can't be guessed at all.

The exit code is 1 if the program faults, 2 for bad input, and 3 if a result or the help can't be written.

One core emulates about 30 million instructions a second. A report takes three runs, and two more for each load that's guessed, which are spread over all cores. With `--skip-load-gains` it takes just the three. Each load's `gained` is then `-`, and every other value is the same.

## Early loads
A load usually waits until every older store is *certain*: its address is known and rests on no guess, and the stores before it are certain too. So guessing does little for a program that stores at guessed addresses. The keys in examples/histogram.s are guessed 99.3% right, and its speedup is 1.00x.

With `--early-loads`, a load waits only until every older store has an address, guessed or not. It's *early* if it starts while one of them isn't certain. That gives the same program a speedup of nearly 6.

```sh
tmp/main assemble examples/histogram.s -o tmp/histogram.bin
tmp/main run tmp/histogram.bin --early-loads
```
```text
out 2579
out 8310487
Halted after 122,971 instructions.

                    cycles  gained  speedup  guesses  accuracy  repeated  false faults  early  clashes
no guessing         852576
selective repair    145597  706979    5.86x     8079     95.5%      1999             0  23625      134
discard later work  142629  709947    5.98x     8157     99.3%      2515             0  23292        0

selective repair  runs  slow  guesses  right  wrong  accuracy  repeated  gained  early  clashes
13: ldb r2, [r1]  8188  8188     8079   7720    359     95.5%      1731  706979   8078        0
14: ldw r3, [r2]  8188     1        0      0      0         -         0       0   7668        0
17: ldw r5, [0]   8188     2        0      0      0         -       268       0   7879      134

discard later work  runs  slow  guesses  right  wrong  accuracy  repeated  gained  early  clashes
13: ldb r2, [r1]    8188  7899     8157   7780     48     99.3%      2515  709947   7779        0
14: ldw r3, [r2]    8188     1        0      0      0         -         0       0   7733        0
17: ldw r5, [0]     8188     1        0      0      0         -         0       0   7780        0
```

When a store becomes certain, a later load that has started *clashes* if it shares a byte with the store, and took its value neither from that store nor from one between them. That undoes the load and all that used its result, which count as `repeated` in its row. Any other load that passed the store is left alone, even if the store's guessed address was wrong. A branch that used an early load doesn't turn fetch until the stores before that load are certain.

The option adds two columns to every table.

| Column | Meaning |
|-|-|
| early | The load's committed runs whose last start was early |
| clashes | Its clashes, on wrong paths too. Discarding has none, since the wrong guess takes the store with it |

The first table has the totals. The runs that measure a load's gain use the option too, and the "no guessing" cycles are the same with it as without.

### Comparing values
A load clashes even if the store writes the bytes that it already has, as when a program sets a flag that's already set. Add `--compare-values`, and such a load is *spared* if, in the cycle when the store becomes certain, its result and the register that the store writes can both be used, and each byte that they share is the same. It isn't undone, adds nothing to `clashes` or `repeated`, and is still `early`. Nothing waits for a value in order to compare it, and a load that one store spared may clash with the next.

The program in examples/marks.s keeps setting marks that are already set. With `--early-loads` alone, it has 253 clashes, and selective repair repeats 8,062 instructions. Comparing values spares all but 31 of those loads, though the run takes just as many cycles.

```sh
tmp/main assemble examples/marks.s -o tmp/marks.bin
tmp/main run tmp/marks.bin --early-loads --compare-values
```
```text
out 3531176960
Halted after 113,798 instructions.

                    cycles  gained  speedup  guesses  accuracy  repeated  false faults  early  clashes
no guessing         829076
selective repair    237955  591121    3.48x     6095     66.6%      7396             0  10380       31
discard later work  241160  587916    3.44x     6096     94.4%     13462             0   8635        0

selective repair  runs  slow  guesses  right  wrong  accuracy  repeated  gained  early  clashes
11: ldw r2, [r1]  8128  8128     6095   4064   2031     66.6%      7365  591121   6094        0
13: ldb r4, [0]   8128     0        0      0      0         -        31       0   4286       31

discard later work  runs  slow  guesses  right  wrong  accuracy  repeated  gained  early  clashes
11: ldw r2, [r1]    8128  6350     6096   4318    254     94.4%     13462  587916   4317        0
13: ldb r4, [0]     8128     0        0      0      0         -         0       0   4318        0
```

Either value may be a guess. If the store's rests on one, the spared load and its users now do too, and are repeated if it's wrong. If the load's own guess is wrong, the value that replaces it has the store's bytes.

The runs that measure a load's gain use the option too. It changes nothing for "no guessing" or for discarding, or without `--early-loads`.

## Programs
There are 16 registers of 32 bits, and r0 is always 0. Arithmetic is unsigned and wraps. Memory is little-endian, and is separate from the code.

| Write | To |
|-|-|
| `add r1, r2, X`, and `sub mul div rem and or xor shl shr` | Set r1 to r2 + X, and so on. A shift's count is taken modulo 32 |
| `ldw r1, [X]`, `ldb r1, [X]` | Load a word or a byte |
| `stw r1, [X]`, `stb r1, [X]` | Store a word or a byte |
| `beq r1, r2, TARGET`, and `bne blt bge` | Branch to a label or an instruction's number. `beq r0, r0, TARGET` always does |
| `out r1` | Print a number |
| `halt` | Stop, as running past the last instruction also does |
| `name:` and `; words` | Make a label, or a comment that runs to the end of its line. A line ends at LF, CR LF or CR |
| `.memory N` | Have N bytes of memory, up to 16 MiB. The default is 1 MiB |
| `.words ADDRESS, N, …` and `.bytes ADDRESS, N, …` | Say what memory starts with. The rest is 0 |

X is a register, a number or both, as in `r3`, `0x40` or `r3-4`. **It has one register at most, and that comes first.** So `[4+r1]` and `r2+r3` are refused, though the message only says that a number was expected.

A division by zero, an address outside memory or a misaligned word is a fault, which ends the program. To write byte programs with another tool, see the tops of src/program.stet and src/instruction.stet.

`list` prints a whole source, which assembles to the same byte program. It has `.memory`, the instructions with their numbers as labels, a label for the end if a branch goes there, and the data as `.bytes` in rows of 16. A row of zeros is left out, unless it's the last.

```sh
tmp/main list tmp/list.bin
```

Take care with two kinds of file:
- **A byte program doesn't record the length of its data.** A file that's cut short there is accepted, and runs with zeros for the missing bytes.
- **A file is read whole before it's looked at.** A huge one can use up memory, even if it's then refused.

## The machine
- Instructions start out of order, oldest first, and commit in order. A multiplication takes 3 cycles, a division 12, a load that hits the cache 3, and the rest 1.
- For each load, it remembers the last value and the four steps before it, and looks for steps that repeat with a period of 1 to 4. That covers constants, strides and short cycles. A guess follows the period that has held for the most steps in a row, counting those from before a wrong guess too, and ties go to the shortest. Its confidence is how many steps in a row have fitted since its latest wrong guess.
- For `ldb`, steps and guesses are taken modulo 256. So 240 to 0 is a step of 16, and keeps the load's confidence.
- A slow load is guessed if it's confident enough and a bit of the mask is free. Each result's mask is the union of its operands', including one that's passed through memory, or that a spared load was compared with.
- When memory answers, a right guess is cleared from every mask. After a wrong one, selective repair restarts the instructions that have its bit, while discarding fetches all later ones again.
- A mispredicted branch turns fetch only once it rests on no unconfirmed guess.

NOTES.md has the finer points of the timing and the counts.

## What's proved
`stet prove` proves these for every program and every machine. Here a spared load also rests on the stored value that it was compared with.

**What a program does**
- Guessing never changes it. Whatever the options, a run that ends or reaches its limit has the output, registers, memory, instruction count and ending of running the program one instruction at a time, as src/meaning.stet defines. So a fault that comes only from a wrong guess or a clashing load is never delivered, and a real one always is.
- No result becomes permanent while it rests on an unconfirmed guess. Each result's mask has exactly the unconfirmed guesses that it rests on, and it commits only once that mask is empty. A guess isn't due to be checked before its cache line arrives.
- Nothing that an early load gave becomes permanent, or is delivered as a fault, before the older stores are certain. A store becomes certain only when its address rests on no guess, the older stores are certain, and no load that clashes with it is left.

**What's undone**
- Selective repair repeats all the work that rests on a wrong guess, and no other. That work's old values, guesses and faults can't be used or delivered. A right guess undoes nothing.
- A clash undoes just the load and the work that used its result. It happens only with `--early-loads`, and only to a load that clashes with a store that's becoming certain.
- Apart from a wrong guess and a clash, only a mispredicted branch undoes work. It can't do so while it rests on a guess, or on an early load whose older stores aren't all certain.
- A load that would clash is spared just when `--compare-values` is on, both values can be used, and their shared bytes agree. Sparing itself undoes nothing, and changes no result that's in use. But either value may be a guess, and a wrong one is repaired as usual.

**What's guessed**
- A load is guessed only if it's slow and has earned confidence. Slow means that its cache line is missing, or won't arrive in the time of a hit. Earned means that its last `--confidence` steps have fitted one pattern, since it last lost confidence.
- The predictor follows the period that has held for the most steps in a row, wrong guesses or not, and the shortest if there's a tie. Its answer is the last value, stepped on by repeating that many of the last steps. All periods that have held for 3 steps give the same answer, so the choice matters only with `--confidence` of 2 or less.
- A byte load is never guessed to hold more than 255. Its steps and the predictor's answer are taken modulo 256, and a word's modulo 2³².

**Reading a byte program**
- Once a file has been read, decoding it never crashes or hangs.
- A file is accepted exactly when its header, instructions and branch targets are valid and its data fits in its memory. The result has just the file's memory size, instructions and data.
- A valid instruction's bytes read back as that instruction, and no other bytes decode.

The proofs don't say that the machine never stalls or panics, that it ever guesses or starts a load early, or how long anything takes.

## What's only tested
**Every cycle count and every number in the report** is only tested. The tests have a slow, plain machine that has no masks, and follows the values that were really used. On random programs, they compare the cycles, the counts, each load's gain and the printed report with that machine's. They also compare the cycles and counts on the default machine, on machines whose delays reach 1000 cycles, and on code of any shape. That comparison is the check on:
- **The cache:** which lines it holds.
- **The machine's use of the predictor:** that it learns each load's committed values, loses confidence at a wrong guess and looks far enough ahead, and that its answer is the value that's guessed.
- **The timing of early loads:** when one may start, which guessed address it takes a value from, the order of clashes, the cycle in which values are compared, and that a guess is scored against what memory held when its load started.

Other tests check these:
- **Each option changes only what it should.** `--early-loads` leaves the "no guessing" run alone, and discarding meets no clash. `--compare-values` changes only selective repair with early loads, and `--skip-load-gains` only each load's gain.
- **The instructions mean what "Programs" says.** The proofs take that from src/meaning.stet, so the machine's results are also compared with a separate plain interpreter's.
- **Sources and listings are handled rightly.** The valid instructions are just those that a source can have. A listing assembles to the same byte program, on random programs and on the largest data. The assembler, the writing of byte programs and the command line have tests of their own, and this page's examples are run as they're shown.
- **Large programs are quick enough.** With `--skip-load-gains`, a loop of 8,192 loads takes under 10 seconds of processor time, and usually about 0.2. slow/cores.sh, which is run by hand, checks that a report's runs are spread over the cores.

Besides that, whenever a run that guesses ends, the command checks that it has the same output, registers, memory and ending as the run that doesn't.

## Finding your way in the code
`stet prove` proves the claims, and `stet test --scripts` runs the tests.

| Where | What's there |
|-|-|
| src/main.stet, study.stet and report.stet | The command line, the runs that a report takes, and its layout |
| src/machine.stet and src/machine/ | The processor's cycle, and a file for each of its steps |
| src/specs/ | What the machine's claims say. Start with soundness.stet, which has what each step keeps true |
| src/proofs/ | The lemmas that prove them |
| src/meaning.stet, interpreter.tests, plain_machine.tests and plain_report.tests | The plain versions that the code is checked against, which are kept apart from it on purpose |
| src/reports/ and test/ | Tests of whole reports, and scripts that try the built command |
