# Reviews
The owner has decided all seven items below. Items 1, 4, 6 and 7 are mended. Item 2 is a rule in NOTES.md, and items 3 and 5 stay as they are, with their warnings in README.md.

## 2027-01-09, at 5c8cc1a: no bug found
I tried these on the built program:
- **Every number in the report,** but the speedup, against a separate model of the rules in README.md and NOTES.md. It agreed on 18,877 random programs and machines, which met about 3,400 clashes, 5,300 spared loads and 22,000 false faults.
- **What the options mustn't change.** On 22,101 more, with up to 5,000 instructions and delays of up to 1,000 cycles, nothing hung or panicked, "no guessing" never changed, and `--compare-values` changed only selective repair with early loads.
- **About 80 odd sources and options:** a byte-order mark, each line ending, numbers and memory at their limits, labels that look like numbers or registers, and a fault just past `--limit`.
- **Files:** empty, cut short, doubled, piped in, reached through a link, an output that's the source, and `list` piped into `assemble`.
- **Size:** 16 MiB of `.words`, a million labels and 33 million outputs each took under 5 seconds. README.md's two reports are what the program prints.

### For the owner to decide
None of these breaks a written rule, but each could mislead or hold up a researcher.

1. **A byte load can be guessed to hold more than 255.** The predictor steps in 32 bits, so it doesn't follow a byte that wraps. With this program, selective repair guesses load 6 2,236 times. Every guess is wrong, and is above 255, so it causes a false fault at 7, whose address no byte could put outside memory. Cut to a byte, each guess would be right. Should `ldb` be predicted modulo 256? That would change existing reports.

       add r9, r0, 0x80000
       fill: stb r2, [r1]
       add r2, r2, 16
       add r1, r1, 64
       blt r1, r9, fill
       add r1, r0, 0
       scan: ldb r2, [r1]
       ldb r3, [r2+0xfff00]
       add r1, r1, 64
       blt r1, r9, scan

2. **Sparing a load on a guess can cost more than the clash.** This is NOTES.md's open question, and both of its cases behave as it says. Run this with `--early-loads --confidence 0 --window 8`. Load 7 is guessed to be 7, and the store makes that true. With `--compare-values` it's spared, but its guess is still scored as wrong and its user is repeated, so selective repair takes 220 cycles. Without it, the load clashes, and the run takes 210.

       .words 0x100, 0x2000
       .words 0x140, 0x1140
       .words 0x1100, 7
       .words 0x1140, 9
       add r1, r0, 0x100
       add r5, r0, 7
       add r9, r0, 0x180
       stw r5, [0x1100]
       top: ldw r2, [r1]
       stw r5, [r2]
       div r7, r1, 1
       ldw r3, [r7+0x1000]
       out r3
       add r1, r1, 64
       blt r1, r9, top

3. **A byte program that's cut short in its data gives a wrong report without warning.** README.md says so, and it was settled that way. A 16 MiB list walk of 524,289 instructions, cut to 100,000 bytes, halts after 3,129 and exits with 0.
4. **Unrolled code is slow to report on,** since each guessed load takes two more runs. A loop of 8,192 loads that runs 100 times, or 1.6 million instructions, took 54 seconds on 4 cores, with nothing printed meanwhile. No option skips the loads' gains.
5. **A file is read whole before it's looked at.** One of 3 GiB that isn't a byte program takes 3 GiB of memory to refuse, and `list /dev/zero` had taken 4 GB when I stopped it after 3 seconds.

## 2027-01-09, at b4579d8: no bug found
The review above checked the program against its written rules. This one tried inputs whose answer is known without them, and the rest of the command line:
- **Exact patterns.** Every shape of cycle of 1 to 4, as values, as steps and as a linked list, on 128 machines each. With `--confidence` of 3 or more, each was guessed at least 90% right. For less, see 6 below.
- **Changes that mustn't matter,** on 6,000 random loops and machines: renaming registers, moving the data by whole caches (with the same room above it, and plenty below, since a guessed address can fall outside memory), adding code after the halt, and a `--limit` of just the program's length. None changed a number. A lower limit never took more cycles, a run with no guesses gained nothing, and the two repairs agreed when no guess was wrong.
- **The speedup,** which the review above left out, was rightly rounded in all of those.
- **Writing a byte program** to standard output, a pipe, a folder, a hard link to the source, a dangling or looping link, and odd names, and from 80 commands at once. Each worked or was refused. A write that failed part way left the old file whole.
- **About 20 odd options,** and sources that aren't UTF-8. The bad ones were refused with 2.
- **Time and cores.** Loops built to slow the emulator took at most 3.2 seconds for 2 million instructions. A run of 10 billion cycles was counted rightly. The examples' reports are the same on one core as on four, and slow/cores.sh passes.

### For the owner to decide
The five above are still open. Neither of these breaks a written rule.

6. **With `--confidence` of 2 or less, an exact cycle may never be learned,** though README.md says that the predictor covers short cycles. Here load 7's steps are 0, 0, 128, 128 for all of its 8,192 runs. With `--confidence 1`, it's guessed 87.4% right under selective repair, and 0.0% under discarding. With `--confidence 2`, both score 100.0%. It hangs on timing: with four `div`s and `--confidence 1`, both score 99.9%. So a researcher could credit to the kind of repair what is really the predictor's doing. Should a wrong guess make it forget which period has held, as well as its confidence? Remembering would change existing reports.

       add r9, r0, 0x80000
       fill: stw r2, [r1]
       and r3, r1, 128
       add r2, r2, r3
       add r1, r1, 64
       blt r1, r9, fill
       add r1, r0, 0
       scan: ldw r2, [r1]
       div r2, r2, 3
       div r2, r2, 3
       add r1, r1, 64
       blt r1, r9, scan

7. **What `list` prints can be assembled, but may give another program without warning.** It has no `.memory` or data, so examples/lookup.s then divides by zero, and examples/list.s reports 0 false faults in place of 2. It also has no label for the program's end. This listing prints nothing, but with one more instruction at its top, the branch lands on the last `out`, and it prints 1. A branch to any other line would have followed its label. Should a listing be a whole source?

       0: add r1, r0, 1
       1: bne r1, r0, 4
       2: out r1
       3: out r1
