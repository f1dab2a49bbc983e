# Reviews

## 2027-01-09, at 5c8cc1a: no bug found
I tried these on the built program:
- **Every number in the report,** but the speedup, against a separate model of the rules in README.md and NOTES.md. It agreed on 18,877 random programs and machines, which met about 3,400 clashes, 5,300 spared loads and 22,000 false faults.
- **What the options mustn't change.** On 22,101 more, with up to 5,000 instructions and delays of up to 1,000 cycles, nothing hung or panicked, "no guessing" never changed, and `--compare-values` changed only selective repair with early loads.
- **About 80 odd sources and options:** a byte-order mark, each line ending, numbers and memory at their limits, labels that look like numbers or registers, and a fault just past `--limit`.
- **Files:** empty, cut short, doubled, piped in, reached through a link, an output that's the source, and `list` piped into `assemble`.
- **Size:** 16 MiB of `.words`, a million labels and 33 million outputs each took under 5 seconds. README.md's two reports are what the program prints.

### For the owner to decide
None of these breaks a written rule, but each could mislead or hold up a researcher.

1. **A byte load can be guessed to hold more than 255.** The predictor steps in 32 bits, so it doesn't follow a byte that wraps. With this program, selective repair guesses load 6 2,236 times. Every guess is wrong, and is above 255, so it causes a false fault at 7, whose address no byte could put outside memory. Cut to a byte, each guess would be right. Should `ldb` be predicted modulo 256? That would change existing reports.

       add r9, r0, 0x80000
       fill: stb r2, [r1]
       add r2, r2, 16
       add r1, r1, 64
       blt r1, r9, fill
       add r1, r0, 0
       scan: ldb r2, [r1]
       ldb r3, [r2+0xfff00]
       add r1, r1, 64
       blt r1, r9, scan

2. **Sparing a load on a guess can cost more than the clash.** This is NOTES.md's open question, and both of its cases behave as it says. Run this with `--early-loads --confidence 0 --window 8`. Load 7 is guessed to be 7, and the store makes that true. With `--compare-values` it's spared, but its guess is still scored as wrong and its user is repeated, so selective repair takes 220 cycles. Without it, the load clashes, and the run takes 210.

       .words 0x100, 0x2000
       .words 0x140, 0x1140
       .words 0x1100, 7
       .words 0x1140, 9
       add r1, r0, 0x100
       add r5, r0, 7
       add r9, r0, 0x180
       stw r5, [0x1100]
       top: ldw r2, [r1]
       stw r5, [r2]
       div r7, r1, 1
       ldw r3, [r7+0x1000]
       out r3
       add r1, r1, 64
       blt r1, r9, top

3. **A byte program that's cut short in its data gives a wrong report without warning.** README.md says so, and it was settled that way. A 16 MiB list walk of 524,289 instructions, cut to 100,000 bytes, halts after 3,129 and exits with 0.
4. **Unrolled code is slow to report on,** since each guessed load takes two more runs. A loop of 8,192 loads that runs 100 times, or 1.6 million instructions, took 54 seconds on 4 cores, with nothing printed meanwhile. No option skips the loads' gains.
5. **A file is read whole before it's looked at.** One of 3 GiB that isn't a byte program takes 3 GiB of memory to refuse, and `list /dev/zero` had taken 4 GB when I stopped it after 3 seconds.
