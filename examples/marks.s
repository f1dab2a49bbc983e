; Marks each key of a table as seen, and hashes the mark of key 0 after each row. The keys come in
; runs of 16, and every other run has key 0. So a store often sets a mark that's already set, which
; is a clash with --early-loads unless it's also run with --compare-values.
        .memory 0x80000

        add r9, r0, 0x80000
        add r1, r0, 0x1000
fill:   shr r2, r1, 10
        and r3, r2, 1
        mul r2, r2, r3
        and r2, r2, 31
        stw r2, [r1]
        add r1, r1, 64
        blt r1, r9, fill

        add r8, r0, 1
        add r1, r0, 0x1000
scan:   ldw r2, [r1]            ; the key
        stb r8, [r2]            ; its mark
        ldb r4, [0]             ; key 0's mark
        mul r5, r5, 31
        add r5, r5, r4
        add r1, r1, 64
        blt r1, r9, scan
        out r5
