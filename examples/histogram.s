; Counts the rows that have each of four keys. A row's key is slow to load, seldom changes, and gives
; the address of a store, so guessing gains little unless it's run with --early-loads.
        .memory 0x80000

        add r9, r0, 0x80000
        add r1, r0, 0x100
        add r2, r0, 1
fill:   mul r2, r2, 1664525             ; a random number
        add r2, r2, 1013904223
        shr r3, r2, 25
        bne r3, r0, same                ; one row in 128 picks a new key
        shr r4, r2, 20
        and r4, r4, 12
same:   stb r4, [r1]
        add r1, r1, 64
        blt r1, r9, fill

        add r1, r0, 0x100
scan:   ldb r2, [r1]                    ; the key
        ldw r3, [r2]                    ; its count
        add r3, r3, 1
        stw r3, [r2]
        ldw r5, [0]                     ; key 0's count so far, which that store may have changed
        add r6, r6, r5
        add r1, r1, 64
        blt r1, r9, scan
        out r5
        out r6
