; Reads a column of kinds that changes now and then, and looks up each kind's price. The other
; rows and a running checksum don't depend on a row's kind, so discarding them is a waste.
        .memory 0x80000
        .words 0x40, 3, 5, 7, 11        ; the prices

        add r9, r0, 0x80000
        add r1, r0, 0x100
        add r2, r0, 1
fill:   mul r2, r2, 1664525             ; a random number
        add r2, r2, 1013904223
        shr r3, r2, 27
        bne r3, r0, same                ; one row in 32 picks a new kind
        shr r4, r2, 20
        and r4, r4, 12
same:   stb r4, [r1]
        add r1, r1, 64
        blt r1, r9, fill

        add r1, r0, 0x100
scan:   ldb r2, [r1]                    ; the kind
        ldw r3, [r2+0x40]               ; its price
        div r3, r1, r3
        rem r3, r3, 1000
        add r6, r6, r3
        add r7, r7, r1                  ; the checksum
        rem r7, r7, 65521
        add r1, r1, 64
        blt r1, r9, scan
        out r6
        out r7
