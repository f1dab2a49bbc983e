; Follows a ring of pointers that's in a random order. There's no pattern to learn, so the machine
; never becomes confident. Try --confidence 0 to see what guessing anyway would cost.
        .memory 0x40000

build:  mul r2, r1, 1664525     ; this visits each of the 4096 lines once
        add r2, r2, 0x31c0
        and r2, r2, 0x3ffc0
        stw r2, [r1]
        add r1, r2, 0
        bne r1, r0, build

walk:   ldw r1, [r1]
        add r3, r3, 1
        bne r1, r0, walk
        out r3
