; Builds a linked list, and adds up its values. The nodes are 64 bytes apart, but a gap follows every
; 64th, so the next pointer is easy to guess and is sometimes wrong. The last node is at the end of
; memory, so the guess that follows it points outside.
        .memory 0x80000

        add r1, r0, 0x840       ; the node
        add r9, r0, 0x7ffc0     ; the last node
build:  add r2, r2, 1
        mul r3, r2, r2
        stw r3, [r1+4]          ; its value is a square
        add r4, r1, 64
        and r5, r2, 63
        bne r5, r0, link
        add r4, r4, 128
link:   stw r4, [r1]
        add r1, r4, 0
        blt r1, r9, build

        add r1, r0, 0x840
walk:   ldw r2, [r1+4]
        add r6, r6, r2
        ldw r1, [r1]
        bne r1, r0, walk
        out r6
