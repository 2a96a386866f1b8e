# The title screen of a game, from power-on.
heap 0x80010000 0x4000
alloc 100 -> 0x80010010
alloc 20 -> 0x80010080
alloc 300 -> 0x800100a0
alloc 9 -> 0x800101e0
free 0x80010010
alloc 24 -> 0x80010010
alloc 20000 -> refused
