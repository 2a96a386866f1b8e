# The experiment that title.log leads to, as one console answered it.
heap 0x80010000 16384
alloc 186 -> 0x80010010
alloc 15896 -> 0x800100e0
alloc 1 -> 0x80013f10
alloc 9 -> 0x80013f20
free 0x80010010
alloc 1 -> 0x80010010
free 0x80010010
free 0x800100e0
alloc 15947 -> refused
alloc 86 -> 0x80010010
alloc 53 -> 0x80010080
alloc 1 -> 0x800100d0
