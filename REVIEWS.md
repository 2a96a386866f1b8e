# Reviews

## 2027-01-08, of commit 69fc895
Two bugs, both of speed. No wrong answer or panic was seen, apart from the cases for the owner below.

**Tried**
- 19,500 random sets of logs, against a brute-force model written from README.md and NOTES.md. They
  had up to six files, restarts, resizes, CR LF, heaps of up to 4 GiB, and null pointers in heaps that
  don't begin at 0. The survivors, longest matches and forecasts all agreed, and a random search found
  no experiment where the program had found none.
- 1,900 random games of 100,000 calls, and 590 with habits such as pools, levels and growing buffers.
- Odd spellings of 0, the largest numbers, an empty heap, a byte order mark, a link, a folder, the same
  log twice, a log cut short, a full disk, and the report piped back in.

Times are on four cores. The long runs shared the machine with one or two others.

### Bug 1: minutes and 12 GB for a game that shrinks its buffers and later grows some
The console has a header of 8, an alignment of 8, `next` and `keep`. This prints 1,001,072 calls:

```python
import random
rng, at = random.Random(1), 0x80000008
print("heap 0x80000000 0x10000000")
for _ in range(435_000):
    print(f"alloc 256 -> {at:#x}\nrealloc {at:#x} {rng.randint(1, 256)} -> {at:#x}")
    at += 264
    if rng.random() < 0.3:
        print(f"realloc {at - 264:#x} 320 -> {at:#x}")
        at += 328
```

- **Right:** a report in seconds. The owner has accepted a slow log if its resizes only ever shrink,
  but nearly a quarter of these grow. README.md gives a million calls 25 seconds at most, unless they
  only shrink and the alignment is 1.
- **Seen:** 32,800 survivors after 340 s, with a peak of 12 GB. With 43,500 rounds, which is 100,146
  calls and under 16 MiB of blocks, it took 20 s and 1.3 GB.
- The accepted case is also far worse than the owner was told. With 500,000 rounds and no growing, it
  took 288 s and 6 GB, where README.md says up to 15 seconds for an alignment of 4.

### Bug 2: a log with no null pointers now takes 500 times as long, if a large block is at 0
A console with no header has its heap at 0. The game keeps many small blocks, and keeps freeing and
taking a 640×480 buffer. Every 0 here is a real address:

```python
print("heap 0 0x1000000\nalloc 614400 -> 0")
at = 614400
for size in [16] * 300 + [12] * 200_000:
    print(f"alloc {size} -> {at:#x}")
    at += size
print("free 0\nalloc 614400 -> 0\n" * 400_000, end="")
```

- **Right:** well under a second. The ticket says that a log with no null pointers gets the same
  report "as quickly", and README.md that a million lines with a 0 add about 0.15 s.
- **Seen:** 64 s. Commit 772456e, from before that ticket, prints the same report in 0.12 s. A more
  varied game, which renews a 150 KB buffer in every ten calls, went from 0.08 s to 4 s.

### For the owner to decide
The program does what README.md and NOTES.md say in each of these, but each could mislead a user.
Below, `;` separates a log's lines.

1. **In a heap that begins at 0, a refusal can be read as an address, with no warning.** The ticket's
   rule that a trace leaves the same survivors as its retyped log has no such exception.
   - `heap 0 32; alloc 8 -> 0; alloc 8 -> 8; alloc 16 -> 16; free 0; free 8; alloc 16 -> 0` exits with
     0 and lists 630 candidates. If the last line was a refusal, they're all wrong, and 420 others fit.
     Should both readings be kept, or the line be pointed out?
   - `heap 0 64; alloc 12 -> 4; alloc 12 -> 20; alloc 28 -> 36; free 4; alloc 16 -> 0` leaves no
     survivor, and with `refused` it leaves 1,960. This one isn't even ambiguous, since the earlier
     lines show a header, and so no block can have the address 0.
   - `heap 0 64; alloc 8 -> 0; free 0; alloc 8 -> 8` takes the `free` as real. If it was of a null
     pointer, `first` and `best` are wrongly ruled out.
2. **An experiment's only difference can be `0x0` against `refused`,** which a trace prints alike. On
   `heap 0 64`, one told `off` from `deferred` only by that answer to its last call, after `alloc 24`,
   its free and `alloc 64`. That was so for 17 of 1,481 experiments, on random consoles with no header
   and a heap at 0. Should those two count as different results?
3. **A log that's cut off inside its last address can now pass for a refusal.** Take `heap 0x1000 32;
   alloc 12 -> 0x00001004; alloc 12 -> 0x00001014; free 0x00001004; free 0x00001014;
   alloc 20 -> 0x00001004`. It leaves 588 survivors. Cut off after the last `0x0000`, it leaves 392
   others, and still exits with 0. Should a null pointer with no line ending after it get a warning?

## 2027-01-08, of commit 952d8b0
Two more bugs of speed, in logs with no `realloc` and no 0. No wrong answer or panic was seen. The code
is as it was in the review above, so that review's bugs and questions are still open.

**Tried,** where that review didn't look
- 3,000 consoles, half of them with other limits, up to the largest. Following the experiments never
  lost the true rules. Where several survivors were left, a random search couldn't tell them apart.
- 4,900 logs of up to 30,000 calls, and 22,600 sets of up to nine files whose games change their
  habits and leave the threshold hidden. About a quarter ended in a wrong answer. Survivors and longest
  matches agreed with an independent model, on a sample of the candidates near the true one.
- 1,000 runs with up to 5,000 restarts, or 2,000 files, or raised limits. The slowest took 8 s.
- Every byte, inserted or substituted at every place in five calls. The fast reader and the general
  one agreed.
- A log that changes during the run. If it's cut short or rewritten, that's an error. If it's replaced,
  removed or added to, it's read as it was when it was opened.
- Files mixed with pipes, input that comes a byte at a time, a 300 MB comment, UTF-16, odd file names
  and bad options.

Times are on four cores, with one run at a time for those below.

### Bug 3: six minutes and 6.3 GiB for a game that puts smaller blocks where its scratch buffers were
The console has a header of 16, an alignment of 16 and `first`. This prints a million calls:

```python
import random
rng, at = random.Random(1), 0x80000010
print("heap 0x80000000 0x10000000")
for _ in range(250_000):
    print(f"alloc 512 -> {at:#x}\nalloc 512 -> {at + 528:#x}\nfree {at:#x}")
    print(f"alloc {rng.randint(257, 512)} -> {at:#x}")
    at += 1056
```

- **Right:** a report in seconds. README.md gives a million calls with no resizes 25 seconds at most,
  and the owner has accepted more only for resizes that shrink.
- **Seen:** 19,200 survivors after 385 s, with a peak of 6.3 GiB for a heap of 256 MiB. A tenth of the
  calls took about 30 s and 0.7 GiB. It resembles bug 1, but nothing here is resized.

### Bug 4: over two minutes for a game that keeps renewing one buffer, below a block that it keeps
The console is the same, and merges `both` ways. No more than two blocks are ever in use:

```python
import random
rng = random.Random(1)
print("heap 0x80000000 0x1000000\nalloc 256 -> 0x80000010\nalloc 32 -> 0x80000120")
for _ in range(499_999):
    print(f"free 0x80000010\nalloc {rng.randint(1, 256)} -> 0x80000010")
```

- **Right:** a report in seconds. README.md says that if a log "only takes and frees one buffer", a
  million calls can take 10 to 25 seconds.
- **Seen:** 7,725 survivors after 135 s. Without the one `alloc 32` line, it takes 1 s.

### For the owner to decide
4. **The order of the files can cost minutes, and README.md doesn't say so.** With a log of 300 varied
   calls that leaves one survivor, bug 4's log takes 0.09 s if it's named second, and 134 s if it's
   named first. A user is likely to name an experiment's log last. A mistyped name, too, is reported
   only when the files before it are done. Should short logs be used first, or README.md advise that?

## Since those reviews
Bugs 1 to 3 are fixed. The owner has accepted bug 4, and settled the four questions as README.md says.
