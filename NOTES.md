# Notes

## Open questions about the spec
None.

## Rules that must always hold
1. A candidate that's reported gives every address and every refusal in my logs, exactly, resizes
   included.
2. No candidate that fits my logs is left out of the report.
3. If none fits, I'm shown the longest match, and the line at which it ends.
4. A suggested experiment gives different results for at least two survivors.
5. No candidate hands out bytes that are in use or outside the heap, or a misaligned address.
6. A line that can't be understood is reported, and never skipped.
7. A resized block has room for its new size, and overlaps no other block in use. After a refusal,
   it's where it was and as large as it was.
8. In every heap, a trace leaves the same survivors as it would with its null pointers retyped by
   hand, apart from bringing in the `resize` rule.
9. Each 0 is read as I said, or rejected, and never guessed.
10. The order of my files never changes the survivors.

## Other rules that a user would notice
- A request or a resize for 0 bytes counts as one for 1.
- Freeing or resizing an address that isn't in use, as in a double free, is a bad line, unless it's a
  null pointer. After a resize, a block is in use at the returned address alone, or at its old one if
  that was refused.
- `next` resumes at the leftover of the last hole that was used, or just after that hole if nothing
  was left. It starts with the first hole that ends above that point, and wraps around. A refusal
  doesn't move it, and nor does keeping or trimming a block. Growing into a hole is a use of it.
- For `newest` and `oldest`, a leftover is as old as its hole, a merged hole is as new as its newest
  part, and the heap's first hole is the oldest. What's trimmed from a block is the newest.
- `below` and `above` join one neighbor, and not a whole series. A leftover joins nothing as it's made.
- With `deferred`, the holes stay joined even if the request is still refused. A block that can't
  grow into the one hole above it moves, even if the joining for that move would have let it grow.
- A `--max-split` that isn't a multiple of an alignment is rounded up to one.
- A CR at either end of a line is ignored. One inside a line, even in a comment, makes it a bad line.
- A logged address that's outside the heap, or already in use, is a mismatch and not a bad line. That
  goes for 0 too, wherever it's an address.
- `--zero null` is about reading the logs. A candidate may still give the address 0, which matches no
  line.
- The longest match is counted across the files in the order given, from the first.
- The first file that doesn't exist is reported before any is read. Otherwise, if several files are
  bad, the earliest one's error is reported.
- A `realloc` in any log brings in the `resize` rule, even if it comes after the longest match ends.
- With no survivor, a file may be read twice. If it has changed by then, the second reading counts.
- If any log is a pipe, the logs are read one at a time, in order.
- With no survivor, the table is cut off after 20 rows. A table of survivors is never cut off.
- An experiment starts from a restart, on one of the logged heaps, and never asks for 0 bytes.
- In an experiment, a step is named by its block's `alloc`, wherever the block has moved since. If that
  `alloc` is refused, the block's resizes and its free are skipped. A refused resize skips nothing.
