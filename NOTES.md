# Notes

## Open questions about the spec
None.

## Rules that must always hold
1. The survivors are just the candidates that give every address and every refusal in my logs,
   exactly, resizes included. All are reported, and the order of my files never changes them.
2. If none fits, I'm shown the longest match, and the line at which it ends.
3. A suggested experiment gives different results for at least two survivors.
4. A block that a candidate hands out or resizes is aligned, is inside the heap, has room for its
   request and overlaps no other block in use. After a refused resize, it's where it was and as large
   as it was.
5. A line that can't be understood is reported, and never skipped.
6. Each 0 is read as I said, or rejected, and never guessed. So in every heap, a trace leaves the same
   survivors as it would with its null pointers retyped by hand, apart from bringing in the `resize`
   rule.

## Other rules that a user would notice
- A request or a resize for 0 bytes counts as one for 1.
- `next` resumes at the leftover of the last hole that was used, or just after that hole if nothing
  was left. It starts with the first hole that ends above that point, and wraps around. Only a use of
  a hole moves that point, and growing into a hole is one.
- For `newest` and `oldest`, a leftover is as old as its hole, a merged hole is as new as its newest
  part, and the heap's first hole is the oldest. What's trimmed from a block is the newest.
- `below` and `above` join one neighbor, and not a whole series. A leftover joins nothing as it's made.
- With `deferred`, the holes stay joined even if the request is still refused. A block that can't
  grow into the one hole above it moves, even if the joining for that move would have let it grow.
- A `--max-split` that isn't a multiple of an alignment is rounded up to one.
- A CR at either end of a line is ignored. One inside a line, even in a comment, makes it a bad line.
- After a resize that isn't refused, a block is in use at the returned address alone.
- A logged address that's outside the heap, or already in use, is a mismatch and not a bad line.
- Where 0 is a null pointer, a candidate that gives the address 0 matches no line, not even a refusal.
- The longest match is counted across the files in the order given, from the first.
- The first file that doesn't exist is reported before any is read. Otherwise, if several files are
  bad, the earliest one's error is reported.
- If a file is read twice and has changed in between, the second reading counts.
- An experiment uses one of the logged heaps, and never asks for 0 bytes.
