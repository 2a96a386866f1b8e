# Notes

## Open questions about the spec
SPEC.md names six rules, but not their choices, nor a format for logs. README.md gives the ones that
were chosen. These are the guesses most likely to be wrong for a real log:

- **Is it the address that's aligned, or just the size?** Here it's the address that the game gets.
  A console that rounds sizes but returns odd addresses has no matching candidate.
- **Is the heap's place known?** Here the log gives its base and size, and starts from an empty heap.
- **What does a request for 0 bytes do?** Here it's treated as a request for 1.
- **What does a double free do?** Here the log is rejected, since no rule says what would follow.

SPEC.md sets no limits on time or memory, and doesn't say when an experiment may be missing:

- **Must an experiment be found whenever one exists?** Here the search is bounded, and the report says
  when it finds none. A complete search would have to try every survivor on every short script.
- **Is up to 25 seconds for a million repetitive calls acceptable?** Here survivors that disagree
  about a call are asked about it one group at a time, however often it's repeated. Remembering their
  answers would be quicker, but it's more state that could go wrong.
- **Will heaps of gigabytes be logged?** Here each open file has a region as large as its heap, and
  several are open at once, so memory could run out. Opening fewer would be slower.

## Rules that must always hold
1. A candidate that's reported gives every address and every refusal in my logs, exactly.
2. No candidate that fits my logs is left out of the report.
3. If none fits, I'm shown the longest match, and the line at which it ends.
4. A suggested experiment gives different results for at least two survivors.
5. No candidate hands out bytes that are in use or outside the heap, or a misaligned address.
6. A line that can't be understood is reported, and never skipped.

## Other rules that a user would notice
- `next` resumes at the leftover of the last hole that was used, or just after that hole if nothing
  was left. It starts with the first hole that ends above that point, and wraps around. A refusal
  doesn't move it.
- For `newest` and `oldest`, a leftover is as old as its hole, a merged hole is as new as its newest
  part, and the heap's first hole is the oldest.
- `below` and `above` join one neighbor, and not a whole series. A leftover joins nothing as it's made.
- With `deferred`, the holes stay joined even if the request is still refused.
- A `--max-split` that isn't a multiple of an alignment is rounded up to one.
- A CR at either end of a line is ignored. One inside a line, even in a comment, makes it a bad line.
- A logged address that's outside the heap, or already in use, is a mismatch and not a bad line.
- The longest match is counted across the files in the order given, from the first. If several files
  are bad, the earliest one's error is reported.
- If any log is a pipe, the logs are read one at a time, in order.
- With no survivor, the table is cut off after 20 rows. A table of survivors is never cut off.
- An experiment starts from a restart, on one of the logged heaps, and never asks for 0 bytes.
