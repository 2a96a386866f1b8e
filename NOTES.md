# Notes

## Open questions about the spec
SPEC.md names six rules, but not their choices, nor a format for logs. README.md gives the ones that
were chosen. These are the guesses most likely to be wrong for a real log:

- **Is it the address that's aligned, or just the size?** Here it's the address that the game gets.
  A console that rounds sizes but returns odd addresses has no matching candidate.
- **Is the heap's place known?** Here the log gives its base and size, and starts from an empty heap.
- **What does a request for 0 bytes do?** Here it's treated as a request for 1.
- **What does a double free do?** Here the log is rejected, since no rule says what would follow.

## Rules that must always hold
1. A candidate that's reported gives every address and every refusal in my logs, exactly.
2. No candidate that fits my logs is left out of the report.
3. If none fits, I'm shown the longest match, and the line at which it ends.
4. A suggested experiment gives different results for at least two survivors.
5. No candidate hands out bytes that are in use or outside the heap, or a misaligned address.
6. A line that can't be understood is reported, and never skipped.
