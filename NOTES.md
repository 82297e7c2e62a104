# Notes

## Open questions
- May the destination exist already? The spec doesn't say. It's refused, even if it's an empty
  folder, so nothing is ever overwritten. So a copy can't be merged into a tree, or resumed.
- Should devices and sockets be copied? Stet has no call that makes one, so each is reported as not
  copied, and the run exits with 1.

## Rules that must always hold
1. Names that shared one file in the source share one file in the copy, and no others do.
2. A folder gets its final mode and time only after everything inside it is settled, which means
   copied, or reported as not copied.
3. I get the same tree for any number of workers.
4. When a worker dies, none of its work is lost.
5. If the copy differs from the source, I'm told where, and the run doesn't exit with 0.
6. My source is never changed, and nothing that I already had is overwritten.
