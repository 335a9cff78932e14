# Notes
## Open questions
- **Which way does priority run?** The spec doesn't say. Here the larger number wins.
- **May a block end exactly at twilight?** The spec says "before", so it may not.
- **Where does twilight come from?** The operator gives it. There's no evening twilight, so only a block's own earliest start keeps it out of the afternoon.
- **When has a block started?** Nothing reports back from the telescope, so it has started once the clock reaches its start in the plan file, even if the program isn't running then.
- **How soon may a new block start?** A start can't be taken back, so the operator gets a minute's notice by default. A block whose latest start is sooner than that is unscheduled.

## Rules that always hold
1. A block that has started keeps its start time and length, whatever arrives. It runs to its end even if it's withdrawn or the program is restarted.
2. No two blocks overlap.
3. Every block starts within its own window, and ends before morning twilight.
4. No block goes missing: one that can't fit is listed as unscheduled.
5. A file with a temporary name, a dot prefix or a part suffix is never read, and half a file is never taken for a block.
6. Renaming a file, with its contents unchanged, changes nothing but the block's name.
7. A planned block moves only when it has to, loses its place only to a higher priority, and the operator is told why.
