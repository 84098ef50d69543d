# Notes

## Open questions about the spec
None.

## Rules that must always hold
1. Every shape that fits the box, if there is one, is counted exactly once, however it's turned or moved, and no other shape is. Two different shapes are never taken for one, even if their hashes collide. Mirror images are two, but with `--mirror` a pair counts once, and so does a shape that's its own mirror image.
2. Every count that's printed is that of a simple in-memory enumeration, and the list has exactly the shapes of the last count, each once. Neither the counts nor the list's lines depend on the threads, the budget, the table or `--no-spill`.
3. A truncated or damaged spill file stops the run, and no count that depends on it is printed.
4. The partitions never hold more keys in memory than the budget allows. The budget covers nothing else.
5. Duplicates are only ever removed in a cache-sized table. A partition that doesn't fit is split.
6. FILE is never a partial list, or one that was damaged while it was being written.
7. With `--no-spill`, no spill file or spill folder is ever made.
8. One SIGINT, SIGTERM or SIGHUP leaves no spill folder and no draft, however large the run.
9. A run never removes what another run left, not even a killed run's unfinished list.
10. A run that the limit on open files lets finish on one thread finishes with any `--threads`.

## Other rules
- Sizes are in powers of 1,024, so `1G` is 1 GiB.
- An eighth of the budget is kept for splitting partitions, so spilling starts at seven eighths.
- Without `--no-spill`, each run spills in a private folder of its own inside the spill folder, so runs can share one. It's made at the start, so a spill folder that can't be written fails at once, even if nothing would have spilled.
- A `--spill` that's empty or `-` is a wrong command line, except with `--no-spill`. One with no value always is. A next word that looks like an option, such as `-x`, isn't a value, so write `--spill=-x`.
- A partition's file is removed as soon as it has been read. The run's folder is removed at the end, even after a failure.
- A progress report counts only the partitions that are finished, of 256. With many threads it can stay at 0% for much of a pass.
- The notice that a run is stopping has the same words after any of the three signals, and even if the run has no files. A second SIGTERM or SIGHUP changes nothing.
- A limit on open files that leaves no room to make the spill folder or the draft is refused before any count. One that's just above that fails when the run first needs more, as at its first spill.
- A stopped run can't be resumed. It starts again from one cube.
- A side of a box is written in digits alone, so `03` is 3, and `+3` is refused.
- A list that replaces an older FILE keeps its permissions, even if it was read-only. Until then the disk has to hold both.
- A draft that's cut or lengthened stops the run at the next write. One that's overwritten is only noticed at the end, when even a `touch` during the reading back counts as damage.
- Once the whole list has become FILE it stays, even if a signal or a failure then keeps the last count from being printed.
