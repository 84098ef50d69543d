# Notes

## Open questions about the spec
- Are mirror images one shape or two? The spec says "under rotation", so they're two unless a rotation turns one into the other. That gives its "about two and a half million" for eleven cubes.
- Does the memory budget cover the whole process? Here it covers the keys that wait in partitions, which is the only memory that grows with the count. Each thread's buffers and hash table come on top.
- Does every grown shape have to be turned, to reduce it to a canonical form? Here it doesn't. Most shapes are defined to lie as their one chosen parent does, and only the rest are turned. Either way a shape has one key, which describes all of it and goes through the partitions and the table.
- Should a run clear up after one that was killed? Here it doesn't, since runs can share a spill folder. So after SIGKILL, SIGQUIT, a CPU limit or a crash, a `tmp-…~` folder of perhaps many gigabytes has to be removed by hand. The alternative is for each run to lock its folder, and remove those that nobody holds.

## Rules that must always hold
1. Every shape is counted exactly once, however it's turned or moved.
2. Two different shapes are never taken for one, even if their hashes collide.
3. The counts are those of a simple in-memory enumeration, whatever the thread count and the memory budget.
4. A truncated or damaged spill file stops the run, and no count that depends on it is printed.
5. The partitions never hold more keys in memory than the budget allows.
6. Duplicates are only ever removed in a cache-sized table. A partition that doesn't fit is split.

## Other rules
- Sizes are in powers of 1,024, so `1G` is 1 GiB.
- An eighth of the budget is kept for splitting partitions, so spilling starts at seven eighths.
- Each run spills in a private folder of its own inside the spill folder, so runs can share one. It's made at the start, so a spill folder that can't be written fails at once, even if nothing would have spilled.
- A partition's file is removed as soon as it has been read. The run's folder is removed at the end, after a failure, and after SIGINT, SIGTERM or SIGHUP. A kill or a crash leaves it behind.
- A progress report counts only the partitions that are finished, of 256. With many threads it can stay at 0% for much of a pass.
- A stopped run can't be resumed. It starts again from one cube.
- If the reader of the counts goes away, the run ends quietly with 141 at the next count.
