# Reviews

## 2027-01-07, of 02c1bd4

One bug, which takes damage from outside the run. No count was ever wrong.

### Bugs

1. **A draft that's cut short during the run still becomes FILE, with no warning.**
   - Input: empty the draft while the list is being written, as someone might to free a filling disk.

         echo old > shapes.txt
         tmp/main 12 -j 2 --list shapes.txt &
         sleep 1.5; truncate -s 0 polycubes-*.partial; wait $!

   - Right answer: exit with 1 without the last count, name shapes.txt, and leave it as `old`. NOTES.md's rules 7 and 8 say that the list has exactly the shapes of the last count, and that FILE is never a partial list. The run does stop with 1 if its draft is removed or replaced, or if a spill file is cut.
   - What it did, four times out of four: it printed `12 18598427`, said nothing on standard error, exited with 0 and replaced the older file. In the last of those runs, shapes.txt had 9,526,635 lines and 653 MB of zero bytes. Its length was that of a whole list, 1,339,086,757 bytes, so its size doesn't give it away.

### For the owner to decide

- **`--no-spill` stops at `--memory`, even on a machine with plenty free.** This is the open question in NOTES.md. `14 --no-spill` prints the counts up to 12 and exits with 1. The message doesn't say how much would do, and the next try starts from one cube.
- **`--no-spill` doesn't ignore `--spill ''` or `--spill -`.** Both exit with 2. NOTES.md names the first, which a script meets if it passes `--spill "$TMPDIR"` with that unset.
- **Many threads can run out of open files partway.** Under `ulimit -n 1024`, `14 -j 256 -m 256M` exits with 1 in the last pass, and says to raise the limit. Under `ulimit -n 256`, `12 -j 256 -m 0` can exit with 102 and leave its spill folder. A soft limit alone does no harm. README.md doesn't say that threads need open files.
- **Running out of memory counts as a crash.** Under `ulimit -d`, the run exits with 102 and leaves its draft and its spill folder. README.md doesn't give that code.
- **Renaming a folder during the run leaves files behind, and no message names them.** If it's FILE's folder, the run exits with 1 at the very end, and the whole draft stays (1.3 GB for 12 cubes). If it's the spill folder, the run succeeds and leaves its own folder there.
- **FILE is only looked at when the run starts.** If the older FILE is made private (`chmod 600`) during the run, the list gets the earlier 644. A symbolic link that's put at FILE during the run is replaced, and not refused.

### What was tried, and was right

- Counts against an independent enumerator, in over 900 runs with and without `--mirror`, and with random threads, tables, budgets and `--no-spill`. They cover every box up to 11 cubes, and every box within 1x4x18, 2x2x8, 2x3x4 or 3x3x3 up to 18.
- 18 whole lists against the same enumerator, from one cube to 1.5 million shapes of 18, and an empty list.
- Published counts for `14`, `15 --mirror` and `18 --box 1x18x18`. Memory stayed within what README.md says, from 1 to 256 threads.
- 600 runs of `10 --no-spill` with budgets around what it needs. Each gave all the counts, or only right ones and then exit 1. Under strace, `--no-spill` touched no folder.
- Spill files that were swapped, grown or removed during the run, a file size limit, and a full or closed standard output. Each stopped the run with 1.
- SIGINT, SIGTERM and SIGHUP while listing, four runs that shared a spill folder and a FILE, odd sizes for `--memory` and `--table`, and paths with links, `..`, newlines, 255 bytes or invalid UTF-8.

Plain counts above 14 cubes, and processors other than this machine's, weren't tried.
