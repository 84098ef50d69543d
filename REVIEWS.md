# Reviews

## 2027-01-07, of 02c1bd4

One bug, which takes damage from outside the run. No count was ever wrong.

### Bugs

1. **A draft that's cut short during the run still becomes FILE, with no warning.**
   - Input: empty the draft while the list is being written, as someone might to free a filling disk.

         echo old > shapes.txt
         tmp/main 12 -j 2 --list shapes.txt &
         sleep 1.5; truncate -s 0 polycubes-*.partial; wait $!

   - Right answer: exit with 1 without the last count, name shapes.txt, and leave it as `old`. NOTES.md's rules 7 and 8 say that the list has exactly the shapes of the last count, and that FILE is never a partial list. The run does stop with 1 if its draft is removed or replaced, or if a spill file is cut.
   - What it did, four times out of four: it printed `12 18598427`, said nothing on standard error, exited with 0 and replaced the older file. In the last of those runs, shapes.txt had 9,526,635 lines and 653 MB of zero bytes. Its length was that of a whole list, 1,339,086,757 bytes, so its size doesn't give it away.

### For the owner to decide

- **`--no-spill` stops at `--memory`, even on a machine with plenty free.** This is the open question in NOTES.md. `14 --no-spill` prints the counts up to 12 and exits with 1. The message doesn't say how much would do, and the next try starts from one cube.
- **`--no-spill` doesn't ignore `--spill ''` or `--spill -`.** Both exit with 2. NOTES.md names the first, which a script meets if it passes `--spill "$TMPDIR"` with that unset.
- **Many threads can run out of open files partway.** Under `ulimit -n 1024`, `14 -j 256 -m 256M` exits with 1 in the last pass, and says to raise the limit. Under `ulimit -n 256`, `12 -j 256 -m 0` can exit with 102 and leave its spill folder. A soft limit alone does no harm. README.md doesn't say that threads need open files.
- **Running out of memory counts as a crash.** Under `ulimit -d`, the run exits with 102 and leaves its draft and its spill folder. README.md doesn't give that code.
- **Renaming a folder during the run leaves files behind, and no message names them.** If it's FILE's folder, the run exits with 1 at the very end, and the whole draft stays (1.3 GB for 12 cubes). If it's the spill folder, the run succeeds and leaves its own folder there.
- **FILE is only looked at when the run starts.** If the older FILE is made private (`chmod 600`) during the run, the list gets the earlier 644. A symbolic link that's put at FILE during the run is replaced, and not refused.

### What was tried, and was right

- Counts against an independent enumerator, in over 900 runs with and without `--mirror`, and with random threads, tables, budgets and `--no-spill`. They cover every box up to 11 cubes, and every box within 1x4x18, 2x2x8, 2x3x4 or 3x3x3 up to 18.
- 18 whole lists against the same enumerator, from one cube to 1.5 million shapes of 18, and an empty list.
- Published counts for `14`, `15 --mirror` and `18 --box 1x18x18`. Memory stayed within what README.md says, from 1 to 256 threads.
- 600 runs of `10 --no-spill` with budgets around what it needs. Each gave all the counts, or only right ones and then exit 1. Under strace, `--no-spill` touched no folder.
- Spill files that were swapped, grown or removed during the run, a file size limit, and a full or closed standard output. Each stopped the run with 1.
- SIGINT, SIGTERM and SIGHUP while listing, four runs that shared a spill folder and a FILE, odd sizes for `--memory` and `--table`, and paths with links, `..`, newlines, 255 bytes or invalid UTF-8.

Plain counts above 14 cubes, and processors other than this machine's, weren't tried.

## 2027-01-07, a second review, of 44a483f

The code hasn't changed since the review above, so its bug and its items are still open. This one looked where that didn't, and found one small bug. No count or list was ever wrong.

### Bugs

1. **A large run that's stopped by a signal leaves its spill folder, and says that its cleanup failed.**
   - Input: one SIGINT, SIGTERM or SIGHUP, once enough has spilled that stopping takes over five seconds. Here, on ext4, 13 GB was enough and 5 GB wasn't. This needs about 30 GB free:

         tmp/main 15 --spill . &
         sleep 45; kill $!; wait $!; ls -d tmp-*

   - Right answer: say only `polycubes: interrupted`, and leave nothing, as a small run does. NOTES.md says that the run's folder is removed after those three signals. Runs of hours are what SPEC.md asks for, and they're the ones that get interrupted.
   - What it did: it ended after 12 s, left the folder `tmp-…~`, and printed this:

         cleanup failed: the cleanup of a call to as_cleanup may not have finished: it ran out of time (5 s after a cancel, or the limit that it gave tasks.uncanceled)
         couldn't remove the scratch folder "./tmp-3120057478-4035130882-1827965574~"
         polycubes: interrupted

     That happened in all ten runs with a spill folder that took over five seconds to stop, among them `14 --list shapes.txt`. The folder was empty in the six where its files were counted, and held at most 2 MB in the rest. So the disk is freed, but the message gives no hint of that.

### For the owner to decide

- **A large run stops slowly and in silence, which invites a second Ctrl-C.** `15` took 9 to 18 s to stop, and `14 -j 256 -m 0 --list FILE` 36 to 51 s. A second Ctrl-C after 3 s left 20 GB of 28, with no message. README.md does say to remove that by hand.
- **A run whose reader has gone works on until its next count.** When the reader of `15` left after the 13th line, as `head` would, the run went on for two minutes before it ended with 141. It did clean up. Each further cube makes that about eight times as long.
- **Nothing warns that the disk is too small, and a run can't be resumed.** `15 -m 8G` spilled 37 GiB. By README.md's bytes a shape, 16 cubes need about 400 GB. A run finds that out when a write fails, and the next starts from one cube.
- **`--list FILE > FILE` loses the counts,** and exits with 0. FILE has just the list.
- **Another hard link to an older FILE keeps the older list.** Neither README.md nor NOTES.md says so.
- **A disk error just as the draft is made can leave it behind,** with no message that names it. This was only seen with injected errors, in two calls. The run exits with 1, and FILE is unchanged.

### What was tried, and was right

- `15 -m 8G --progress` gave the published 7,859,514,470, with a peak of 7.6 GiB of memory.
- Counts up to 18 cubes in all 60 boxes within 2x4x4, 2x3x5 or 2x2x18, with and without `--mirror`, against an independent count by Burnside's lemma. The largest was 48 million.
- Two lists of 13 cubes, of 10.8 GB each, with different threads, budgets and tables. Each had 138,462,649 different lines of 13 cubes, and their lines' hashes had the same sum.
- Five counts and lists under valgrind, which offers AVX2 and not AVX-512. They matched the native ones.
- EIO, ENOSPC and EINTR, injected by strace into each file call in turn of `4 -j 1 -m 0 --list FILE`, in about 900 runs. The counts were always right, and FILE was always the older file or the whole list.
- 1,500 small runs with a signal at a random time, many at the start or as the list was saved. None left a draft, a folder or a partial FILE.
- A terminal that hung up or was paused by Ctrl-S, Ctrl-C on a pipeline, `nohup`, pauses of 35 s by SIGSTOP, and a failed write late in a run of `15`, which cleaned up fully.
- Closed standard streams, an empty, missing or linked `$TMPDIR`, a removed working folder, a spill folder and a list in tmpfs, a small stack, and `--table 1T`.
- `--no-spill` took about as long as a run with the same budget at 13 and 14 cubes (8.4 s against 8.2 s for 14). The budgets that README.md gives for it were enough with 256 threads.

Plain counts above 15 cubes, processors without AVX2, and a user other than root weren't tried.
