# polycubes

How many different shapes can be made by gluing a given number of cubes face to face? This command works that out for every size up to the one that you ask for, and can list the shapes. It's meant for counts that outgrow a computer's memory, so it uses every core and keeps on disk what doesn't fit.

Two shapes are the same if a rotation turns one into the other. A shape and its mirror image are otherwise two (OEIS A000162), unless you give `--mirror`.

## Counting shapes

Build the program with `stet build`, which writes tmp/main, and give it a number of cubes from 1 to 18:

    $ tmp/main 5
    1 1
    2 1
    3 2
    4 8
    5 29

Each line has a number of cubes and its count, so five cubes make 29 shapes.

Shapes that are waiting to be counted are kept in memory up to a budget, and the rest spill to files in a temporary folder. This run counts the billion shapes of 14 cubes with a budget of 256 MiB. It spills about 6 GB in the current folder, and reports its progress:

    $ tmp/main 14 --memory 256M --spill . --progress

The counts are tested against published ones, but they aren't proved, though most of the steps behind them are. The last three sections say which.

### Options

| Option | Meaning | Default |
|-|-|-|
| `--mirror` | Count a shape and its mirror image as one (OEIS A038119) | They're two |
| `--box AxBxC` | Count only the shapes that fit in this box after some rotation. Each side is from 1 to 18, in any order. Shapes that don't fit are never made, so they take no time or disk | No box |
| `--list FILE` | Also write the shapes of the last count to FILE, as described below | No list |
| `-j`, `--threads N` | Threads to use, up to 256, if the limit on open files has room for them | One for each core |
| `-m`, `--memory SIZE` | How much memory the waiting shapes may take before they spill to disk. Each thread needs up to about 20 MB more, with the default table | `1G` |
| `--table SIZE` | The size of the hash table in which each thread finds duplicates. Choose a power of two that fits its L2 cache | `1M` |
| `--spill FOLDER` | Where to spill. Choose a real disk if the temporary folder is in memory | `$TMPDIR` or /tmp |
| `--no-spill` | Keep the waiting shapes in memory, and never spill them, as described below | It spills beyond `--memory` |
| `-p`, `--progress` | Report on standard error every five seconds of a long pass | Off |

### Time and space

The most that the program can count is 18 cubes, which make 3.5 trillion shapes. The last size takes about 5 bytes a shape at 13 or 14 cubes, and 6 or 7 above that, in memory and on disk together. These times are from four busy 2.1 GHz cores with AVX-512, and a run takes a third longer with only AVX2.

| Cubes | Shapes | `--memory` | Time | Peak memory |
|-:|-:|-:|-:|-:|
| 11 | 2,522,522 | 1G | 0.04 s | 54 MiB |
| 13 | 138,462,649 | 256M | 1.3 s | 293 MiB |
| 14 | 1,039,496,297 | 1G | 10 s | 1.0 GiB |
| 14 | 1,039,496,297 | 256M | 12 s | 328 MiB |
| 15 | 7,859,514,470 | 16G | 107 s | 14.6 GiB |

### Exit codes

Any counts that were printed before a failure are complete.

| Code | Meaning |
|-|-|
| 0 | Every count was printed, and any list was saved. |
| 1 | A spill file was damaged or couldn't be written or read, the list couldn't be saved or its draft was damaged, the counts couldn't be written, `--no-spill` outgrew `--memory`, or the limit on open files was too low even for one thread. A message says which. |
| 2 | The command line was wrong. |
| 102 | Memory ran out, as it can under `ulimit -v`, which leaves files behind as a crash does. With a limit of five open files or less, the program may also be unable to start, and exit with this. |
| 129, 130, 143 | The run was stopped by SIGHUP, SIGINT or SIGTERM. It ends by that signal, which a shell reports with these codes. |
| 141 | The reader of the counts went away, as `head` does. The run ends quietly when it next prints a count. |

## Listing the shapes

`--list FILE` saves the shapes of the last count. These are the three shapes of four cubes that fit in a 2x2x2 box, if mirror images count as one:

    $ tmp/main 4 --box 2x2x2 --mirror --list shapes.txt | tail -n 1
    4 3
    $ sort shapes.txt
    0,0,0 0,0,1 0,1,0 0,1,1
    0,0,0 0,0,1 0,1,0 1,0,0
    0,0,0 0,0,1 0,1,0 1,0,1

Each line is a shape, with its cubes as `x,y,z` in rising order, moved so that its least x, y and z are 0. Of its 24 rotations, or with `--mirror` its 48 rotations and reflections, the line gives the least, comparing number by number. So it may have to be turned to go in the box. The lines come in any order, and a count of 0 gives an empty file.

The list is written as it's found, and takes under a megabyte a thread. For 12 cubes it's 1.3 GB. It goes to a draft in FILE's folder, which becomes FILE once it's whole, just before the last count is printed. A failure, SIGINT, SIGTERM or SIGHUP before then removes the draft, and leaves an older FILE as it was. If the folder is missing or can't be written, or FILE is a folder, a symbolic link, a pipe or a device, the run fails before it prints any count. The list is a new file that takes FILE's name, so another hard link to an older FILE keeps the older list.

If something else cuts, lengthens, overwrites or replaces the draft, the run removes it and exits with 1, without the last count. An older FILE stays as it was. The draft's length is checked before each write, and at the end it's read back and compared with a CRC-64 of what was written. This damage can still get past:

- A change in the moment between the last check and the rename, or any later change to FILE.
- A change during the reading back, to a part that has been read, if it keeps the draft's length and modification time. That time only moves every few milliseconds, or every two seconds on FAT.
- A change that keeps the length and the checksum. That takes intent, or a chance of one in 2^64.
- A disk that stores the wrong bytes, if the system reads the draft back from its cache.
- A change that's undone in time, such as a few bytes that are added just as a write begins, which replaces them. Then the list is right.

## Counting without a spill folder

With `--no-spill`, the run makes no spill file and no spill folder. It ignores the temporary folder, which may be missing or read-only, and the value of `--spill`, even an empty one. It writes to no disk at all, apart from `--list`'s draft and FILE. The system may still swap, so choose a budget that fits the machine's memory.

`--memory` still limits the waiting shapes, which the program's messages call keys. If they outgrow it, the run stops with 1 and says so, and the counts that it has printed are right. The default of `1G` is enough for 13 cubes. For 14, run `tmp/main 14 --no-spill --memory 6G`, or give `3G` with `--mirror`. Memory is only taken as it's needed.

## The limit on open files

Each thread may need five open files, or three with `--no-spill`, and the run about 15 more. The run raises its limit to the hard one (`ulimit -Hn`), and counts the files that it has inherited. If that leaves too little room for `--threads`, it quietly uses as many as fit, and gives the same counts and list. A limit of 1,300 is enough for 256 threads, and 1,024 for about 200.

One thread needs a limit of up to 16. If the limit is too low for that, the run exits with 1, says that too many files are open, and leaves nothing.

## Stopping a run

After one SIGINT, SIGTERM or SIGHUP, a run removes its spill folder and any draft, however long that takes. Then it says `polycubes: interrupted`, and ends by that signal.

Removing tens of gigabytes takes ten seconds or more. A run that's still stopping a second after the signal says so once, on standard error, with or without `--progress`:

    polycubes: stopping, and removing its files: a second Ctrl-C would leave them

A second Ctrl-C ends it at once. To keep to that second, the main thread leaves the counting to the others. With 256 threads, or no room in the limit on open files for one more, it counts too. Then a busy machine or a slow disk can make the notice late.

### After a kill or a crash

A run never removes what another left. So after SIGKILL, SIGQUIT, a second Ctrl-C, a CPU limit or a crash, remove these by hand, once no run is using them. Running out of memory leaves them too, as a crash does. Each can be many gigabytes.

- The folder `tmp-…~` in the spill folder. With `--no-spill` there's none.
- With `--list`, the draft `polycubes-….partial` in FILE's folder.

## How it works

There's one pass for each size, which grows every shape of that size by one cube. The smaller shape is called a parent, and the larger one its child. Each child is put in a standard position, its canonical form, and packed into a number, its key. So copies of one shape have one key.

Keys go through small buffers into partitions, according to their hashes. Those are split until each fits a hash table the size of a processor's cache. In a pass, threads take whole partitions, remove their duplicates, count what's left, and grow it into the next size's partitions.

Most shapes take their canonical form from their parent, which is already in that form, so only about one child in thirty has to be turned. Every shape's key then goes through the buffers, a partition and the hash table.

With `--mirror`, only one of each pair is kept and grown, and a shape that's turned gets the lesser of its key and its mirror image's. With `--box`, only the children that fit are made, which loses nothing, since a shape that fits has parents that fit.

| In src/ | Job |
|-|-|
| main, command_line, messages | Read the options, run the count, and print its results and failures |
| census, workers | Run a pass for each size, on several threads |
| layout | Work out where the cubes of 64 shapes lie, and measure their bounds |
| growth, survey | Add a cube to 64 shapes at a time, skipping children that another parent is sure to make |
| fitting | Leave out the children that don't fit the box |
| shape, canonical, walk | Turn the children that can be made in several ways to one rotation on a grid, and find their trees |
| packing | Pack a tree into at most 64 bits without loss |
| scatter, partition | Send keys through 256-byte buffers to 256 partitions, by the top bits of their hashes. A hash can be undone, so only the rest of it is stored |
| block, store, spill, spill_folder | Keep blocks of keys in memory up to the budget, and the rest in checksummed files, in a folder of the run's own |
| dedupe, key_table | Remove duplicates in a table of limited size, and split a partition by more hash bits if it has too many keys for that |
| list_file, listing, draft | Gather the list from the threads, work out each shape's line, and save the list whole or not at all |
| open_files | Work out how many threads the limit on open files has room for |
| stopping | Stop the count at a signal, leave time to remove its files, and say if that's slow |
| geometry, skipping | Say what a shape, a rotation and the rule for skipping are, for the claims. They aren't compiled |

To check a change, run `stet prove --thorough` and then `stet test --thorough --scripts`. Those leave out slow/billion.sh, which you can run with `PROGRAM=tmp/main slow/billion.sh`. NOTES.md has the rules that must always hold.

## What's proved

The counts themselves aren't proved. Each rule below is proved for one stage, and for every input. The code that joins the stages is only tested, and so is the code that reads the options and passes them on. The claims stand beside their code, and their longer proofs are in src/proofs/. Most say nothing of a call that panics, which ends the run without a count.

### Shapes

Most children get their key from their parent's. The rest are first turned to a standard position.

- **A child that has to be turned gets the same key however it lies,** and in whichever order its cubes come. The key describes a rotated copy of it, so two different shapes never share one, even if they're mirror images, unless `--mirror` is given. This is for 2 to 18 cubes, given with the first at the origin and each later one touching an earlier one.
- **With `--mirror`, such a child gets the same key as its mirror image,** and that key describes one of the two.
- **Skipping children misses no shape.** A rule skips children that another parent will make, and every shape but the single cube has a parent for which it isn't skipped. The rule doesn't depend on how a shape lies, even in a mirror. For every parent of two cubes or more, the code picks all the children that the rule keeps, and no others.
- **A parent with a symmetry is never taken for one without.** With `--mirror`, that includes a parent that's its own mirror image.
- A child only gets its key from its parent's if the parent has no symmetry, and the rule allows no other cube to be added last. Every such child gets a key that describes its parent with that cube added.
- **A box leaves exactly the children that fit it after some rotation,** for every parent that fits. The parents of a shape that fits all fit too.

That a whole pass gives every shape exactly one key is only tested, because `Grower.grow` and `Grower.add_to_batch`, which join these steps, aren't proved.

### Keys
- **Packing loses nothing.** A key records a tree, which says what face each cube is glued to. Different trees of one size have different keys, and unpacking a key puts the same cubes in the same places.
- **Every tree's key fits its hash's bits, and its hash gives it back.** The part of the hash that's stored stands for that same key after any number of splits, so comparing those parts in a partition is comparing whole keys. That growth gives nothing but trees' keys is only tested.

### Buffers, blocks and the store
- **Keys that are put in a block's bytes come back as the same keys,** in memory and after the block has been given its header and checked.
- **The buffers send every key to the part that its hash names, exactly once,** by the time they've been emptied, unless the run fails. A split passes every block to the buffers whole, empties them, and then reads every part. That each thread empties its buffers after growing shapes is only tested.
- **The store loses no block.** It keeps each one, or has it written at the next free place in its partition's file, unless the run fails. Reading a partition takes every block that's in memory, and expects its file to be as long as the blocks that spilled. Its count of a partition's keys is exact, and work on one partition changes no other.
- The blocks that the store holds in memory never exceed the run's budget. That leaves out those that threads are still filling or reading. A new block is always kept if it fits in seven eighths of the budget.
- **With `--no-spill`, the count makes no spill folder and no spill file,** and doesn't look up the temporary folder. The proof doesn't cover the program's start, before the count begins.
- With `--no-spill`, the store refuses a block exactly when it would exceed the whole budget.
- A block from a file is used only if its checksum is right, and the check never panics. Changing any one byte of its keys or its checksum gets it refused.
- Reading a file only succeeds if it has the length that was written, and blocks that pass their check make up all of it. Each of those is passed on. A thread whose read fails, fails too.

That a file gives back what was written to it, and that one thread's failure stops the whole run, are only tested.

### The hash table
- It gives back everything that it took since it was last emptied exactly once, and nothing else, whatever collides. It's given every block that's read for it, and its slots never outgrow the run's limit.
- **It's never more than half full, and every search ends.** It has room for as many keys as the store counted. That it's given no more than that is checked at run time.

### The list
- **The draft only becomes FILE after the count has ended without a failure,** and the last count is only printed after that.
- Saving the list renames and removes nothing but the draft that it made.
- The writes to the draft neither overlap nor leave a gap, and the length and the checksum that are kept are those of all the bytes that were written.
- **The draft only becomes FILE after it has been read back and has passed its check.** If it stays as it is during that reading, it only passes if it has the length and the checksum that the check was given.

That FILE is a whole list isn't proved. It's only tested that the right lines are written, that a failed write fails the count, that every write goes through the code that keeps that length and checksum, that the check is given those and the draft, and that a change during the reading is noticed.

### Threads
- Of the threads that are asked for, the run is allowed the most that fit a reckoning of the files that they need, or else one. That reckoning, the count of the files that are free, and the sparing of the main thread are only tested.

## What's checked at run time

- Each spill file's length and each block's checksum are checked on every read. The checksum is a CRC-32, so random damage to a block gets past it once in four billion times.
- If the hash table were given more keys than the store counted, the run would end with a panic.
- The list's draft is checked as described under "Listing the shapes".

## What's only tested

**The counts.** The shapes themselves are compared with a plain in-memory enumeration up to 9 cubes, mirror pairs and whole runs up to 8, and boxes up to 6. Counts are compared with the published ones up to 14 cubes, with and without `--mirror`, and with known counts for boxes up to 18. Tests also check that each tableful of keys is counted and grown once, and that the counts don't depend on the threads, their order, the budget, the table or `--no-spill`. Most runs above 12 cubes are in slow/billion.sh.

**The largest sizes.** The descendants of generated shapes, rods, blocks and rings go through two whole passes that end at 15 to 18 cubes, with every block on disk, and are compared with a plain version. On generated shapes of up to 18 cubes, a shape's parents have to agree on its key.

**The list.** Lines are compared with a plain version on generated shapes of up to 18 cubes, and whole lists at 6. Larger lists have to match their count, repeat no line, and stay the same with other threads, budgets and tables, and with `--no-spill`.

**Failures.** A spill file has to give back all the blocks that were written to it. The run has to stop, after only right counts, when a spill file is cut, grown, missing or reordered or has a flipped bit, when the disk fails, when `--no-spill` outgrows its budget, and when the draft is cut, lengthened, overwritten or replaced. Other tests check that a failed run removes its files and leaves an older FILE. After a kill, a power loss or a failing disk, FILE has to be the older file or a whole list, and a killed run's files have to be left alone.

**Signals.** SIGINT, SIGTERM and SIGHUP have to leave no spill folder and no draft, even if a step of removing them takes a day. A run that takes over a second to stop has to say so once, even while the disk hangs, and a quicker one mustn't.

**Options and limits.** The options have to set the run's threads, budget and table, and progress has to be reported on time. A run that finishes on one thread under a limit on open files has to finish on 2 and on 256, and one that can't has to leave nothing.

The process's total memory, and what happens when it runs out, were only tried by hand.
