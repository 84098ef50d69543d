# polycubes

Counts the shapes that can be made by gluing cubes face to face. Shapes that a rotation turns into each other are one, and other mirror images are two (OEIS A000162). Duplicates are removed in cache-sized partitions that threads share and that spill to disk, so memory doesn't limit the count.

Build it with `stet build`, which writes tmp/main. Each line is a number of cubes and its count.

    $ tmp/main 5
    1 1
    2 1
    3 2
    4 8
    5 29

    $ tmp/main 14 --memory 256M --spill . --progress

| Option | Meaning | Default |
|-|-|-|
| `-j`, `--threads N` | Threads to use, up to 256 | One for each core |
| `-m`, `--memory SIZE` | How much of the partitions to keep in memory. Each thread needs up to about 20 MB more | `1G` |
| `--table SIZE` | The size of each thread's hash table, a power of two that fits its L2 cache | `1M` |
| `--spill FOLDER` | Where to spill. Choose a real disk if the temporary folder is in memory | `$TMPDIR` or /tmp |
| `-p`, `--progress` | Report on standard error every five seconds of a long pass | Off |

It exits with 1 if a spill file is damaged or can't be written or read, and with 2 for a wrong command line. The counts printed before a failure are complete.

A key has room for 18 cubes, which is 3.5 trillion shapes. The last size takes about 5 bytes a shape at 13 or 14 cubes, and 6 or 7 above that, in memory and on disk together. On four busy 2.1 GHz cores with AVX-512 (it takes a third longer with only AVX2):

| Cubes | Shapes | `--memory` | Time | Peak memory |
|-:|-:|-:|-:|-:|
| 11 | 2,522,522 | 1G | 0.04 s | 54 MiB |
| 13 | 138,462,649 | 256M | 1.3 s | 293 MiB |
| 14 | 1,039,496,297 | 1G | 10 s | 1.0 GiB |
| 14 | 1,039,496,297 | 256M | 12 s | 328 MiB |
| 15 | 7,859,514,470 | 16G | 107 s | 14.6 GiB |

## How it works

There's one pass for each size. Threads take whole partitions, remove their duplicates, count what's left, and grow it into the next size's partitions.

Most shapes take their canonical form from their parent, which is already in that form, so only about one child in thirty has to be turned. Every shape's key then goes through the buffers, a partition and the hash table.

| In src/ | Job |
|-|-|
| growth, survey | Add a cube to 64 shapes at a time, skipping children that another parent is sure to make |
| canonical, walk | Turn the children that can be made in several ways to one rotation, and find their trees |
| packing | Pack a tree into at most 64 bits without loss |
| scatter, partition | Send keys through 256-byte buffers to 256 partitions, by the top bits of their hashes. A hash can be undone, so only the rest of it is stored |
| block, store, spill | Keep blocks of keys in memory up to the budget, and the rest in checksummed files |
| dedupe, key_table | Remove duplicates in a table of limited size, and split a partition by more hash bits if it has too many keys for that |
| census, main | The passes, the threads and the command line |

## What's proved

- The hash table gives back everything that it took since it was last emptied exactly once, and nothing else, whatever collides. Its slots never outgrow their limit. That it's never given more than it has room for is only tested.
- The blocks that the store holds in memory never exceed its budget. A new block is kept if it fits in seven eighths of the budget, and perhaps in the rest. Otherwise it's handed back whole, with the next free place in its partition's file.
- Writing a spill block's header leaves its keys as they were, and the block then passes its check. The check never panics, and accepts a block only if its checksum is right. Changing any one byte of its keys or its checksum gets it refused.

## What's only tested

- That the counts are right. Growing, canonical forms and packing are compared with a plain version on generated shapes of up to 18 cubes, and a shape's parents have to agree on its key. Counts are compared with a plain in-memory enumeration up to 6 cubes, and with the published ones up to 12 (test/counts.sh) and 14 (slow/billion.sh).
- That what's stored of a key gives back the whole key, so comparing the one is comparing the other.
- That buffers, blocks and splits lose no key, and that counts don't depend on threads, their order, the budget or the table's size.
- That a run stops when a spill file is cut, grown, missing, reordered or has a flipped bit, or when the disk fails. Each file's length and each block's checksum are checked on every read. The checksum is a CRC-32, so random damage to a block gets past it once in four billion times.
- That spill files are removed after a failure or a signal.

The process's total memory was only measured by hand.
