# polycubes

Counts the shapes that can be made by gluing cubes face to face. Shapes that a rotation turns into each other are one, and other mirror images are two (OEIS A000162). Duplicates are removed in cache-sized partitions that threads share and that spill to disk, so memory doesn't limit the count.

Build it with `stet build`, which writes tmp/main. Each line is a number of cubes and its count.

    $ tmp/main 5
    1 1
    2 1
    3 2
    4 8
    5 29

    $ tmp/main 14 --memory 256M --spill . --progress

| Option | Meaning | Default |
|-|-|-|
| `-j`, `--threads N` | Threads to use, up to 256 | One for each core |
| `-m`, `--memory SIZE` | How much of the partitions to keep in memory. Each thread needs up to about 20 MB more | `1G` |
| `--table SIZE` | The size of each thread's hash table, a power of two that fits its L2 cache | `1M` |
| `--spill FOLDER` | Where to spill. Choose a real disk if the temporary folder is in memory | `$TMPDIR` or /tmp |
| `-p`, `--progress` | Report on standard error every five seconds of a long pass | Off |

It exits with 1 if a spill file is damaged or can't be written or read, and with 2 for a wrong command line. The counts printed before a failure are complete.

A key has room for 18 cubes, which is 3.5 trillion shapes. The last size takes about 9 bytes a shape, in memory and on disk together. On four 2.1 GHz cores:

| Cubes | Shapes | `--memory` | Time | Peak memory |
|-:|-:|-:|-:|-:|
| 11 | 2,522,522 | 1G | 0.1 s | 57 MiB |
| 13 | 138,462,649 | 1G | 8 s | 1.1 GiB |
| 14 | 1,039,496,297 | 256M | 67 s | 324 MiB |
| 15 | 7,859,514,470 | 16G | 8.7 min | 16.2 GiB |

## How it works

There's one pass for each size. Threads take whole partitions, remove their duplicates, count what's left, and grow it into the next size's partitions.

| In src/ | Job |
|-|-|
| growth | Adds a cube to a shape, skipping children that another parent is sure to make |
| canonical, packing | Turn 16 shapes at a time to a canonical rotation, and pack each into 64 bits without loss |
| scatter, partition | Send keys through one-cache-line buffers to 256 partitions, by the top bits of their hashes |
| store, spill | Keep blocks of keys in memory up to the budget, and the rest in checksummed files |
| dedupe, key_table | Remove duplicates in a fixed-size table, and split a partition by more hash bits if it doesn't fit |
| census, main | The passes, the threads and the command line |

## What's proved

- The hash table gives back every key that it took exactly once, and no other, however their hashes collide. It never grows, and turns a key away only when it's full.
- The keys that the store holds in memory never exceed its budget. A new block is kept if it fits. Otherwise it's handed back whole, with the next free place in its partition's file.
- A spill block decodes to the keys that were encoded. Decoding never panics, and accepts a block only if its checksum is right. Changing any one byte of its keys or its checksum gets it refused.

## What's only tested

- That the counts are right. Growing, canonical forms and packing are compared with a plain version on generated shapes of up to 18 cubes. Counts are compared with a plain in-memory enumeration up to 6 cubes, and with the published ones up to 12 (test/counts.sh) and 14 (slow/billion.sh).
- That buffers and splits lose no key, and that counts don't depend on threads, their order, the budget or the table's size.
- That a run stops when a spill file is cut, grown, missing, reordered or has a flipped bit, or when the disk fails. Each file's length and each block's checksum are checked on every read. The checksum is a CRC-32, so random damage to a block gets past it once in four billion times.
- That spill files are removed after a failure or a signal.

The process's total memory was only measured by hand.
