#!/bin/sh
# Counts the billion shapes of 14 cubes in 256 MiB, with the program that $PROGRAM names. It takes
# under a minute, and about 6 GB in the temporary folder. Then it counts them with --no-spill, which
# takes as much memory instead.
set -eu

counts=$("$PROGRAM" 14 --memory 256M --progress)
[ "$(echo "$counts" | tail -n 3)" = "12 18598427
13 138462649
14 1039496297" ]

counts=$("$PROGRAM" 14 --mirror --memory 256M --progress)
[ "$(echo "$counts" | tail -n 2)" = "13 69513546
14 520878101" ]

counts=$("$PROGRAM" 14 --no-spill --memory 6G)
[ "$(echo "$counts" | tail -n 1)" = "14 1039496297" ]
echo passed
