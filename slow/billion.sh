#!/bin/sh
# Counts the billion shapes of 14 cubes in 256 MiB, with the program that $PROGRAM names. It takes
# under a minute, and about 6 GB in the temporary folder.
set -eu

counts=$("$PROGRAM" 14 --memory 256M --progress)
[ "$(echo "$counts" | tail -n 3)" = "12 18598427
13 138462649
14 1039496297" ]

counts=$("$PROGRAM" 14 --mirror --memory 256M --progress)
[ "$(echo "$counts" | tail -n 2)" = "13 69513546
14 520878101" ]
echo passed
