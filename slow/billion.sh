#!/bin/sh
# Counts the billion shapes of 14 cubes in 256 MiB, with the program that $PROGRAM names. It takes
# under half a minute, and about 6 GB in the temporary folder.
set -eu

counts=$("$PROGRAM" 14 --memory 256M --progress)
[ "$(echo "$counts" | tail -n 3)" = "12 18598427
13 138462649
14 1039496297" ]
echo passed
