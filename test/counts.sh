#!/bin/sh
# Compares the built program's counts with the published ones (OEIS A000162).
set -eu

cat > published <<END
1 1
2 1
3 2
4 8
5 29
6 166
7 1023
8 6922
9 48311
10 346543
11 2522522
12 18598427
END

"$PROGRAM" 12 > out
diff published out

"$PROGRAM" 12 --threads 1 --memory 0 --spill . > out
diff published out

# This table is small enough that every partition is split twice.
"$PROGRAM" 12 --threads 7 --memory 50M --table 2K --spill . > out
diff published out

"$PROGRAM" 9 --threads 1 --memory 1.5K --table 256 --spill . --progress > out
head -n 9 published | diff - out

# No spill folder is left.
[ "$(ls -A | tr '\n' ' ')" = "out published " ]
