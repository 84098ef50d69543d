#!/bin/sh
# Compares the built program's counts of chosen shapes with known ones.
set -eu

# Runs the program with the first argument's words, and expects its counts to end with the second's.
check() {
  "$PROGRAM" $1 > out
  counts=$(cut -d ' ' -f 2 out | tr '\n' ' ')
  case " $counts" in
    *" $2 ") ;;
    *) echo "$1 gave $counts" >&2; exit 1 ;;
  esac
}

# Flat shapes are polyominoes (OEIS A000105).
check "12 --box 12x1x12" "1 1 2 5 12 35 108 369 1285 4655 17073 63600"
check "16 --box 1x16x16" "13079255"
check "18 --box 3x3x3" "145803"
check "12 --box 18x18x18" "18598427"

# OEIS A038119.
check "9 --mirror" "1 1 2 7 23 112 607 3811 25413"
check "12 --mirror" "178083 1279537 9371094"
check "14 --mirror --box 14x14x1" "901971"
check "18 --box 3x2x3 --mirror -j 3 -m 0 --table 4K --spill ." \
  "1 1 2 6 19 70 205 501 894 1262 1288 993 528 227 65 19 3 1"
