#!/bin/sh
set -e
# From seed 1, the small towns that can't fill a set of 40 are just those in README.md's table.

for shape in 3x3 3x5 3x6 3x7 4x5 5x3 5x4 5x5 6x3 7x3; do
  for rivers in 0 1 2 3; do
    echo "$shape with $rivers rivers"
    case "$shape-r$rivers" in
      3x5-r0) least=1 most=1 ;;
      5x3-r0) least=6 most=6 ;;
      3x3-r*) least=8 most=9 ;;
      7x3-r0) least=25 most=30 ;;
      3x5-r2 | 3x5-r3) least=32 most=39 ;;
      *) least=40 most=40 ;;
    esac
    found=40
    "$PROGRAM" --districts "${shape%x*}" --size "${shape#*x}" --rivers $rivers --seed 1 --count 40 \
      > /dev/null 2> errors || found=$(sed -n 's/.*found only \([0-9]*\) of 40.*/\1/p' errors)
    test "$found" -ge $least
    test "$found" -le $most
  done
done
