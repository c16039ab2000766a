#!/bin/sh
set -e
# Every town that the options allow is made, up to the largest, unless no smaller party can win it.

for districts in 3 4 5 6 7; do
  for size in 3 4 5 6 7; do
    for rivers in 0 1 2 3; do
      name="town-${districts}x$size-r$rivers-1"
      echo "$name"
      code=0
      "$PROGRAM" --districts $districts --size $size --rivers $rivers --seed 1 || code=$?
      case "${districts}x$size" in
        3x4 | 4x3 | 4x4 | 4x6 | 6x4)
          test $code = 2
          test ! -e "$name-sheet.svg"
          ;;
        *)
          test $code = 0
          test "$(grep -o 'class="house' "$name-key.svg" | wc -l)" -eq $((2 * districts * size))
          grep -q "$districts districts of $size households" "$name-sheet.svg"
          ;;
      esac
    done
  done
done
