#!/bin/sh
set -e
# The command at the foot of a random puzzle's sheet makes the same pages again.

"$PROGRAM" > saved
options=$(sed -n 's/.*>districts \(--[^<]*\)<.*/\1/p' town-5x5-r2-*-sheet.svg)
"$PROGRAM" $options --out again/deeper > /dev/null
test -s saved
while read -r page; do cmp "$page" "again/deeper/$page"; done < saved
