#!/bin/sh
set -e
# The command at the foot of a random puzzle's sheet makes the same pages again.

"$PROGRAM" > saved
options=$(sed -n 's/.*>districts \(--[^<]*\)<.*/\1/p' town-5x5-r2-*-sheet.svg)
"$PROGRAM" $options --out again/deeper > /dev/null
test -s saved
while read -r page; do cmp "$page" "again/deeper/$page"; done < saved

# So does the command at the foot of a random set's answers, for the largest set.
"$PROGRAM" --level medium --count 40 > saved
options=$(sed -n 's/.*>districts \(--[^<]*\)<.*/\1/p' set-*-answers.html | sort -u)
"$PROGRAM" $options --out set > /dev/null
test "$(wc -l < saved)" -eq 82
while read -r page; do cmp "$page" "set/$page"; done < saved
