#!/bin/sh
set -e
# The command at the foot of a random puzzle's sheet makes the same pages again.

"$PROGRAM" > saved
options=$(sed -n 's/.*>districts \(--[^<]*\)<.*/\1/p' town-5x5-r2-*-sheet.svg)
"$PROGRAM" $options --out again/deeper > /dev/null
test -s saved
while read -r page; do cmp "$page" "again/deeper/$page"; done < saved

# So does the command at the foot of a random set's answers, for the largest set.
"$PROGRAM" --level medium --count 40 > saved
options=$(sed -n 's/.*>districts \(--[^<]*\)<.*/\1/p' set-*-answers.html | sort -u)
"$PROGRAM" $options --out set > /dev/null
test "$(wc -l < saved)" -eq 82
while read -r page; do cmp "$page" "set/$page"; done < saved

# And so does the largest set with examples, which has one on each of its sheets.
"$PROGRAM" --level medium --count 40 --example --out examples > /dev/null
options=$(sed -n 's/.*>districts \(--[^<]*\)<.*/\1/p' examples/set-*-answers.html | sort -u)
"$PROGRAM" $options --out examples_again > /dev/null
diff -r examples examples_again
test "$(grep -c 'class="shading"' examples/set-*-sheets.html)" -eq 40
