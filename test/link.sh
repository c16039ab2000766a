#!/bin/sh
set -e
# A link that leads out of the current folder is refused, with advice that works.

mkdir elsewhere home
cd home
ln -s ../elsewhere Desktop
code=0
"$PROGRAM" --seed 4 --out Desktop/class > saved 2> errors || code=$?
test $code = 1
test ! -s saved
test -z "$(ls -A ../elsewhere)"
advice="If the path goes through a link, name the real folder"
echo "districts: \"Desktop/class\": access is denied. $advice" > expected
tail -n 1 errors | diff expected -

"$PROGRAM" --seed 4 --out ../elsewhere/class > /dev/null
test -s Desktop/class/town-5x5-r2-4-sheet.svg
