#!/bin/sh
set -e
# Chromium prints the largest set on just the pages expected, even with wider margins.
# Run it in an empty folder, with PROGRAM naming the built tool. It takes about two minutes.

expect_pages() {
  for margin in 0 0.4in '1.2in 0.2in'; do
    sed "s/size: letter; margin: 0 /size: letter; margin: $margin /" "$1" > page.html
    grep -q "size: letter; margin: $margin " page.html
    chromium --headless --no-sandbox --print-to-pdf=page.pdf page.html 2> /dev/null
    test "$(grep -ac '/Type /Page$' page.pdf)" -eq "$2"
    test "$(grep -ac '/MediaBox \[0 0 612 792\]' page.pdf)" -eq "$2"
    rm page.pdf
  done
}

"$PROGRAM" --districts 7 --size 7 --rivers 0 --level hard --count 40 --seed 1 > /dev/null
expect_pages set-7x7-r0-1-hard-40-sheets.html 40
expect_pages set-7x7-r0-1-hard-40-answers.html 7
