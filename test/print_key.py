#!/usr/bin/env python3
# With its default settings, Chromium prints a key on one letter page, sideways and at full size.
import os
import re
import shutil
import subprocess
import sys
import zlib
from pathlib import Path

if not shutil.which("chromium"):
    Path(os.environ["SKIP_FILE"]).write_text("Chromium isn't installed")
    sys.exit(0)


def run(*command):
    return subprocess.run(command, check=True, capture_output=True, text=True, timeout=120).stdout


# The first thing drawn is the key's white paper, 1,100 units wide. Returns its width in inches.
def printed_width(pdf):
    number = re.search(rb"/Contents (\d+) 0 R", pdf)[1]
    stream = re.search(rb"\n%s 0 obj.*?stream\n(.*?)\nendstream" % number, pdf, re.S)[1]
    before_paper, _ = zlib.decompress(stream).split(b"0 0 1100 850 re", 1)
    points = 1100
    for scale in re.findall(rb"^(\S+) .* cm$", before_paper, re.M):
        points *= float(scale)
    return round(points / 72, 2)


for options in [
    "--seed 4",
    "--example --seed 4",
    "--example --districts 3 --size 7 --rivers 3 --seed 5",
]:
    key = run(os.environ["PROGRAM"], *options.split()).splitlines()[0]
    run("chromium", "--headless", "--no-sandbox", "--user-data-dir=profile",
        "--print-to-pdf=key.pdf", key)
    pdf = Path("key.pdf").read_bytes()
    Path("key.pdf").unlink()
    printed = (re.findall(rb"/MediaBox \[0 0 (\d+) (\d+)\]", pdf), printed_width(pdf))
    assert printed == ([(b"792", b"612")], 11), f"{options}: pages and width are {printed}"
