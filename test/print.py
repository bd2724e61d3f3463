#!/usr/bin/env python3
# Has Chromium print what the built program, $PROGRAM, saves, and reads the PDF's pages back.
# The tests in src/ check that a number's ink spells its label.
import math
import os
import re
import subprocess
import sys
import zlib
from pathlib import Path

sys.dont_write_bytecode = True
import browser


def save(guests, paper):
    """Returns the names of the sheets, in order."""
    invited = [word for i in range(guests) for word in ("-g", f"Guest {i + 1}")]
    command = [os.environ["PROGRAM"], "Ada", "Bo", *invited, "-m", "With love", "-o", "cards"]
    listed = subprocess.check_output([*command, "--paper", paper], text=True)
    return [name for name in listed.split() if "sheet-" in name]


def printed_pages():
    """Returns the sheets' names and the drawing commands on each page."""
    Path("cards.pdf").unlink(missing_ok=True)
    flags = ["--no-pdf-header-footer", "--print-to-pdf=cards.pdf"]
    browser.chromium(*flags, "cards/print.html", timeout=120)
    pdf = Path("cards.pdf").read_bytes()
    objects = dict(re.findall(rb"(\d+) 0 obj\n(.*?)\nendobj", pdf, re.S))
    figures = re.findall(rb"/Alt \((.*\.svg)\)\n.*\n/Pg (\d+)", pdf)
    pages = []
    for key, page in objects.items():
        if page.startswith(b"<</Type /Page\n"):
            contents = objects[re.search(rb"/Contents (\d+)", page)[1]]
            drawn = zlib.decompress(contents.split(b"stream\n", 1)[1]).decode()
            pages.append(([name.decode() for name, on in figures if on == key], drawn))
    return pages


def last_ink(drawn, paper_height):
    """Returns the points of what's drawn last, in millimetres from the paper's top left corner."""
    page, *_, layer = re.finditer(r"(\S+) 0 0 \S+ (\S+) (\S+) cm", drawn)
    unit = float(page[1]) * 25.4 / 72
    assert abs(float(page[3]) * 25.4 / 72 - paper_height) < 0.2
    scale, left, top = (float(value) * unit for value in layer.groups())
    points = re.findall(r"(\S+) (\S+) [ml]\n", drawn[layer.end():])
    return [(left + float(x) * scale, top + float(y) * scale) for x, y in points]


def expect_numbered(sheets, paper_height):
    html = Path("cards/print.html").read_text()
    numbers = dict(re.findall(r'aria-label="(Page .*)">\n<path d="(.*?)"', html))
    pages = printed_pages()
    assert len(pages) == len(sheets), f"{len(sheets)} sides printed as {len(pages)} pages"
    for number, (names, drawn) in enumerate(pages, 1):
        sheet = sheets[number - 1]
        assert names == [sheet] or not Path("cards", sheet).exists(), f"page {number} has {names}"
        path = numbers[f"Page {number} of {len(pages)}"]
        wanted = [(float(x), float(y)) for x, y in re.findall(r"([\d.]+),([\d.]+)", path)]
        ink = last_ink(drawn, paper_height)
        assert len(ink) == len(wanted), f"page {number} has another number"
        assert max(map(math.dist, ink, wanted)) < 0.1, f"page {number}'s number is out of place"


for guests, paper, paper_height, count in [(80, "letter", 215.9, 100), (13, "a4", 210, 18)]:
    sheets = save(guests, paper)
    assert len(sheets) == count
    expect_numbered(sheets, paper_height)

# A sheet whose file is lost still takes up its page.
for sheet in sheets[2:4]:
    Path("cards", sheet).unlink()
expect_numbered(sheets, paper_height)
