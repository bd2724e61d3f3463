#!/usr/bin/env python3
# Has Chromium draw what the built program, $PROGRAM, sets in the font, and looks for ink that the
# run's frame would cut off. The tests in src/ keep those frames off each other and off the cuts.
import os
import random
import re
import subprocess
import sys
import unicodedata
from pathlib import Path

sys.dont_write_bytecode = True
import browser

if "DejaVu Sans" not in subprocess.check_output(["fc-match", "sans-serif:bold"], text=True):
    Path(os.environ["SKIP_FILE"]).write_text("the font here isn't DejaVu Sans")
    sys.exit()

# A capital is 10 units high. Ink may touch the frame, which blurs it by 0.15 of a unit. The tail of
# a letter such as ر may also be shaved at the side, so there only the marks' own ink counts, and
# only in the scripts that Chromium takes from DejaVu Sans whatever its usual font is.
IS_CUT = """async ([width, height, unit, text, without_marks]) => {
  const [zoom, border] = [8 / unit, 160];
  const [right, bottom] = [border + width * zoom, border + height * zoom];
  const [wide, high] = [Math.ceil(right + border), Math.ceil(bottom + border)];
  const draw = async contents => {
    const image = new Image();
    image.src = "data:image/svg+xml," + encodeURIComponent(
      `<svg xmlns="http://www.w3.org/2000/svg" width="${wide}" height="${high}">
       <g transform="translate(${border} ${border}) scale(${zoom})">${contents}</g></svg>`);
    await new Promise(resolve => image.onload = resolve);
    const canvas = new OffscreenCanvas(wide, high).getContext("2d");
    canvas.drawImage(image, 0, 0);
    return canvas.getImageData(0, 0, wide, high).data;
  };
  const [ink, letters] = [await draw(text), await draw(without_marks)];
  if (!ink.some(value => value > 0)) return true;
  for (let y = 0; y < high; y++) for (let x = 0; x < wide; x++) {
    const at = 4 * (y * wide + x) + 3;
    if (ink[at] < 128) continue;
    if (y + 0.5 < border - 1.2 || y + 0.5 > bottom + 1.2) return true;
    if (letters[at] == 0 && (x + 0.5 < border - 1.2 || x + 0.5 > right + 1.2)) return true;
  }
  return false;
}"""


RUN = r'<svg .*? width="(.*?)" height="(.*?)">(<text .*?font-size="(.*?)".*?>(.*?)</text>)'


def is_arabic_or_lao_mark(c):
    return unicodedata.category(c) == "Mn" and "\u0600" < c < "\u0f00"


def expect_whole(drawings):
    runs = re.findall(RUN, "".join(drawings))
    cases = [(float(width), float(height), float(size) / 12.6, text,
              "".join(c for c in text if not is_arabic_or_lao_mark(c)))
             for width, height, text, size, _ in runs]
    cut = [run[4] for run, is_cut in zip(runs, browser.evaluate(IS_CUT, cases)) if is_cut]
    assert runs and not cut, f"{len(cut)} of {len(runs)} runs are cut off: {cut[:20]!a}"


names = ["أَحْمَد", "أهلاً", "آية", "ــَ", "لَكٍ", "چـٓ"]
blessing = "بَارَكَ اللَّهُ لَكُمَا وَجَمَعَ بَيْنَكُمَا فِي خَيْرٍ"
expect_whole(browser.written(names, blessing, 1))


def span(first, last):
    return [chr(code) for code in range(first, last + 1)]


# Each script's letters and the marks that go on them, as far as DejaVu Sans has them.
VOWELS = span(0x64B, 0x652)
ARABIC = span(0x621, 0x63A) + span(0x640, 0x64A) + [*"پچژکگی"]
SCRIPTS = [
    (ARABIC, VOWELS + ["\u0651" + vowel for vowel in VOWELS[:6]]),
    (ARABIC + span(0x679, 0x6BF) + [*"ۆۇۈێې"],
     VOWELS + [*"\u0615\u0653\u0654\u0655\u0657\u065a\u0670"]),
    (span(0x5D0, 0x5EA), span(0x5B0, 0x5BD) + ["\u05bf", "\u05c1", "\u05c2"]),
    (span(0x410, 0x44F) + [*"іїЁΆιἵηᾆρ"], span(0x300, 0x34E) + span(0x483, 0x489)),
    ([*"ươƠẨẲỂỔẩỷɛɔŋ"], span(0x300, 0x30C) + span(0x323, 0x331)),
    ([*"ກງຊປຢຽ"], [*"\u0eb1\u0eb4\u0eb5\u0eb8\u0eb9\u0ec8\u0ec9\u0eca\u0ecc"]),
]


def some_word(rng):
    letters, marks = rng.choice(SCRIPTS[:3] + SCRIPTS)
    return "".join(
        rng.choice(letters) + "".join(rng.choices(marks, k=rng.choice([0, 1, 1, 1, 2, 3])))
        for _ in range(rng.randint(1, 4)))


# A Latin letter between two words makes each a run of its own.
rng = random.Random(1)
drawings = []
for seed in range(int(sys.argv[1]) if sys.argv[1:] else 60):
    message = " i ".join(some_word(rng) for _ in range(16))
    drawings += browser.written([some_word(rng) for _ in range(4)], message, seed)
expect_whole(drawings)
