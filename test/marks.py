#!/usr/bin/env python3
# Has Chromium draw what the built program, $PROGRAM, sets in the font, and looks for ink that the
# run's frame would cut off. The tests in src/ keep those frames off each other and off the cuts.
import html
import os
import re
import subprocess
import sys
import unicodedata
from pathlib import Path

sys.dont_write_bytecode = True
import browser

if "DejaVu Sans" not in subprocess.check_output(["fc-match", "sans-serif:bold"], text=True):
    Path(os.environ["SKIP_FILE"]).write_text("the font here isn't DejaVu Sans")
    sys.exit()

# A capital is 10 units high. Ink may touch the frame, which blurs it by 0.15 of a unit. The tail of
# a letter such as ر may also be shaved at the side, so there only the marks' own ink counts.
IS_CUT = """async ([width, height, unit, text, without_marks]) => {
  const [zoom, border] = [8 / unit, 160];
  const [right, bottom] = [border + width * zoom, border + height * zoom];
  const [wide, high] = [Math.ceil(right + border), Math.ceil(bottom + border)];
  const draw = async contents => {
    const image = new Image();
    image.src = "data:image/svg+xml," + encodeURIComponent(
      `<svg xmlns="http://www.w3.org/2000/svg" width="${wide}" height="${high}">
       <g transform="translate(${border} ${border}) scale(${zoom})">${contents}</g></svg>`);
    await new Promise(resolve => image.onload = resolve);
    const canvas = new OffscreenCanvas(wide, high).getContext("2d");
    canvas.drawImage(image, 0, 0);
    return canvas.getImageData(0, 0, wide, high).data;
  };
  const [ink, letters] = [await draw(text), await draw(without_marks)];
  if (!ink.some(value => value > 0)) return true;
  for (let y = 0; y < high; y++) for (let x = 0; x < wide; x++) {
    const at = 4 * (y * wide + x) + 3;
    if (ink[at] < 128) continue;
    if (y + 0.5 < border - 1.2 || y + 0.5 > bottom + 1.2) return true;
    if (letters[at] == 0 && (x + 0.5 < border - 1.2 || x + 0.5 > right + 1.2)) return true;
  }
  return false;
}"""


def expect_whole(drawings):
    runs = re.findall(r'<svg .*? width="(.*?)" height="(.*?)">(<text .*?font-size="(.*?)".*?>(.*?)</text>)',
                      "".join(drawings))
    cases = [(float(width), float(height), float(size) / 12.6, text,
              "".join(c for c in text if unicodedata.category(c) not in ("Mn", "Me")))
             for width, height, text, size, _ in runs]
    cut = [html.unescape(run[4]) for run, is_cut in zip(runs, browser.evaluate(IS_CUT, cases)) if is_cut]
    assert runs and not cut, f"{len(cut)} of {len(runs)} runs are cut off: {cut[:20]!a}"


expect_whole(browser.written(["أَحْمَد"], "بَارَكَ اللَّهُ لَكُمَا وَجَمَعَ بَيْنَكُمَا فِي خَيْرٍ", 1))
