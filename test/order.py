#!/usr/bin/env python3
# Has the built program, $PROGRAM, write jumbles of scripts, numbers and marks. Each character has
# to stand and face as it does when Chromium is given the typed line, wherever the card wraps it.
import html
import random
import re
import sys
import unicodedata
from pathlib import Path

sys.dont_write_bytecode = True
import browser

FROM_RIGHT = ["טוב", "שרה", "ב", "مبروك", "علي", "ߒߞߏ"]
FROM_LEFT = ["Ada", "Bo", "x", "Иван", "ư"]
NUMBERS = ["7", "2027", "12.6", "050-123", "50%", "$20"]
OTHER_NUMBERS = ["١٢", "٣", "٠٥٠-١٢٣", "١٢:٣٠", "٥٠٪", "۱۴", "۱-۲", "२७", "२%"]
MARKS = [*"!?,.:/-+&♥★@*=<،؟µ²½—", "🇮🇱"]
BRACKETS = ["()", "()", "[]", "{}", "«»", "‹›"]
TURNED = str.maketrans("()[]{}«»‹›<>", ")(][}{»«›‹><")
NUMBER = r"[%$٪]?\d+(?:[-.,:/]\d+)*[%$٪]?"


def direction(line):
    letters = [c for c in line if (c.isalpha() and c != "µ") or c in "،؟٪"]
    from_right = [unicodedata.bidirectional(c) != "L" for c in letters]
    return "rtl" if from_right[:1] == [True] and 2 * sum(from_right) >= len(letters) else "ltr"


def some_line(rng, most_parts):
    while True:
        kinds = [FROM_RIGHT] * 3 + [FROM_LEFT, FROM_LEFT, NUMBERS, OTHER_NUMBERS, MARKS, MARKS]
        parts = [rng.choice(rng.choice(kinds)) for _ in range(rng.randint(2, most_parts))]
        for _ in range(rng.randint(0, 2)):
            ends = sorted(rng.choices(range(len(parts) + 1), k=2))
            for at, bracket in reversed(list(zip(ends, rng.choice(BRACKETS)))):
                if rng.random() < 0.9:
                    parts.insert(at, bracket)
        line = "".join(part + rng.choice(["", " ", " "]) for part in parts).strip()

        # The browser is no judge of digits that may stay with the English, or of two numbers that
        # touch. The tests in src/ have those.
        held = r"[0-9][0-9.%-]* ?[\u05d0-\u05ea\u0621-\u064a]|[a-z] ?\$?[0-9.-]+"
        loose_digits = re.search("[0-9]", re.sub(held, "", line))
        touching = re.search("N[-+.,:/،]?[N²]|²[-+.,:/،]?N", re.sub(NUMBER, "N", line))
        mixed = any(len({ord(c) - int(c) for c in number if c.isdigit()}) > 1
                    for number in re.findall(NUMBER, line))
        if not (touching or mixed or (loose_digits and direction(line) == "ltr")):
            return line


def for_browser(line):
    """Keeps each number whole, and makes guillemets pair like brackets."""
    whole = re.sub(NUMBER, lambda number: re.search(r"\d", number[0])[0] * len(number[0]), line)
    return whole.translate(str.maketrans("«»‹›", "⟦⟧⟪⟫"))


# For each character of each <text>: the middle of it, and whether it goes from the right.
PLACES = """svg => {
  document.body.innerHTML = `<svg>${svg}</svg>`;
  return [...document.querySelectorAll("text")].map(text => {
    let at = 0;
    return [...text.textContent].map(c => {
      const [start, end] = [text.getStartPositionOfChar(at).x, text.getEndPositionOfChar(at).x];
      at += c.length;
      return [c, (start + end) / 2, end < start];
    });
  });
}"""


def points(path):
    return [[tuple(map(float, pair.split(","))) for pair in stroke.split()]
            for stroke in path.split("M")[1:]]


RECORD = (Path(__file__).parent.parent / "src/golden/alphabet.html").read_text()
SHAPES = {c.replace("&amp;", "&"): points(path)
          for c, path in re.findall(r'<b>(.*?)</b>.*? d="(.*?)"', RECORD)}


def on_card(text, svg, places):
    """Returns each written line, as where its characters are and how they look, in typed order."""
    strokes = [(stroke, float(width) / 1.55)
               for path, width in re.findall(r'<path d="(.*?)".*? stroke-width="(.*?)"', svg)
               for stroke in points(path)]
    frames = re.findall(r'<svg x="(.*?)" y="(.*?)".*?<text .*? y="(.*?)".*? font-size="(.*?)"', svg)
    runs = [(*map(float, frame), chars) for frame, chars in zip(frames, places)]
    lines, last_baseline = [], -1000
    while text := text.lstrip():
        if runs and text.startswith("".join(c for c, _, _ in runs[0][4])):
            left, top, down, font_size, chars = runs.pop(0)
            baseline, unit, text = top + down, font_size / 12.6, text[len(chars):]
            found = [(left + x, c.translate(TURNED) if turned else c) for c, x, turned in chars]
        else:
            c, text = text[0], text[1:]
            (stroke, unit), strokes = strokes[0], strokes[len(SHAPES[c]):]
            baseline = stroke[0][1] + (10 - SHAPES[c][0][0][1]) * unit
            if c in "()":
                c = "(" if stroke[len(stroke) // 2][0] < stroke[0][0] else ")"
            found = [(stroke[0][0], c)]
        if baseline > last_baseline + 8 * unit:
            lines.append([])
        lines[-1] += [one for one in found if one[1] != " "]
        last_baseline = baseline
    assert not strokes and not runs
    return lines


def from_left(line):
    return "".join(c for _, c in sorted(line, key=lambda one: one[0]))


rng = random.Random(1)
texts, drawings = [], []
for seed in range(int(sys.argv[1]) if sys.argv[1:] else 100):
    names, message = [some_line(rng, 5) for _ in range(5)], some_line(rng, 30)
    texts += [*names, message]
    drawings += browser.written(names, message, seed)

typed = [f'<text direction="{direction(text)}">{html.escape(for_browser(text))}</text>'
         for text in texts]
places = browser.evaluate(PLACES, drawings + typed)
wrong, wrapped = [], 0
for text, svg, drawn, [shown] in zip(texts, drawings, places, places[len(texts):]):
    rest = [(x, c.translate(TURNED) if turned else c)
            for c, (_, x, turned) in zip(text, shown) if c != " "]
    lines = on_card(text, svg, drawn)
    wrapped += len(lines) > 1
    for line in lines:
        wanted, rest = rest[:len(line)], rest[len(line):]
        if from_left(line) != from_left(wanted):
            wrong.append(f"{text!a}\n  has {from_left(line)!a}\n  for {from_left(wanted)!a}")
            break

assert wrapped > len(texts) / 3
assert not wrong, f"{len(wrong)} of {len(texts)} texts are out of order:\n" + "\n".join(wrong[:9])
