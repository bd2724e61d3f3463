# What the scripts that look at a card in Chromium share. Importing it skips the script
# if there's no Chromium.
import html
import json
import os
import re
import shutil
import subprocess
import sys
from pathlib import Path

if not shutil.which("chromium"):
    Path(os.environ["SKIP_FILE"]).write_text("there's no Chromium to look with")
    sys.exit()


def chromium(*arguments, timeout):
    """Runs Chromium without a window, and returns what it prints."""
    command = ["chromium", "--headless", "--no-sandbox", "--user-data-dir=profile", *arguments]
    return subprocess.run(command, check=True, capture_output=True, timeout=timeout).stdout.decode()


def written(guests, message, seed):
    """Draws a card, and returns the SVG of each of these texts on it."""
    invited = [f"--guest={guest}" for guest in guests]
    command = [os.environ["PROGRAM"], "Ada", "Bo", *invited, f"--message={message}", "-o", "card"]
    listed = subprocess.check_output([*command, f"--seed={seed}"], text=True).split()
    sheets = "".join(Path("card", name).read_text() for name in listed if "front" in name)
    groups = re.findall(r'<g role="img" aria-label="(.*?)">\n(.*?)</g>', sheets, re.S)
    by_label = {html.unescape(label): contents for label, contents in groups}
    return [by_label[text.replace("\n", " ")] for text in [*guests, message]]


def evaluate(function, cases):
    """Returns what a JavaScript function gives for each case."""
    Path("page.html").write_text(f"""<!doctype html><meta charset="utf-8"><body><script>
        (async () => {{
          const results = [];
          for (const one of {json.dumps(cases)}) results.push(await ({function})(one));
          document.body.innerHTML = "<pre></pre>";
          document.body.firstChild.textContent = JSON.stringify(results);
        }})();
        </script>""")
    page = chromium("--virtual-time-budget=600000", "--dump-dom", "page.html", timeout=300)
    return json.loads(html.unescape(re.search("<pre>(.*)</pre>", page)[1]))
