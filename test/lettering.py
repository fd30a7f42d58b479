#!/usr/bin/env python3
# Has Chromium measure each line of text, since the program only estimates widths, and the SVG's
# coordinates don't show whether a line runs off its card or out of the picture.
import html
import json
import os
import re
import shutil
import subprocess
import sys
from pathlib import Path

MEASURE = """<pre id="report"></pre><script>
const ruler = document.createElement("canvas").getContext("2d");
ruler.font = "100px Arial, Helvetica, 'Liberation Sans', sans-serif";
const report = { has_arial: Math.round(ruler.measureText("Mark").width) == 222, lines: 0, cut: [] };
Object.assign(report, { badges: 0, covered: [] });

function isInside(text, shape) {
  const [inner, outer] = [text, shape].map(each => each.getBoundingClientRect());
  return outer.left <= inner.left && inner.left < inner.right && inner.right <= outer.right
    && outer.top <= inner.top && inner.bottom <= outer.bottom;
}

function overlaps(text, shape) {
  const [one, other] = [text, shape].map(each => each.getBoundingClientRect());
  return one.left < other.right && other.left < one.right
    && one.top < other.bottom && other.top < one.bottom;
}

for (const svg of document.querySelectorAll("svg")) {
  svg.style.width = `${svg.viewBox.baseVal.width}px`;
  const books = [...svg.querySelectorAll(".book")], panels = svg.querySelectorAll(".panel");
  for (const text of svg.querySelectorAll("text")) {
    // Text belongs in the frame that's drawn before it, and a book's name in its panel.
    const isFramed = text.matches(":is(.episode, .header, .badge) > rect ~ text");
    const frame = isFramed ? text.parentNode.querySelector("rect") : null;
    const shapes = [svg, frame, panels[books.indexOf(text.parentNode)]].filter(shape => shape);
    if (!shapes.every(shape => isInside(text, shape))) report.cut.push(text.textContent);
    report.lines += 1;
  }

  for (const badge of svg.querySelectorAll(".episode > .badge")) {
    const card = badge.parentNode, lines = [...card.querySelectorAll(":scope > text")];
    if (!isInside(badge, card.querySelector("rect"))) report.cut.push(card.textContent);
    if (lines.some(line => overlaps(line, badge))) report.covered.push(card.textContent);
    report.badges += 1;
  }
}
document.getElementById("report").textContent = JSON.stringify(report);
</script>"""

SAMPLES = [
    "Mark",
    "5:1-12; 6:20-23; 7:1-5; 8:23-27; 9:18-26; 13:1-9; 14:13-21; 16:13-20; 17:1-8; 26:26-29",
    "The workers in the vineyard, and the first who will be last " * 4,
    "WOMAN, WHOM ARE YOU LOOKING FOR? " * 4,
    "Mahershalalhashbaz" * 5,
    "Κατὰ Ματθαῖον εὐαγγέλιον, ἡ ἐπὶ τοῦ ὄρους ὁμιλία",
    "Укрощение бури и насыщение множества народа",
]

# Latin, Greek and Cyrillic. A long word of one character shows even a slight underestimate.
ALPHABETS = ["!{", "}~", "Àž", "ΑΡ", "Σώ", "Ѐџ"]
WORDS = [chr(c) * 200 for first, last in ALPHABETS for c in range(ord(first), ord(last) + 1)]


def skip(reason):
    Path(os.environ["SKIP_FILE"]).write_text(reason)
    sys.exit()


def draw_outline(outline):
    command = [os.environ["PROGRAM"], "-"]
    return subprocess.run(command, input=outline.encode(), capture_output=True, check=True).stdout


def draw(title="Title", book="Book", reference="1", episode="Episode"):
    return draw_outline(f"title: {title}\nlesson: a\n[{book}]\n{reference} | {episode} | a")


# Two books have their episodes in opposite orders, so all but one of their tags get a number.
def draw_numbered(count, reference, episode):
    lines = [f"{reference} | {episode} | {tag}" for tag in range(count + 1)]
    return draw_outline("\n".join(["lesson: 0", "[A]", *lines, "[B]", *reversed(lines)]))


browser = shutil.which("chromium") or skip("Chromium isn't installed")
fields = ["title", "book", "reference", "episode"]
pictures = [draw(**{field: sample}) for field in fields for sample in SAMPLES]
pictures += [draw(**{field: word}) for field in ["reference", "episode"] for word in WORDS]

# With no spaces to wrap at, a title reaches as far right as the badge. Numbers have 1 to 4 digits.
numbered = [(1, reference, episode) for reference in SAMPLES for episode in ["", *SAMPLES]]
numbered += [(1, "1" * size, "i" * 47) for size in range(15, 25)]
numbered += [(1000, SAMPLES[1], "")]
pictures += [draw_numbered(*arguments) for arguments in numbered]
page = Path("page.html").resolve()
page.write_bytes(b"<!doctype html><meta charset='utf-8'>" + b"".join(pictures) + MEASURE.encode())

# Chromium's own sandbox won't start as root, and it only opens the page that was just written.
flags = ["--headless", "--no-sandbox", "--disable-gpu", "--user-data-dir=profile", "--dump-dom"]
run = subprocess.run([browser, *flags, page.as_uri()], capture_output=True, check=True, timeout=60)
report = json.loads(html.unescape(re.search('id="report">(.*?)</pre>', run.stdout.decode())[1]))
if not report["has_arial"]:
    skip("no font with Arial's widths is installed")
assert report["lines"] >= len(fields) * len(pictures)
assert report["cut"] == [], report["cut"]
assert report["badges"] == 2 * sum(count for count, *_ in numbered)
assert report["covered"] == [], report["covered"]
