#!/usr/bin/env python3
# Has Chromium measure each line of text, since the program only estimates widths, and the SVG's
# coordinates don't show whether a line runs off its card or out of the picture. It also has
# Chromium print pages, to see that each takes one sheet of its paper.
import html
import json
import os
import re
import shutil
import subprocess
import sys
from pathlib import Path

from support.program import run

MEASURE = """<pre id="report"></pre><script>
const ruler = document.createElement("canvas").getContext("2d");
ruler.font = "100px Arial, Helvetica, 'Liberation Sans', sans-serif";
const report = { has_arial: Math.round(ruler.measureText("Mark").width) == 222, lines: 0, cut: [] };
Object.assign(report, { badges: 0, covered: [], notes: 0 });

function isInside(text, shape) {
  const [inner, outer] = [text, shape].map(each => each.getBoundingClientRect());
  return outer.left <= inner.left && inner.left < inner.right && inner.right <= outer.right
    && outer.top <= inner.top && inner.bottom <= outer.bottom;
}

function overlaps(text, shape) {
  const [one, other] = [text, shape].map(each => each.getBoundingClientRect());
  return one.left < other.right && other.left < one.right
    && one.top < other.bottom && other.top < one.bottom;
}

for (const svg of document.querySelectorAll("svg")) {
  svg.style.width = `${svg.viewBox.baseVal.width}px`;
  svg.style.height = `${svg.viewBox.baseVal.height}px`;
  const books = [...svg.querySelectorAll(".book")], panels = svg.querySelectorAll(".panel");
  for (const text of svg.querySelectorAll("text")) {
    // Text belongs in the frame that's drawn before it, and a book's name in its panel.
    const isFramed = text.matches(":is(.episode, .header, .badge) > rect ~ text");
    const frame = isFramed ? text.parentNode.querySelector("rect") : null;
    const shapes = [svg, frame, panels[books.indexOf(text.parentNode)]].filter(shape => shape);
    if (!shapes.every(shape => isInside(text, shape))) report.cut.push(text.textContent);
    report.lines += 1;
  }

  // All that's on a page is 10 mm from its edges.
  for (const page of svg.querySelectorAll(".page")) {
    const [inner, outer] = [page, svg].map(each => each.getBoundingClientRect());
    const margins = ["left", "right", "top", "bottom"].map(at => Math.abs(inner[at] - outer[at]));
    const millimeters = Math.min(...margins) / outer.width * parseFloat(svg.getAttribute("width"));
    if (!isInside(page, svg) || millimeters < 10) report.cut.push(page.textContent);
    report.notes += page.querySelectorAll(".note").length;
  }

  for (const badge of svg.querySelectorAll(".episode > .badge")) {
    const card = badge.parentNode, lines = [...card.querySelectorAll(":scope > text")];
    if (!isInside(badge, card.querySelector("rect"))) report.cut.push(card.textContent);
    if (lines.some(line => overlaps(line, badge))) report.covered.push(card.textContent);
    report.badges += 1;
  }
}
document.getElementById("report").textContent = JSON.stringify(report);
</script>"""

SAMPLES = [
    "Mark",
    "5:1-12; 6:20-23; 7:1-5; 8:23-27; 9:18-26; 13:1-9; 14:13-21; 16:13-20; 17:1-8; 26:26-29",
    "The workers in the vineyard, and the first who will be last " * 4,
    "WOMAN, WHOM ARE YOU LOOKING FOR? " * 4,
    "Mahershalalhashbaz" * 5,
    "Κατὰ Ματθαῖον εὐαγγέλιον, ἡ ἐπὶ τοῦ ὄρους ὁμιλία",
    "Укрощение бури и насыщение множества народа",
]

# Latin, Greek and Cyrillic. A long word of one character shows even a slight underestimate.
ALPHABETS = ["!{", "}~", "Àž", "ΑΡ", "Σώ", "Ѐџ"]
WORDS = [chr(c) * 200 for first, last in ALPHABETS for c in range(ord(first), ord(last) + 1)]

LETTER, A4 = (612, 792), (595, 842)  # in points


def skip(reason):
    Path(os.environ["SKIP_FILE"]).write_text(reason)
    sys.exit()


def one_card(title="Title", book="Book", reference="1", episode="Episode"):
    return run(f"title: {title}\nlesson: a\n[{book}]\n{reference} | {episode} | a")


# Two books have their episodes in opposite orders, so all but one of their tags get a number.
def numbered_cards(count, reference, episode):
    lines = [f"{reference} | {episode} | {tag}" for tag in range(count + 1)]
    return run("\n".join(["lesson: 0", "[A]", *lines, "[B]", *reversed(lines)]))


# The first page has a long note, which names the same episode many times.
def first_page(paper, title="Title", book="Book", reference="1", episode="Episode"):
    line = f"{reference} | {episode} | a"
    outline = "\n".join([f"title: {title}\nlesson: a\n[A]", line, f"[{book}]", *[line] * 12])
    run(outline, ["--rows", "1", "-o", "out", "--paper", *paper.split()])
    return Path("out-1.svg").read_bytes()


# Returns what Chromium prints. Its own sandbox won't start as root, and it only opens a file that
# was just written.
def browse(path, action):
    browser = shutil.which("chromium") or skip("Chromium isn't installed")
    flags = ["--headless", "--no-sandbox", "--disable-gpu", "--user-data-dir=profile"]
    command = [browser, *flags, action, Path(path).resolve().as_uri()]
    return subprocess.run(command, capture_output=True, check=True, timeout=60).stdout.decode()


def measure(svgs):
    start = b"<!doctype html><meta charset='utf-8'>"
    Path("all.html").write_bytes(start + b"".join(svgs) + MEASURE.encode())
    found = re.search('id="report">(.*?)</pre>', browse("all.html", "--dump-dom"))
    return json.loads(html.unescape(found[1]))


# Returns the size in points of each sheet that it takes.
def print_page(svg):
    Path("print.svg").write_bytes(svg)
    browse("print.svg", "--print-to-pdf=print.pdf")
    sizes = re.findall(rb"/MediaBox \[0 0 (\S+) (\S+)\]", Path("print.pdf").read_bytes())
    return [(round(float(width)), round(float(height))) for width, height in sizes]


def check_text_fits():
    fields = ["title", "book", "reference", "episode"]
    svgs = [one_card(**{field: sample}) for field in fields for sample in SAMPLES]
    svgs += [one_card(**{field: word}) for field in ["reference", "episode"] for word in WORDS]

    # With no spaces to wrap at, a title reaches as far right as the badge. Numbers have 1 to 4
    # digits.
    numbered = [(1, reference, episode) for reference in SAMPLES for episode in ["", *SAMPLES]]
    numbered += [(1, "1" * size, "i" * 47) for size in range(15, 25)]
    numbered += [(1000, SAMPLES[1], "")]
    svgs += [numbered_cards(*arguments) for arguments in numbered]
    pages = [first_page("a4", **{field: sample}) for field in fields for sample in SAMPLES]
    pages += [first_page("letter --landscape", **{field: WORDS[0]}) for field in fields]
    svgs += pages

    report = measure(svgs)
    if not report["has_arial"]:
        skip("no font with Arial's widths is installed")
    assert report["lines"] >= len(fields) * len(svgs)
    assert report["cut"] == [], report["cut"]
    assert report["badges"] == 2 * sum(count for count, *_ in numbered) + 2 * len(pages)
    assert report["notes"] == len(pages)
    assert report["covered"] == [], report["covered"]


def check_printing():
    assert print_page(first_page("letter")) == [LETTER]
    assert print_page(first_page("letter --landscape")) == [LETTER[::-1]]
    assert print_page(first_page("a4", episode=SAMPLES[2] * 9)) == [A4]
    assert print_page(first_page("a4 --landscape")) == [A4[::-1]]

    # This stands for a browser that keeps margins of its own.
    assert print_page(first_page("a4").replace(b"margin: 0", b"margin: 30mm 10mm")) == [A4]


def main():
    check_text_fits()
    check_printing()


if __name__ == "__main__":
    main()
