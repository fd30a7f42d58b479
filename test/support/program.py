# Runs the built program, which $PROGRAM names.
import os
import subprocess
import xml.etree.ElementTree as tree
from collections import namedtuple

# `cards` maps each of a page's cards to the same one in the whole handout.
Page = namedtuple("Page", "svg header chart notes legend is_lesson cards")


# Gives it an outline on standard input, and returns what it prints.
def run(outline, options=()):
    command = [os.environ["PROGRAM"], "-", *options]
    finished = subprocess.run(command, input=outline.encode(), capture_output=True)
    assert finished.returncode == 0, finished.stderr
    return finished.stdout


def typed(books, lesson):
    lines = [f"lesson: {name}" for name in lesson]
    for name, episodes in books.items():
        lines += [f"[{name}]"] + [" | ".join(episode) for episode in episodes]
    return "\n".join(lines)


def draw_picture(books, lesson, options):
    return tree.fromstring(run(typed(books, lesson), options))


def draw_pages(books, lesson, options):
    printed = run(typed(books, lesson), [*options, "-o", "page"]).decode().splitlines()
    pages = []
    for at, line in enumerate(printed):
        name = line.removesuffix(" (lesson)")
        assert name == f"page-{at + 1}.svg"
        svg = tree.parse(name).getroot()
        os.remove(name)
        pages.append(Page(svg, *svg[-1], name != line, {}))
    assert os.listdir() == []
    return pages
