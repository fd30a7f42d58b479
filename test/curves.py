#!/usr/bin/env python3
# Follows each ribbon through the SVG, and measures how far it runs along one with another tag.
import math
from collections import defaultdict, namedtuple
from pathlib import Path

import pages
import pictures
from pictures import Episode, box_of, of_class

LONGEST_OVERLAP = 100
MOST_CURVES = 16  # at one height between two columns
STEP = 3  # about how far apart a ribbon's samples are
CELL = 21  # further than any two ribbons can touch from

# `along` is how far it is from the ribbon's start, and `angle` is the way that it's heading.
Sample = namedtuple("Sample", "x y along angle")


def point_on(curve, t):
    weights = (1 - t) ** 3, 3 * t * (1 - t) ** 2, 3 * t * t * (1 - t), t**3
    return [sum(weight * point[axis] for weight, point in zip(weights, curve)) for axis in (0, 1)]


def samples_of(join):
    (x, y), along = join.curves[0][0], 0
    for curve in join.curves:
        count = math.ceil(sum(map(math.dist, curve, curve[1:])) / STEP)
        for step in range(count):
            next_x, next_y = point_on(curve, (step + 1) / count)
            along += math.hypot(next_x - x, next_y - y)
            yield Sample(next_x, next_y, along, math.degrees(math.atan2(next_y - y, next_x - x)))
            x, y = next_x, next_y


# The most curves that pass one height between these two edges.
def crowd_between(left, right, joins):
    changes = []
    for join in joins:
        if join.start.right < left and right < join.end.left:
            top, bottom = sorted(round(pictures.height_at(join.curves, x)) for x in (left, right))
            changes += [(top, 1), (bottom, -1)]
    count = most = 0
    for _, change in sorted(changes):
        count += change
        most = max(most, count)
    return most


# Yields each sample that has no white between it and a ribbon with another tag. It comes with the
# positions in `joins` of both ribbons, and the other's nearest sample.
def contacts(joins, is_excused):
    sampled = [[it for it in samples_of(join) if not is_excused(it.x)] for join in joins]
    cells = defaultdict(lambda: defaultdict(list))
    for at, samples in enumerate(sampled):
        for sample in samples:
            cells[sample.x // CELL, sample.y // CELL][at].append(sample)

    for (column, row), here in cells.items():
        around = defaultdict(list)
        for cell in ((column + dx, row + dy) for dx in (-1, 0, 1) for dy in (-1, 0, 1)):
            for other, samples in cells.get(cell, {}).items():
                around[other] += [(sample[:2], sample) for sample in samples]
        for at, samples in here.items():
            for other, near in around.items():
                if at < other and joins[at].start.episode.tag != joins[other].start.episode.tag:
                    reach = (joins[at].thickness + joins[other].thickness) / 2 + 0.9
                    for sample in samples:
                        point = sample[:2]
                        distance, nearest = min((math.dist(point, xy), it) for xy, it in near)
                        if distance < reach:
                            yield at, other, sample, nearest


# Returns the most curves that pass one height between two columns.
def check_chart(chart, cards):
    joins = pictures.read_joins(chart, cards)
    panels = [box_of(panel) for panel in of_class(chart, "panel")]
    gutters = [(one.right, other.left) for one, other in zip(panels, panels[1:])]
    crowds = {gutter: crowd_between(*gutter, joins) for gutter in gutters}
    excused = [gutter for gutter in gutters if crowds[gutter] > MOST_CURVES]

    touching = defaultdict(list)
    for at, other, sample, _ in contacts(joins, lambda x: any(a < x < b for a, b in excused)):
        touching[at, other].append(sample)

    for pair, samples in touching.items():
        start = last = -math.inf
        for along in sorted(sample.along for sample in samples):
            start, last = along if along - last > 2.5 * STEP else start, along
            assert last - start <= LONGEST_OVERLAP, [joins[at].start for at in pair]
    return max(crowds.values(), default=0)


def check_picture(books, lesson, *options):
    *_, chart, _ = pictures.draw(books, lesson, options)
    return check_chart(chart, pictures.read_cards(chart, books))


# Returns how many pages there are.
def check_pages(books, lesson, paper, *options):
    *_, chart, _ = pictures.draw(books, lesson, options)
    drawn = pages.draw_pages(books, lesson, [*options, "--paper", paper])
    pages.read_cards(drawn, books, pictures.read_cards(chart, books))
    for page in drawn:
        check_chart(page.chart, list(page.cards))
    return len(drawn)


def outline_of(*tellings):
    return {
        f"Book {number}": [Episode(f"{at + 1}", "A title", f"{tag}") for at, tag in enumerate(tags)]
        for number, tags in enumerate(tellings)
    }


def read_gospels():
    books = {}
    for line in (Path(__file__).parent / "gospels.txt").read_text().splitlines():
        if line.startswith("["):
            episodes = books[line[1:-1]] = []
        elif "|" in line:
            episodes.append(Episode(*(line.split(" | ") + [""])[:3]))
    return books


assert check_picture(outline_of([*"ab", *range(40)], [*range(40), *"ab"]), ["a"]) == 2
assert check_pages(outline_of([*"ab", *range(5)], [*range(5), *"ab"]), ["a", "b"], "a4") == 1
assert check_picture(read_gospels(), ["cleansing the temple"]) <= 14
