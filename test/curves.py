#!/usr/bin/env python3
# Follows each ribbon through the SVG, and measures how far it runs along one with another tag.
import math
import random
from collections import defaultdict, namedtuple

from support.charts import GOLD_RIBBON, read_cards, read_joins
from support.outlines import crowded_outline, moved_outline, outline_of, random_lesson
from support.outlines import read_gospels, shuffled_outline, small_outline
from support.page_rules import check_pages, match_cards
from support.picture_rules import check_picture
from support.program import draw_pages, draw_picture
from support.shapes import box_of, height_at, of_class, point_on
from support.sizes import GOLD_CURVE_THICKNESS, LEVEL_THICKNESS, PLAIN_CURVE_THICKNESS, THINNEST

LONGEST_OVERLAP = 100
MOST_CURVES = 16  # at one height between two columns
LEAST_ANGLE = 20  # in degrees. At less, two ribbons would seem to join and not to cross.
LEAST_WHITE = 0.9  # With less than this between them, two ribbons touch.
STEP = 3  # about how far apart a ribbon's samples are
CELL = 21  # further than any two ribbons can touch from

# `along` is how far it is from the ribbon's start, and `angle` is the way that it's heading.
Sample = namedtuple("Sample", "x y along angle")


def samples_of(join):
    (x, y), along = join.curves[0][0], 0
    for curve in join.curves:
        count = math.ceil(sum(map(math.dist, curve, curve[1:])) / STEP)
        for step in range(count):
            next_x, next_y = point_on(curve, (step + 1) / count)
            along += math.hypot(next_x - x, next_y - y)
            yield Sample(next_x, next_y, along, math.degrees(math.atan2(next_y - y, next_x - x)))
            x, y = next_x, next_y


# The most curves that pass one height between these two edges.
def crowd_between(left, right, joins):
    changes = []
    for join in joins:
        if join.start.right < left and right < join.end.left:
            top, bottom = sorted(round(height_at(join.curves, x)) for x in (left, right))
            changes += [(top, 1), (bottom, -1)]
    count = most = 0
    for _, change in sorted(changes):
        count += change
        most = max(most, count)
    return most


# Yields each sample that has no white between it and a ribbon with another tag. It comes with the
# positions in `joins` of both ribbons, and the other's nearest sample.
def contacts(joins, is_excused):
    sampled = [[it for it in samples_of(join) if not is_excused(it.x)] for join in joins]
    cells = defaultdict(lambda: defaultdict(list))
    for at, samples in enumerate(sampled):
        for sample in samples:
            cells[sample.x // CELL, sample.y // CELL][at].append(sample)

    for (column, row), here in cells.items():
        around = defaultdict(list)
        for cell in ((column + dx, row + dy) for dx in (-1, 0, 1) for dy in (-1, 0, 1)):
            for other, samples in cells.get(cell, {}).items():
                around[other] += [(sample[:2], sample) for sample in samples]
        for at, samples in here.items():
            for other, near in around.items():
                if at < other and joins[at].start.episode.tag != joins[other].start.episode.tag:
                    reach = (joins[at].thickness + joins[other].thickness) / 2 + LEAST_WHITE
                    for sample in samples:
                        point = sample[:2]
                        distance, nearest = min((math.dist(point, xy), it) for xy, it in near)
                        if distance < reach:
                            yield at, other, sample, nearest


# A curve only gets thinner in company, and a gold one is never thinner than those beside it.
def check_thickness(joins):
    curves = [join for join in joins if join.start.top != join.end.top]
    level = [join for join in joins if join.start.top == join.end.top]
    assert all(join.thickness == LEVEL_THICKNESS for join in level)
    for join in curves:
        usual = GOLD_CURVE_THICKNESS if join.color == GOLD_RIBBON else PLAIN_CURVE_THICKNESS
        assert THINNEST <= join.thickness <= usual, join.start
        assert join.thickness == usual or len(curves) > 1, join.start
        if join.color == GOLD_RIBBON:
            for other in curves:
                if other.start.column < join.end.column and join.start.column < other.end.column:
                    assert join.thickness >= other.thickness, (join.start, other.start)


# Checks that no two tags run along each other. Returns the most curves that pass one height between
# two columns.
def follow_chart(chart, cards):
    joins = read_joins(chart, cards)
    panels = [box_of(panel) for panel in of_class(chart, "panel")]
    gutters = [(one.right, other.left) for one, other in zip(panels, panels[1:])]
    crowds = {gutter: crowd_between(*gutter, joins) for gutter in gutters}
    excused = [gutter for gutter in gutters if crowds[gutter] > MOST_CURVES]

    touching = defaultdict(list)
    for at, other, sample, near in contacts(joins, lambda x: any(a < x < b for a, b in excused)):
        touching[at, other].append(sample)
        if math.dist(sample[:2], near[:2]) < STEP / 2:
            angle = abs((sample.angle - near.angle + 90) % 180 - 90)
            assert angle >= LEAST_ANGLE, (joins[at].start, joins[other].start, sample)

    for pair, samples in touching.items():
        start = last = -math.inf
        for along in sorted(sample.along for sample in samples):
            start, last = along if along - last > 2.5 * STEP else start, along
            assert last - start <= LONGEST_OVERLAP, [joins[at].start for at in pair]

    check_thickness(joins)
    return max(crowds.values(), default=0)


def follow_picture(books, lesson, *options):
    *_, chart, _ = draw_picture(books, lesson, options)
    return follow_chart(chart, read_cards(chart, books))


# Returns that count for each page.
def follow_pages(books, lesson, paper, *options, most_rows=1000):
    *_, chart, _ = draw_picture(books, lesson, options)
    drawn = draw_pages(books, lesson, [*options, "--paper", paper, "--rows", str(most_rows)])
    match_cards(drawn, books, read_cards(chart, books))
    return [follow_chart(page.chart, list(page.cards)) for page in drawn]


# The rules for pictures and pages keep gaps and stubs apart, however large the crowd.
def check_and_follow(rng, books):
    lesson, paper = random_lesson(rng, books), rng.choice(["letter", "a4"])
    check_pages(books, lesson, paper, False, None, "--keep-order")
    check_picture(books, lesson, "--keep-order")
    follow_pages(books, lesson, paper, "--keep-order")
    return follow_picture(books, lesson, "--keep-order")


def main():
    far = outline_of([*"ab", *range(40)], [*range(40), *"ab"])
    assert check_picture(far, ["a"]) == 40 and follow_picture(far, ["a"]) == 2

    near = outline_of([*"ab", *range(5)], [*range(5), *"ab"])
    assert check_pages(near, ["a", "b"], "a4", False, None) == 1
    assert follow_pages(near, ["a", "b"], "a4") == [2]

    gospels = read_gospels()
    check_picture(gospels, ["cleansing the temple"])
    assert follow_picture(gospels, ["cleansing the temple"]) <= 14
    follow_pages(gospels, ["the lord's prayer"], "a4")

    # A crowd of curves crosses on the first page, between the stubs of y and z.
    for half in 2, 4, 6, 8, 9, 15:
        tags = [*range(half), "m", "n", *range(half, 2 * half)]
        mirrored = [*tags[: half + 1 : -1], "m", "n", *tags[half - 1 :: -1]]
        tellings = ["y", *tags, *"abcz"], ["z", *mirrored, *"abcy"], "mn", "mn", "mn"
        books, lesson, rows = outline_of(*tellings, title=""), ["0", "y"], len(tags) + 4
        assert check_pages(books, lesson, "a4", False, rows, "--keep-order") == 2
        assert follow_pages(books, lesson, "a4", "--keep-order", most_rows=rows) == [2 * half, 0]

    crowds = set()
    for seed in range(25):
        print("seed", seed)
        rng = random.Random(seed)
        for make in moved_outline, shuffled_outline, crowded_outline, small_outline:
            crowds.add(check_and_follow(rng, make(rng)))
    assert MOST_CURVES in crowds and max(crowds) > MOST_CURVES, crowds


if __name__ == "__main__":
    main()
