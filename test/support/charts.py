# Reads a chart back from its SVG, going by the coordinates of its shapes as a reader would, and
# checks the rules that hold for both the whole handout's chart and a page's.
from collections import namedtuple

from .shapes import SVG, Box, box_of, curves_of, grown, height_at, is_inside, moved, numbers
from .shapes import of_class
from .sizes import EMPTY_ROW, PANEL_FOOT, ROW_GAP

Card = namedtuple("Card", "column book episode left right top bottom is_gold is_dashed number")
Join = namedtuple("Join", "start end color thickness curves")
GOLD_CARD, GOLD_RIBBON, LEVEL_RIBBON = "#ffe58a", "#f2b705", "#b4cbe0"
INK = "#22282f"

BADGE_CORNER = Box(left=-60, right=-4, top=4, bottom=24)  # measured from a card's top right
BADGE_INSET = 10  # A badge is nearer than this to its card's side.
FADED_AROUND = 8  # how far from a card a passing ribbon has to have faded


# Returns the number on a card, or None, after checking that its badge is at the top right, above
# the title. test/lettering.py checks that it misses the reference.
def read_badge(frame, title, badges):
    if not badges:
        return None
    ((outline, digits),) = badges
    card, box = box_of(frame), box_of(outline)
    corner = moved(BADGE_CORNER, card.right, card.top)
    assert is_inside(box, corner) and is_inside(box, card) and card.right - box.right < BADGE_INSET
    assert is_inside(box_of(digits), box) and all(box.bottom < box_of(line).top for line in title)
    assert (outline.get("fill"), outline.get("stroke"), digits.get("fill")) == ("#fff", INK, None)
    return int(digits.text)


# Returns the cards, after checking that they show each episode once, in its book's order.
def read_cards(chart, books):
    groups = of_class(chart, "book")
    names = [group.find(SVG + "text").text for group in groups]
    assert sorted(names) == sorted(books)

    cards = []
    for column, (name, group) in enumerate(zip(names, groups)):
        drawn = of_class(group, "episode")
        assert len(drawn) == len(books[name])
        for episode, shapes in zip(books[name], drawn):
            badges = of_class(shapes, "badge")
            frame, reference, *title = (shape for shape in shapes if shape not in badges)
            assert reference.text == episode.reference
            assert " ".join(line.text for line in title) == episode.title
            x, y, width, height = (int(frame.get(key)) for key in ("x", "y", "width", "height"))
            assert all(y < int(line.get("y")) < y + height for line in [reference, *title])
            if cards:
                assert y > cards[-1].bottom if cards[-1].column == column else x > cards[-1].right
            looks = frame.get("fill") == GOLD_CARD, frame.get("stroke-dasharray") != "none"
            assert (int(frame.get("stroke-width")) > 1) == (frame.get("fill") == GOLD_CARD)
            number = read_badge(frame, title, badges)
            cards.append(Card(column, name, episode, x, x + width, y, y + height, *looks, number))
    return cards


# Returns the two cards that each ribbon touches, and how it's drawn.
def read_joins(chart, cards):
    layers = [child.get("class") for child in chart]
    assert layers == sorted(layers, key=["ribbon", "panel", "ends", "stub", "book"].index)

    by_right = {(card.right, (card.top + card.bottom) // 2): card for card in cards}
    by_left = {(card.left, (card.top + card.bottom) // 2): card for card in cards}
    ribbons, all_ends = of_class(chart, "ribbon"), of_class(chart, "ends")
    assert len(ribbons) == len(all_ends)

    joins = []
    for ribbon, ends in zip(ribbons, all_ends):
        x1, y1, *_, x2, y2 = numbers(ribbon[-1])
        outer1, end_y1, inner1, outer2, end_y2, inner2 = numbers(ends)
        assert (y1, y2) == (end_y1, end_y2) and inner1 < x1 <= outer1 and outer2 <= x2 < inner2
        assert all(ends.get(key) == ribbon[-1].get(key) for key in ("stroke", "stroke-width"))
        looks = ends.get("stroke"), int(ends.get("stroke-width")), curves_of(ribbon[-1])
        joins.append(Join(by_right[inner1, y1], by_left[inner2, y2], *looks))
    return joins


# Returns the panels' boxes, after checking that whatever is behind one has faded well before it
# reaches a card. It mustn't vanish, or the eye couldn't follow it.
def read_panels(chart, cards):
    panels = of_class(chart, "panel")
    assert len(panels) == len(of_class(chart, "book"))
    for panel in panels:
        assert min(bytes.fromhex(panel.get("fill").removeprefix("#"))) >= 200
        assert 0.65 <= float(panel.get("fill-opacity")) <= 0.85

    boxes = [box_of(panel) for panel in panels]
    for card in cards:
        assert is_inside(grown(card, FADED_AROUND), boxes[card.column]), card
    return boxes


# Only a ribbon's ends are drawn over the panels, and each stops at the edge of its own book's.
def check_ends(chart, panels, joins):
    for ends, join in zip(of_class(chart, "ends"), joins):
        outer1, _, _, outer2, _, _ = numbers(ends)
        assert outer1 <= panels[join.start.column].right + 1
        assert outer2 >= panels[join.end.column].left - 1


# A curve that passes a book mustn't point at a card's side. Nor may it touch the ends of that
# card's own ribbons, which aren't faded, and would seem to carry it on to the card.
def check_passing_curves(panels, cards, joins):
    thickest = max((join.thickness for join in joins), default=0)
    columns = [[card for card in cards if card.column == at] for at in range(len(panels))]
    for join in joins:
        if join.start.top == join.end.top:
            assert len({y for curve in join.curves for _, y in curve}) == 1, join
            continue
        for passed in range(join.start.column + 1, join.end.column):
            edges = panels[passed].left, panels[passed].right
            assert len({round(height_at(join.curves, x)) for x in (*edges, sum(edges) / 2)}) == 1
            for edge in edges:
                reach = join.thickness / 2
                heights = [height_at(join.curves, x) for x in (edge - reach, edge, edge + reach)]
                top, bottom = min(heights), max(heights)
                for card in columns[passed]:
                    assert bottom < card.top or card.bottom < top, (join, card)
                    middle = (card.top + card.bottom) // 2
                    assert max(top - middle, middle - bottom) > reach + thickest / 2, (join, card)


# Every ribbon is horizontal at a panel's edge, so two that touched there would merge and not cross.
# That would join their episodes, which is only right if they have the same tag.
def check_ribbons_stay_apart(panels, joins):
    for edge in (x for panel in panels for x in (panel.left, panel.right)):
        crossings = sorted(
            (height_at(join.curves, edge), join.thickness / 2, join.start.episode.tag)
            for join in joins
            if join.start.right < edge < join.end.left
        )
        for (y, reach, tag), (next_y, next_reach, next_tag) in zip(crossings, crossings[1:]):
            assert tag == next_tag or y + reach < next_y - next_reach, (edge, y, tag, next_tag)


# The rows follow one another closely. Below them is an empty row for each gap that they lack, where
# a book needs a gap for each tag that curves past it.
def check_added_room(panels, cards, joins):
    rows = sorted({(card.top, card.bottom) for card in cards})
    gaps = [below[0] - above[1] for above, below in zip(rows, rows[1:])]
    assert rows[0][0] == 0 and all(gap == ROW_GAP for gap in gaps)

    curves = [(start, end) for start, end, *_ in joins if start.top != end.top]
    needed = max(
        len({start.episode.tag for start, end in curves if start.column < passed < end.column})
        for passed in range(len(panels))
    )
    empty_rows = max(0, needed - (len(rows) + 1))
    bottom = rows[-1][1] + EMPTY_ROW * empty_rows + PANEL_FOOT
    assert panels[0].bottom == bottom, (panels[0], rows[-1], needed)


# Returns the ribbons, after checking how they meet the books and how they pass them.
def read_routes(chart, cards):
    joins, panels = read_joins(chart, cards), read_panels(chart, cards)
    check_ends(chart, panels, joins)
    check_passing_curves(panels, cards, joins)
    check_ribbons_stay_apart(panels, joins)
    check_added_room(panels, cards, joins)
    return joins


# Returns where everything in the chart is, whatever its color and thickness.
def positions(chart):
    keys = "x", "y", "width", "height", "d"
    return {(shape.text, *(shape.get(key) for key in keys)) for shape in chart.iter()}
