# Checks the rules in NOTES.md against the SVG of a handout that's in one picture.
from .charts import GOLD_RIBBON, LEVEL_RIBBON, positions, read_cards, read_routes
from .program import draw_picture
from .shapes import SVG, Box, box_of, is_inside, of_class, placed_boxes


# Every shape is inside the picture, and neither the header nor the legend covers the chart.
def check_nothing_is_cropped(svg):
    left, top, width, height = map(int, svg.get("viewBox").split())
    picture = Box(left, left + width, top, top + height)
    _title, background, *parts = svg
    assert box_of(background) == picture
    assert [part.get("class") for part in parts] == ["header", "chart", "legend"]

    free = picture
    for part in parts:
        boxes = list(placed_boxes(part))
        for box in boxes:
            assert is_inside(box, free), (part.get("class"), box, free)
        free = free._replace(top=max(box.bottom for box in boxes))


def parallels(cards):
    by_tag = {}
    for card in cards:
        if card.episode.tag:
            by_tag.setdefault(card.episode.tag, []).append(card)
    for group in by_tag.values():
        columns = sorted({card.column for card in group})
        neighbors = set(zip(columns, columns[1:]))
        yield from ((a, b) for a in group for b in group if (a.column, b.column) in neighbors)


# The tags that have a curve are counted from 1 as they're read, and only their cards have numbers.
def check_numbers(cards, joins, legend):
    curved = {join.start.episode.tag for join in joins if join.start.top != join.end.top}
    in_reading_order = sorted(cards, key=lambda card: (card.left, card.top))
    as_read = [card.episode.tag for card in in_reading_order]
    tags = dict.fromkeys(tag for tag in as_read if tag in curved)
    expected = {tag: at + 1 for at, tag in enumerate(tags)}
    for card in cards:
        assert card.number == expected.get(card.episode.tag), card
    assert any(of_class(entry, "badge") for entry in legend) == bool(curved)


def name_key(name):
    return " ".join(name.lower().split())


# The named episodes, their parallels and the ribbons between them are gold, and nothing else is.
def check_lesson(lesson, header, cards, joins):
    keys = {name_key(name) for name in lesson}
    readings = {card: f"{card.book} {card.episode.reference}" for card in cards}
    named = {card for card in cards if keys & {card.episode.tag, name_key(readings[card])}}
    tags = {card.episode.tag for card in named} - {""}
    for card in cards:
        assert card.is_gold == (card in named or card.episode.tag in tags), card
    for start, end, color, *_ in joins:
        assert (color == GOLD_RIBBON) == start.is_gold == end.is_gold, (start, end, color)
        assert (color == LEVEL_RIBBON) == (start.top == end.top and not start.is_gold)

    banner = " ".join(line.text for line in header.iter(SVG + "text"))
    assert ("This week’s lesson" in banner) == bool(lesson)
    listed = " · ".join(readings[card] for card in cards if card.is_gold)
    assert name_key(banner).endswith(name_key(listed)), banner


# Returns how many ribbons are level.
def check_picture(books, lesson, *options):
    svg = draw_picture(books, lesson, options)
    check_nothing_is_cropped(svg)
    *_, header, chart, legend = svg
    cards = read_cards(chart, books)
    joins = read_routes(chart, cards)
    pairs = [(join.start, join.end) for join in joins]
    assert sorted(pairs) == sorted(parallels(cards))
    check_lesson(lesson, header, cards, joins)
    check_numbers(cards, joins, legend)
    if lesson:
        *_, plain_chart, _ = draw_picture(books, [], options)
        assert positions(chart) == positions(plain_chart)

    joined = {card for pair in pairs for card in pair}
    for card in cards:
        assert card.is_dashed == (card not in joined)

    # The cards are in order, so level ribbons can't disagree. They mustn't hide behind a card.
    occupied = {(card.column, card.top) for card in cards}
    level = [(a, b) for a, b in pairs if a.top == b.top]
    for a, b in level:
        assert not any((passed, a.top) in occupied for passed in range(a.column + 1, b.column))
    return len(level)
