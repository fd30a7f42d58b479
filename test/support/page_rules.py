# Checks the rules in NOTES.md against the SVG of a handout's pages, and that of the whole handout.
from collections import Counter

from .charts import positions, read_cards, read_joins, read_routes
from .program import draw_pages, draw_picture
from .shapes import Box, box_of, height_at, is_inside, lines_of, numbers, of_class, placed_boxes
from .sizes import BANNER, CLEAR_MM, EMPTY_ROW, MARGIN_MM, NARROWEST, NOTE, PANEL_PADDING, ROW_GAP
from .sizes import UNDER_NOTES

PAPERS = {"letter": (215.9, 279.4), "a4": (210, 297)}
STUB_WIDTH = 30  # A stub is narrower than this, with its outline.
CHAR_WIDTH = 8  # more than a note's characters take, on average
ROUNDING = 3  # how far off a page's height can be, since its view is in whole pixels


# Fills in each page's `cards`, after checking that the pages take each book's cards in turn, and
# only move whole rows up.
def match_cards(pages, books, whole_cards):
    left = {name: [card for card in whole_cards if card.book == name] for name in books}
    bottom = -ROW_GAP
    for page in pages:
        taken = {}
        for group in of_class(page.chart, "book"):
            name, count = group[0].text, len(of_class(group, "episode"))
            taken[name], left[name] = left[name][:count], left[name][count:]
        assert taken.keys() == books.keys()
        episodes = {name: [card.episode for card in cards] for name, cards in taken.items()}
        page.cards.update(zip(read_cards(page.chart, episodes), sum(taken.values(), [])))
        rise = bottom + ROW_GAP
        for card, whole in page.cards.items():
            assert card._replace(top=card.top + rise, bottom=card.bottom + rise) == whole
        bottom = max(whole.bottom for whole in page.cards.values())
    assert not any(left.values())


# A ribbon is cut off square at its ends, as the legend's first one is at the margin.
def ink_of(shape):
    box = box_of(shape)
    if shape.get("fill") != "none":
        return box
    return box._replace(left=numbers(shape)[0], right=numbers(shape)[-2])


# Returns the page's scale in millimeters to a pixel, and the width and height that are left over,
# after checking that nothing is too near an edge, and that no part covers another.
def read_scale(page, size):
    assert (page.svg.get("width"), page.svg.get("height")) == tuple(f"{side}mm" for side in size)
    _, _, width, height = map(int, page.svg.get("viewBox").split())
    scale = size[0] / width
    assert height == width * round(10 * size[1]) // round(10 * size[0])

    group = page.svg[-1]
    x, y = map(int, group.get("transform").removeprefix("translate(")[:-1].split())
    clear, margin = CLEAR_MM / scale, MARGIN_MM / scale
    free = Box(clear, width - clear, clear, height - clear)
    for part in filter(len, group):
        boxes = list(placed_boxes(part, x, y, ink_of))
        assert all(is_inside(box, free) for box in boxes), part.get("class")
        free = free._replace(top=max(box.bottom for box in boxes))
    return scale, x - margin, height - margin - free.top


def check_ribbons(page, whole_joins):
    joins = read_routes(page.chart, list(page.cards))
    here = set(page.cards.values())
    expected = [join[:3] for join in whole_joins if join.start in here and join.end in here]
    drawn = [(page.cards[start], page.cards[end], color) for start, end, color, *_ in joins]
    assert Counter(drawn) == Counter(expected)
    return joins


# Each stub is short, stays beside its own card, and touches no ribbon with another tag.
def check_stubs(page, whole_joins, joins):
    here = set(page.cards.values())
    expected = set()
    for start, end, color, *_ in whole_joins:
        for near, far, side in (start, end, start.right), (end, start, end.left):
            if near in here and far not in here:
                expected.add((near, side, far.top < near.top, color))

    drawn = []
    beside = {(x, (c.top + c.bottom) // 2): c for c in page.cards for x in (c.left, c.right)}
    for stub in of_class(page.chart, "stub"):
        corners, box = list(zip(numbers(stub)[0::2], numbers(stub)[1::2])), box_of(stub)
        side, middle = corners[0][0], (corners[0][1] + corners[-1][1]) // 2
        card, (_, tip) = beside[side, middle], max(corners, key=lambda at: abs(at[1] - middle))
        drawn.append((page.cards[card], side, tip < middle, stub.get("fill")))
        assert card.top < box.top and box.bottom < card.bottom and box.right - box.left < STUB_WIDTH
        assert box.left >= card.right - 1 or box.right <= card.left + 1
        for join in joins:
            if join.start.episode.tag != card.episode.tag:
                check_misses(join, box)

    assert Counter(drawn) == Counter(expected)
    assert any(of_class(entry, "stub") for entry in page.legend) == bool(drawn)


# Each of a ribbon's curves only rises or only falls, so it's enough to look at two of its points.
def check_misses(join, box):
    reach = join.thickness / 2
    for curve in join.curves:
        left, right = max(curve[0][0], box.left - reach), min(curve[3][0], box.right + reach)
        if left <= right:
            heights = [height_at([curve], x) for x in (left, right)]
            is_upright = curve[0][0] == curve[3][0]
            top, bottom = sorted([curve[0][1], curve[3][1]] if is_upright else heights)
            assert bottom + reach < box.top or box.bottom < top - reach, (join, box)


# Going by tags, every parallel that's on another page is named, under its card's number.
def expected_notes(here, by_tag, cite):
    notes = {}
    for card in here:
        group = by_tag[card.episode.tag]
        elsewhere = [other for other in group if other not in here]
        if card.episode.tag and len({other.book for other in group}) > 1 and elsewhere:
            notes[card.number] = " · ".join(map(cite, elsewhere))
    return sorted(notes.items())


def words(text):
    return " ".join(text.split())


def check_text(page, subtitle, expected, readings):
    drawn = [(int(number), words(" ".join(rest))) for number, *rest in map(lines_of, page.notes)]
    assert drawn == [(number, words(text)) for number, text in expected]
    title, count, *banner = lines_of(page.header)
    assert (title, count) == ("Parallel stories", subtitle)
    assert bool(banner) == bool(readings) and words(" ".join(banner)).endswith(words(readings))
    assert ("Lesson" in lines_of(page.legend)) == bool(readings)
    assert page.is_lesson == any(card.is_gold for card in page.cards)


# The height of a page's rows, empty rows and notes, if each note takes one line.
def room_for(here, whole_joins, notes):
    passing = {}
    for start, end, *_ in whole_joins:
        if start in here and end in here and start.top != end.top:
            for column in range(start.column + 1, end.column):
                passing.setdefault(column, set()).add(start.episode.tag)
    rows = {(card.top, card.bottom) for card in here}
    empty_rows = max(0, max(map(len, passing.values()), default=0) - len(rows) - 1)
    under = NOTE * len(notes) + UNDER_NOTES if notes else 0
    return sum(bottom - top + ROW_GAP for top, bottom in rows) + EMPTY_ROW * empty_rows + under


# Returns how many pages there are.
def check_pages(books, lesson, paper, is_landscape, most_rows, *options):
    *_, chart, _ = draw_picture(books, lesson, options)
    whole_cards = read_cards(chart, books)
    whole_joins = read_joins(chart, whole_cards)
    options += ("--paper", paper) + ("--landscape",) * is_landscape
    options += ("--rows", str(most_rows)) if most_rows else ()
    size = PAPERS[paper][:: -1 if is_landscape else 1]
    pages = draw_pages(books, lesson, options)
    match_cards(pages, books, whole_cards)

    page_of = {card: at + 1 for at, page in enumerate(pages) for card in page.cards.values()}
    by_tag = {}
    for card in whole_cards:
        by_tag.setdefault(card.episode.tag, []).append(card)

    def cite(card):
        return f"{card.book} {card.episode.reference} (p. {page_of[card]})"

    readings = " · ".join(cite(card) for card in whole_cards if card.is_gold)
    width = max(NARROWEST, whole_cards[-1].right + PANEL_PADDING)
    plain_pages = draw_pages(books, [], options) if lesson else pages
    assert len(plain_pages) == len(pages)
    for at, (page, plain) in enumerate(zip(pages, plain_pages)):
        here = set(page.cards.values())
        notes = expected_notes(here, by_tag, cite)
        check_stubs(page, whole_joins, check_ribbons(page, whole_joins))
        check_text(page, f"Page {at + 1} of {len(pages)}", notes, readings)
        assert positions(page.chart) == positions(plain.chart)

        # A page fills the width, unless it's been shrunk, and then it fills the height.
        scale, spare_width, spare_height = read_scale(page, size)
        is_shrunk, filled = spare_width > 1, size[0] - 2 * MARGIN_MM
        assert abs(spare_height) < ROUNDING if is_shrunk else filled - 1 < scale * width <= filled

        # Without a lesson, a page has room for a banner, and not for that and the next row too.
        row_count = len({card.top for card in here})
        _, spare_width, spare_height = read_scale(plain, size)
        assert row_count <= (most_rows or row_count)
        assert row_count == 1 or (spare_width <= 1 and spare_height > BANNER - ROUNDING)
        if at + 1 < len(pages) and row_count != most_rows:
            more = here | {whole for card, whole in pages[at + 1].cards.items() if card.top == 0}
            more_notes = expected_notes(more, by_tag, cite)
            if all(CHAR_WIDTH * len(text) < width for _, text in notes + more_notes):
                extra = room_for(more, whole_joins, more_notes) - room_for(here, whole_joins, notes)
                assert spare_width > 1 or extra > spare_height - BANNER - ROUNDING
    return len(pages)
