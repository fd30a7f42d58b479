# The sizes that the scripts expect, in pixels unless they say otherwise. They're written out here,
# and not taken from the program, so that a slip in one of its own is caught.

NARROWEST = 560  # the least width of a header
PANEL_PADDING = 10  # between a card's side and its panel's
PANEL_FOOT = 10  # between the last row and the panel's bottom
ROW_GAP = 8
EMPTY_ROW = 37  # with its gap

LEVEL_THICKNESS = 20
GOLD_CURVE_THICKNESS = 14
PLAIN_CURVE_THICKNESS = 9
THINNEST = 3

BANNER = 73  # the height that two lines take
NOTE = 22  # the height of a note with one line
UNDER_NOTES = 38  # the space below a page's notes, and the legend's line on stubs

MARGIN_MM = 12  # between the paper's edge and a page's layout
CLEAR_MM = 10  # between the paper's edge and any ink
