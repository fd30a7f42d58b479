# Notes

## Rules that must always hold
1. Every book appears, and every episode has one card, with the reference that I typed. A book's
   cards run down its column in the order that I typed them, in one picture or from page to page.
2. A ribbon only joins episodes that I marked as parallel, and none of my parallels is left out. On
   a page, each of its episodes' parallels is there too, or is named with its right page number.
3. Two matches that disagree about order are never both drawn level.
4. A ribbon that passes a book goes behind it, and never seems to join one of its episodes.
5. Ribbons with different tags may cross, but never run along each other, for any number of books.
   No overlap is longer than 100 px, and white shows between curves that run side by side. Only
   where more than 16 curves pass one height between two columns may curves overlap, between those
   two. However many there are, two tags never share a gap, and a stub never merges with another
   tag's stub or ribbon.
6. Two cards have the same number only if I marked them as parallel, and both ends of every curve
   have the same number.
7. The week's lesson is highlighted in every book that tells it, and nothing else is.
8. A run reaches only the files that I name, and the numbered ones named after `--out`.
9. Saving never destroys my outline, and making pages never replaces or removes anything but a page
   or an empty file.
10. Only a file with a leftover's name is ever removed, so never a new page, and only once I've
    given `--clear-old` and every new page has been saved.
11. A stopped `--clear-old` never leaves a leftover out of the next one's reach.

## Other rules

### The outline
- An outline is refused if it has no books, an empty book, two books with one name or two titles,
  or if there's a control character or a soft line break (U+2028 or U+2029) inside a line. A tab is
  allowed, and so is one book by itself.
- A line that starts with `[`, ends with `]` and has a `|` before its first `]` is refused, as a
  book's name with a `|`. After the first book's name, any other line with a `|` that isn't a
  comment is an episode, even if it starts with `title:` or `lesson:`.
- A line that starts with `#` is also a comment if it has no `|`. `#12 | The flood` is an episode.
- A reference loses the spaces around it, and can't contain `|`. An episode's title may be blank,
  but its first `|` is required.
- Invisible characters, such as a zero-width space, never change what a line means. A tag that has
  nothing else is blank, and the lesson's banner passes over such a title. They're kept in the text
  that's drawn.
- With no `title:` line, the handout is called "Parallel stories".
- A tag that only one book uses gets a warning, and has no parallels. Its episodes are drawn as
  unique, and get no note, even if they're on two pages.
- If a lesson's name fits several episodes, as when a book has one reference twice, it names all. A
  blank `lesson:` line is ignored.

### Columns and cards
- Two books are alike by the share of their episodes that are parallel, and equally by the share
  that's in common order. Every column order is tried for up to eight books. With more, the typed
  order is improved until reversing a stretch of columns no longer helps.
- If no order is better than the typed one, it's kept. Of an order and its mirror image, the one
  that starts with the book typed earlier is used.
- Unrelated episodes may share a row. Only a ribbon says that two are parallel.
- A number is dark on light, in a small outlined badge at its card's top right. The legend explains
  the badge just when the whole handout has one.
- A reference on a card is never wrapped, cut short or covered by the badge, so its column grows to
  fit. The lesson's banner may wrap it at a space.
- The lesson never changes the columns, the rows (even the empty ones), the numbers or where a curve
  goes, so they stay the same from week to week.

### Curves
- A book may use a tag twice, for a doublet. Each telling is joined to the neighboring books'
  tellings, but never to the other one in its own book. A doublet's curves share a lane and a gap,
  and a stub too if they leave the same side of a card and point the same way.
- A curve that's by itself between two columns sweeps straight across. Where several tags' curves
  pass one height, each tag goes up or down its own lane.
- A curve is 9 px thick, or 14 if it's gold, unless its lanes need it thinner. It has one thickness
  from end to end, which may differ on a page.
- A curve passes a book along one gap, above or below a row. If more tags curve past one book than
  there are gaps, an empty row is added at the bottom for each gap that's missing. A page gets the
  empty rows that its own curves need, and not the whole handout's.

### Pages
- A page has the title, "Page 2 of 5", any lesson's banner with each reading's page, every book's
  name and the legend, which explains stubs just when the page has one.
- Columns, rows, numbers and colors are the whole handout's, and so is whether a card is dashed.
- All pages share one scale, at which the columns fill the width, or the header and the legend do if
  they're wider. A page that's too tall or too wide even so is shrunk to fit, and never cropped.
- A page takes whole rows, at least one, until the next wouldn't fit with its notes, any empty rows
  and room for a banner of two lines. `--rows` only counts rows with cards.
- A ribbon with both ends on a page is drawn whole there. The pages between a curve's two stubs show
  nothing of it.
- A stub stays beside its own card. Other curves run straight until they're clear of it.
- Notes are in number order, and each names its cards by column and then downward.
- A long note wraps between readings, and only inside one that's too long for a line. It allows for
  page numbers with as many digits as the number of rows.

### Saving and clearing
- `--out` replaces a file whole or not at all.
- Pages are named after `--out`, less any `.svg` in either case.
- A link is never a page, wherever it leads. One that leads nowhere still takes up its name.
- If a page can't be written, the earlier pages stay, and their names are printed.
- `--clear-old` needs `--paper`. It looks at every leftover, and then removes them from the last to
  the first. Their names are printed in number order, and one that has to stay doesn't change the
  exit code.
- If a leftover can't be looked at or removed, the run stops there, and the exit code is 3. What was
  saved and removed is still printed.
