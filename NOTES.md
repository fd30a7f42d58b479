# Notes

## Open questions
None.

## Rules that must always hold
1. Each book's episodes run down its column in the order that I typed them.
2. Every book and every episode appears once, with the reference that I typed.
3. A ribbon only joins episodes that I marked as parallel, and none of my parallels is left out.
4. Two matches that disagree about order are never both drawn level.
5. A ribbon that passes a book goes behind it, and never seems to join one of its episodes.
6. The week's lesson is highlighted in every book that tells it, and nothing else is.
7. Saving a handout never destroys my outline.
8. Two cards have the same number only if I marked them as parallel, and both ends of every curve
   have the same number.
9. Ribbons with different tags may cross, but never run along each other, for any number of books.
   No overlap is longer than 100 px, and white shows between curves that run side by side. Only
   where more than 16 curves pass one height between two columns may curves overlap, between those
   two. However many there are, two tags never share a gap, and a stub never merges with another
   tag's stub or ribbon.
10. On pages, every episode has one card on exactly one page, in its book's order.
11. Every parallel of a page's episodes is on that page, or named there with its right page number.
12. Nothing is removed unless I gave `--clear-old` and every new page has been saved.
13. No new page is removed, nor any file with a name other than a leftover's.
14. A run reaches only the files that I name, and the numbered ones named after `--out`.
15. Making pages never replaces or removes anything but a page or an empty file.
16. A stopped `--clear-old` never leaves a leftover out of the next one's reach.

## Other rules
- Parallels are sets with one tag. If A goes with B and B goes with C, then A goes with C.
- The week's lesson is the episodes that are named, each with all of its parallels.
- Without `--paper`, the whole handout is one picture, however long it is. Nothing is cropped.
- Columns are always the same distance apart, however many curves run between them.
- A curve that's by itself between two columns sweeps straight across. Where several tags' curves
  pass one height, each tag goes up or down a lane of its own, which a doublet's curves share.
- A curve is 9 px thick, or 14 if it's gold, and thinner where its lanes need that, down to 3 px. It
  has one thickness from end to end, which may differ on a page.
- Between any two columns, a gold curve is never thinner than another curve.
- A tag gets a number if at least one of its ribbons is a curve. Every card with that tag shows it,
  even one whose own ribbons are level, and both tellings of a doublet. No other card has a number.
- Numbers run 1, 2, 3 and so on, in the order that their tags first appear, reading down the
  leftmost column as drawn and then down each next one.
- A number is dark on light, in a small outlined badge at its card's top right. It stays on the card
  and covers no text, so a column grows if a reference would reach it.
- The legend explains the badge just when the handout has one.
- Two books are alike by the share of their episodes that are parallel, and equally by the share
  that's in common order. Every column order is tried for up to eight books. With more, the typed
  order is improved until reversing a stretch of columns no longer helps.
- If no order is better than the typed one, it's kept. Of an order and its mirror image, the one
  that starts with the book typed earlier is used.
- A book may use a tag twice, for a doublet. Each telling is joined to the neighboring books'
  tellings, but never to the other one in its own book.
- A tag that only one book uses gets a warning, and its episodes are drawn as unique.
- The lesson never changes the columns, the rows (even the empty ones), the numbers or where a curve
  goes, so they stay the same from week to week.
- If a lesson's name fits several episodes, as when a book has one reference twice, it names all.
- A lesson that names nothing is refused. A blank `lesson:` line is ignored.
- A curve goes straight across behind a book, along one gap above or below a row. A doublet's
  curves share a gap. Those with different tags never do.
- If more tags curve past one book than there are gaps, an empty row is added at the bottom for each
  gap that's missing. A handout that has enough gaps gets no extra room.
- Unrelated episodes may share a row. Only a ribbon says that two are parallel.
- A reference loses the spaces around it, and can't contain `|`. On its card it's never wrapped or
  cut short, so its column grows to fit. The lesson's banner may wrap it at a space.
- An episode's title may be blank, but its first `|` is required.
- Invisible characters, such as a zero-width space, never change what a line means. A tag that has
  nothing else is blank, and the lesson's banner passes over such a title. They're kept in the text
  that's drawn.
- A line that starts with `[`, ends with `]` and has a `|` before its first `]` is refused, as a
  book's name with a `|`.
- After the first book's name, any other line with a `|` that isn't a comment is an episode, even if
  it starts with `title:` or `lesson:`.
- A line that starts with `#` is also a comment if it has no `|`. `#12 | The flood` is an episode.
- An outline is refused if it has no books, an empty book, two books with one name or two titles,
  or if there's a control character or a soft line break (U+2028 or U+2029) inside a line. A tab is
  allowed, and so is one book by itself.
- With no `title:` line, the handout is called "Parallel stories".
- `--out` replaces a file whole or not at all. Without `--paper`, it only replaces one that's empty
  or starts with `<svg `, as a handout does. Any other file is refused, and left as it was.

### Pages
- A page prints on one sheet, with margins of at least 10 mm. It has the title, "Page 2 of 5", any
  lesson's banner with each reading's page, every book's name and the legend.
- Columns, rows, numbers and colors are the whole handout's, and so is whether a card is dashed or
  the legend explains the badge. The legend explains stubs just when the page has one.
- All pages share one scale, at which the columns fill the width, or the header and the legend do if
  they're wider.
- A page takes whole rows, at least one, until the next wouldn't fit with its notes and any empty
  rows. `--rows` only counts rows with cards.
- The lesson never moves a page break, so there's always room for a banner of two lines. A page
  that's still too tall or too wide is shrunk to fit, and never cropped.
- A ribbon with both ends on a page is drawn whole there. A page gets its own empty rows if its gaps
  run out, and not the whole handout's.
- A curve between pages is a stub at each of its cards, pointing up for an earlier page or down for
  a later one. Pages in between show nothing of it. A doublet's curves share a stub if they leave
  the same side of a card and point the same way.
- A stub stays beside its own card. Other curves run straight until they're clear of it.
- Each of a page's numbers that's also on another page gets a note under the columns, in number
  order. It names all of that number's cards on other pages, by column and then downward.
- A long note wraps between readings, and only inside one that's too long for a line. It allows for
  page numbers with as many digits as the number of rows.
- A tag that only one book uses has no parallels, so it gets no note, even if it's on two pages.
- Pages are named after `--out`, less any `.svg` in either case.
- No page is saved if any page's name is taken by something other than a page or an empty plain
  file, even a link to one. The error names each of them, and the exit code is 2.
- If a page can't be written, the exit code is 3. The earlier pages stay, and their names have been
  printed.

### Clearing old pages
- `--clear-old` needs `--paper`. It counts on from the last new page's number, until one has nothing
  at its name. A link that leads nowhere is still something.
- It only removes a page or an empty plain file. Anything else stays, and the count goes on past it.
  That gets a warning, unless it's a folder or a link, and the exit code is still 0.
- It looks at every leftover, and then removes them from the last to the first. They're still
  printed in number order.
- If a leftover can't be looked at or removed, it stops there, and the exit code is 3. What was
  saved and removed is still printed.
