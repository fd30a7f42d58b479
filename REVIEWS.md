# Reviews

## 2027-01-08, at 97abf6c
I found one small bug, and no wrong handout, lost outline or slow run.

### What I tried
- 3,000 random outlines of up to ten books, with doublets, as one picture and on pages. My own
  reader of the SVG checked the cards, ribbons, lesson, notes and the files that `--clear-old` left.
- Markup, invisible characters, accents, line endings, episodes that look like other lines, the
  same content twice, and a handout piped back in. I looked at Galilee, Hebrew and Arabic in Chromium.
- Odd names for `--out`, links and hard links, an outline at a page's name, pages cut short, four
  runs at once, and a failure or a kill while saving and while removing. A trace of one
  `--clear-old` run showed it opening only the outline, the pages, their folder and a temporary file.
- Four books of 5,000 episodes, 66 books of 100, and 800 episodes with one tag. Each took under 2 s.

### Bug: a page is saved although a later page's name is taken by a pipe or a socket
This is minor, since few teachers will have either.

    tmp/main examples/galilee.txt --paper a4 --rows 3 -o tmp/talk.svg
    rm tmp/talk-2.svg && mkfifo tmp/talk-2.svg
    tmp/main examples/galilee.txt --paper a4 --rows 8 --lesson sower -o tmp/talk.svg

- **Right:** no file changes, and it exits with 2. README.md says, "If one of the names is taken by
  something that isn't a handout, no page is saved." `--clear-old` itself says of a pipe that it
  "isn't a handout".
- **Seen:** talk-1.svg is replaced, and then it exits with 3. Page 1 has the new lesson, and page 3
  still has the old one.

### For the owner to decide
Each of these is as README.md or NOTES.md says, but could hurt a teacher. I saw them all.

1. **Should `--clear-old` finish what a stopped run began?** With eight old pages and one new one, I
   made removing talk-4.svg fail. The same command then exits with 0 and no warning, and leaves
   pages 4 to 8 with the old lesson, which is the harm that the ticket is about. A run that's killed
   while removing leaves the same gap, and prints nothing.
2. **Should any file that starts with `<svg ` count as a page?** A drawing of my own at talk-4.svg
   was removed by `--clear-old`, and one at map.svg was replaced by `-o map.svg`. Whole handouts
   that I'd saved as week-1.svg to week-3.svg were replaced or removed by
   `--paper a4 --clear-old -o week.svg`.
3. **Should an edited page be cleared?** An old page that starts with an `<?xml` line, as editors
   save it, stays with its old lesson. There's a warning, but the exit code is 0. The ticket spares
   only folders and links. This is the open question in NOTES.md.
4. **Should a `|` in a book's name be refused?** After the first book, `[Mark | Mk]` becomes a card
   with the reference `[Mark`, and Mark's episodes are drawn as the previous book's, with no warning.
   A late `title: Week 3 | The storm` becomes a card too.
5. **Should a line with both `#` and `|` get a warning?** `# 12 | Flood` is dropped as a comment, and
   `#4:35 | Storm | storm`, meant as a comment, is drawn and joined.
6. **Should very small type get a warning?** On upright A4, a card's text is 5.6 pt for four books,
   3.6 pt for six and 2.6 pt for eight.

### What's called proved
In a scratch copy I made six slips at once, and `stet prove` still passed. They dropped ribbons from
a page, dropped the lesson's cards from its highlight on a page, drew one page in place of another,
moved ribbons off their routes, gave cards the wrong titles, and allowed a link at a page's name.
README.md now says that each of those jobs is only tested.
