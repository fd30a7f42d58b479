# Reviews

## 2027-01-08, at 97abf6c
I found one small bug, and no wrong handout, lost outline or slow run.

### What I tried
- 3,000 random outlines of up to ten books, with doublets, as one picture and on pages. My own
  reader of the SVG checked the cards, ribbons, lesson, notes and the files that `--clear-old` left.
- Markup, invisible characters, accents, line endings, episodes that look like other lines, the
  same content twice, and a handout piped back in. I looked at Galilee, Hebrew and Arabic in Chromium.
- Odd names for `--out`, links and hard links, an outline at a page's name, pages cut short, four
  runs at once, and a failure or a kill while saving and while removing. A trace of one
  `--clear-old` run showed it opening only the outline, the pages, their folder and a temporary file.
- Four books of 5,000 episodes, 66 books of 100, and 800 episodes with one tag. Each took under 2 s.

### Bug: a page is saved although a later page's name is taken by a pipe or a socket
This is minor, since few teachers will have either.

    tmp/main examples/galilee.txt --paper a4 --rows 3 -o tmp/talk.svg
    rm tmp/talk-2.svg && mkfifo tmp/talk-2.svg
    tmp/main examples/galilee.txt --paper a4 --rows 8 --lesson sower -o tmp/talk.svg

- **Right:** no file changes, and it exits with 2. README.md says, "If one of the names is taken by
  something that isn't a handout, no page is saved." `--clear-old` itself says of a pipe that it
  "isn't a handout".
- **Seen:** talk-1.svg is replaced, and then it exits with 3. Page 1 has the new lesson, and page 3
  still has the old one.

### For the owner to decide
Each of these is as README.md or NOTES.md says, but could hurt a teacher. I saw them all.

1. **Should `--clear-old` finish what a stopped run began?** With eight old pages and one new one, I
   made removing talk-4.svg fail. The same command then exits with 0 and no warning, and leaves
   pages 4 to 8 with the old lesson, which is the harm that the ticket is about. A run that's killed
   while removing leaves the same gap, and prints nothing.
2. **Should any file that starts with `<svg ` count as a page?** A drawing of my own at talk-4.svg
   was removed by `--clear-old`, and one at map.svg was replaced by `-o map.svg`. Whole handouts
   that I'd saved as week-1.svg to week-3.svg were replaced or removed by
   `--paper a4 --clear-old -o week.svg`.
3. **Should an edited page be cleared?** An old page that starts with an `<?xml` line, as editors
   save it, stays with its old lesson. There's a warning, but the exit code is 0. The ticket spares
   only folders and links. This is the open question in NOTES.md.
4. **Should a `|` in a book's name be refused?** After the first book, `[Mark | Mk]` becomes a card
   with the reference `[Mark`, and Mark's episodes are drawn as the previous book's, with no warning.
   A late `title: Week 3 | The storm` becomes a card too.
5. **Should a line with both `#` and `|` get a warning?** `# 12 | Flood` is dropped as a comment, and
   `#4:35 | Storm | storm`, meant as a comment, is drawn and joined.
6. **Should very small type get a warning?** On upright A4, a card's text is 5.6 pt for four books,
   3.6 pt for six and 2.6 pt for eight.

### What's called proved
In a scratch copy I made six slips at once, and `stet prove` still passed. They dropped ribbons from
a page, dropped the lesson's cards from its highlight on a page, drew one page in place of another,
moved ribbons off their routes, gave cards the wrong titles, and allowed a link at a page's name.
README.md now says that each of those jobs is only tested.

## 2027-01-08, second review, at 012510a
I found one bug that breaks a rule which must always hold, and one very small one. The code hasn't
changed since the review above, so its bug and its questions still stand.

### What I tried
- Long curves between two columns, which I measured and looked at in Chromium, as one picture and on
  a page.
- 4,000 random outlines of up to six books, against my own search of every column order. I checked
  ties, mirror images, the longest run of two books, level matches in every pair of books, and that
  retyping the chosen order with `--keep-order` gives the same bytes.
- 4,000 outlines whose books, up to twelve, all follow one story's order. None got a curve.
- No-break and wide spaces, tabs, curly quotes, accented Greek, Vietnamese and emoji, measured in
  Chromium on cards, banners and notes. Nothing overflowed.
- Empty, repeated and huge option values, a full or closed standard output, a file's mode, a link
  that leads nowhere, a name of 255 bytes, and `-o /dev/stdout` appended to the outline.
- 2,345 pages of one row, a lesson of 100 parts, 300 books, and a title of 200,000 words. Each took
  under 1 s.

### Bug: curves with different tags merge between the columns
Two books have the same 40 episodes in order. A tells a and b before them, and B after them.

    { echo '[A]'; for t in a b $(seq 40); do echo "$t | Story $t | $t"; done
      echo '[B]'; for t in $(seq 40) a b; do echo "$t | Story $t | $t"; done; } > tmp/moved.txt
    tmp/main tmp/moved.txt --lesson a --lesson b -o tmp/both.svg
    tmp/main tmp/moved.txt --lesson a -o tmp/one.svg

- **Right:** two separate curves. Rule 9 in NOTES.md says, "Ribbons with different tags never
  merge". The ticket "Keep every curve apart" called it a fault when "the two gold curves become one
  ribbon" and then fork, though its example was at a book's edge.
- **Seen:** in both.svg the two gold curves become one ribbon, which forks at the bottom, so a looks
  parallel to b. Each is 14 px thick. Their middles come within 1.4 px, and they overlap for 98% of
  their length. In one.svg, b's red curve runs into the gold one and is hidden for most of the way,
  so b seems to join the lesson. They merge with no lesson too. The cards' numbers are right.
- **It doesn't take 40.** With 8 episodes in between, the gold curves overlap for 79% of their
  length. With 20 it's 94%, and only a sliver of the one behind shows. I saw the same on an A4 page
  with 15. It also happens in a short outline of Matthew and Luke, to the Lord's Prayer (6:9-13 and
  11:1-4) and "Ask, seek, knock" (7:7-11 and 11:9-13).

### Bug: an invisible title takes the lesson's name off the banner
This is very minor. A's title here is one zero-width space.

    printf '[A]\n1 | \342\200\213 | a\n[B]\n1 | Storm | a\n' | tmp/main - --lesson a

- **Right:** "This week’s lesson: Storm", as when A's title is blank. NOTES.md says that invisible
  characters "never change what a line means".
- **Seen:** "This week’s lesson:", with nothing to read after it.

### For the owner to decide
1. **May the columns move apart to keep curves from merging?** NOTES.md has both rule 9 and "Columns
   are always the same distance apart". The 120 px between them has room for 13 thin curves side by
   side, so both can't hold for a larger crowd. If the numbers are enough there, rule 9 should say so.
2. **Should a tag that's only a placeholder get a warning?** I marked two unrelated episodes as having
   no parallel by typing `-` as their tag, and they were joined with no warning. So were two with
   `# unique` there, meant as a comment.
3. **Should it exit with 3 if the pages' names can't be printed?** With `--paper a4 --clear-old` and
   `> /dev/full`, it saves and removes the right files, says that it couldn't write its output, and
   exits with 101, which README.md doesn't list. Printing a handout there exits with 3.
