# Notes

## Open questions
- **How does a teacher say that episodes are parallel?** The spec doesn't say. Here they give them
  the same tag. So parallels come in sets: if A goes with B and B goes with C, then A goes with C.
- **What is the week's lesson?** Here it's one or more episodes, each with all of its parallels.
- **Should a handout fit on one sheet?** Every episode has to appear, so it's one picture that grows
  with the outline. Nothing is cropped or split into pages.

## Rules that must always hold
1. Each book's episodes run down its column in the order that I typed them.
2. Every book and every episode appears once, with the reference that I typed.
3. A ribbon only joins episodes that I marked as parallel, and none of my parallels is left out.
4. Two matches that disagree about order are never both drawn level.
5. A ribbon that passes a book goes behind it, and never seems to join one of its episodes.
6. The week's lesson is highlighted in every book that tells it, and nothing else is.
7. Saving a handout never destroys my outline.
