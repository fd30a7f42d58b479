# Outlines and lessons to try. An outline maps each book's name to its episodes.
from collections import namedtuple
from pathlib import Path

Episode = namedtuple("Episode", "reference title tag")
GOSPELS = Path(__file__).parent.parent / "gospels.txt"


# Each telling is a book's tags, in order. The books are numbered, unless they're given names.
def outline_of(*tellings, title="A title", names=None):
    names = names or [f"Book {number}" for number in range(len(tellings))]
    return {
        name: [Episode(f"{at + 1}", title, f"{tag}") for at, tag in enumerate(tags)]
        for name, tags in zip(names, tellings)
    }


# Each word is a book, and each letter is an episode with that tag.
def lettered_outline(words):
    return outline_of(*words.split(), names=words.split())


def read_gospels():
    books = {}
    for line in GOSPELS.read_text().splitlines():
        if line.startswith("["):
            episodes = books[line[1:-1]] = []
        elif "|" in line:
            episodes.append(Episode(*(line.split(" | ") + [""])[:3]))
    return books


def small_outline(rng):
    references = ["1:1-5", "2:3–9,  12", "<3> & \"4\"", "#7", "[16:9-20]", "十二章"]
    titles = ["", "The same title", "A title that's long enough to take up three lines of its card"]
    tags = [*"abcdefghij", "", ""]
    return {
        f"Book {number}": [
            Episode(rng.choice(references), rng.choice(titles), rng.choice(tags))
            for _ in range(rng.randint(1, 10))
        ]
        for number in range(rng.choice([1, 2, 3, 4, 4, 5, 10]))
    }


# Each short book has a partner on the far side, which tells the same episodes in another order. One
# episode is in nearly every book, and keeps them side by side, so many curves share a few rows.
def crowded_outline(rng):
    left, right = [], []
    for pair in range(rng.randint(2, 6)):
        tags = [f"{pair}{letter}" for letter in rng.choices("abcdefgh", k=rng.randint(2, 6))]
        at = len(tags) // 2
        left.append(tags[:at] + ["x"] + tags[at:])
        right.append(left[-1][::-1] if rng.random() < 0.8 else rng.sample(left[-1], len(tags)))
    middle = [rng.choice([["x"], ["x"], ["x", ""], ["0a", "x"]]) for _ in range(rng.randint(0, 2))]
    title = rng.choice(["", "A title"])
    return outline_of(*left, *middle, *rng.sample(right, len(right)), title=title)


# Each book tells most of one story, and moves about one episode in ten.
def large_outline(rng, book_count, story_size):
    books = {}
    for number in range(book_count):
        told = [event for event in range(story_size) if rng.random() < 0.8]
        told.sort(key=lambda event: rng.uniform(0, story_size) if rng.random() < 0.1 else event)
        books[f"Book {number}"] = [
            Episode(f"{at + 1}", f"Event {event}", f"{event}") for at, event in enumerate(told)
        ]
    return books


# The first and last books have a long run in common, and up to 20 other episodes that move across
# it, in step, in reverse or anyhow. Any books in between have the run, and few of the others.
def moved_outline(rng):
    run = [f"run {at}" for at in range(rng.choice([21, 21, 40]))]
    moved = [f"moved {at}" for at in range(rng.choice([2, 3, 5, 8, 12, 15, 16, 16, 20]))]
    order = rng.choice([moved, moved[::-1], rng.sample(moved, len(moved))])
    early = rng.choice([0, len(moved), len(moved) // 2])
    before, after = moved[:early], moved[early:]
    first = before + run + after
    last = [tag for tag in order if tag in after] + run + [tag for tag in order if tag in before]
    between = [run + rng.sample(moved, rng.randint(0, 2)) for _ in range(rng.choice([0, 0, 1, 2]))]
    return outline_of(first, *between, last, title=rng.choice(["", "A title"]))


# Nearly every card has a curve, and so does the card across from it. Some are doublets.
def shuffled_outline(rng):
    tags = range(rng.randint(3, 30))
    pick = rng.choice([rng.sample, rng.sample, rng.choices])
    sizes = [rng.randint(len(tags) // 2, len(tags)) for _ in range(rng.randint(2, 4))]
    return outline_of(*(pick(tags, k=size) for size in sizes), title=rng.choice(["", "A title"]))


# Up to three parts, each a tag or a book and a reference, and not always in the case as typed.
def random_lesson(rng, books):
    lesson = []
    for book in rng.choices(list(books), k=rng.randint(0, 3)):
        episode = rng.choice(books[book])
        name = rng.choice([episode.tag, ""]) or f"{book}  {episode.reference}"
        lesson.append(rng.choice([name, name.upper()]))
    return lesson
