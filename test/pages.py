#!/usr/bin/env python3
# Has the built program put many outlines on pages, and checks every page.
import random

from support.outlines import Episode, crowded_outline, large_outline, lettered_outline
from support.outlines import random_lesson, small_outline
from support.page_rules import PAPERS, check_pages


def check_on_random_paper(rng, books, *options):
    paper, is_landscape = rng.choice(list(PAPERS)), rng.random() < 0.5
    lesson, most_rows = random_lesson(rng, books), rng.choice([None, None, 1, 3, 5, 8])
    check_pages(books, lesson, paper, is_landscape, most_rows, *options)


def main():
    five_books = lettered_outline("abxcd efxgh x dcxba hgxfe")
    assert check_pages(five_books, ["a", "g"], "letter", True, 5, "--keep-order") == 1

    # One card has stubs both ways, and its notes are longer than a page.
    many_tellings = lettered_outline("xay " + "a" * 20 + "xay" + "a" * 20)
    assert check_pages(many_tellings, [], "a4", True, None)

    title = "A long title. " * 150 + "End"
    tall = [Episode(reference, title, "lost") for reference in "12"]
    assert check_pages({"Luke": tall}, ["lost"], "letter", False, None) == 2

    for seed in range(80):
        print("seed", seed)
        rng = random.Random(seed)
        check_on_random_paper(rng, small_outline(rng))
        check_on_random_paper(rng, crowded_outline(rng), "--keep-order")
        check_on_random_paper(rng, large_outline(rng, rng.randint(2, 5), 40))

    for book_count, story_size in [(4, 1000), (12, 200)]:
        books = large_outline(random.Random(1), book_count, story_size)
        assert check_pages(books, [books["Book 0"][0].tag], "letter", False, None) > 1


if __name__ == "__main__":
    main()
