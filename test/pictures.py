#!/usr/bin/env python3
# Has the built program draw many outlines, each as one picture, and checks every picture.
import random

from support.outlines import crowded_outline, large_outline, lettered_outline, random_lesson
from support.outlines import small_outline
from support.picture_rules import check_picture


def main():
    # In each of these, one part of the lesson once ran into the other's card in the middle book.
    check_picture(lettered_outline("bcdae aec aedcb"), ["b", "c"], "--keep-order")
    check_picture(lettered_outline("aedcb le bkial"), ["a", "e"], "--keep-order")

    # The lesson's two parts both pass the middle book, and swap places as they do.
    check_picture(lettered_outline("abdec cdye ecdba"), ["a", "b"], "--keep-order")

    # Eight tags curve past the middle book, and five rows only have six gaps.
    five_books = lettered_outline("abxcd efxgh x dcxba hgxfe")
    check_picture(five_books, ["a", "g"], "--keep-order")
    check_picture(five_books, [], "--keep-order")

    for seed in range(300):
        print("seed", seed)
        rng = random.Random(seed)
        books = small_outline(rng)
        check_picture(books, random_lesson(rng, books))
        books = crowded_outline(rng)
        check_picture(books, random_lesson(rng, books), "--keep-order")

    # Both are far larger than the four Gospels taken verse by verse.
    for book_count, story_size in [(4, 5000), (66, 200)]:
        books = large_outline(random.Random(1), book_count, story_size)
        level_count = check_picture(books, [books["Book 0"][0].tag, "Book 3 100"])
        assert level_count > 0.5 * (book_count - 1) * story_size, level_count


if __name__ == "__main__":
    main()
