import ./samples { books_of, handout_of }

fn card_at(top: Int) -> Card { Card { top, height: 44, reference: "1", title_lines: [] } }

// Where a curve that's heading for `wanted` crosses a book whose third row is empty.
fn Router.crosses_at(edit self, tag: Text, wanted: Int, left: Int = 100) -> Int {
  span = Span { x1: left - 100, y1: wanted - 50, x2: left + 150, y2: wanted + 50 }
  column = Column { name: "A", left, width: 50, cards: [card_at(0), card_at(52), card_at(156)] }
  @crossing(span, tag, column, [-4, 48, 100, 152, 204])[0].y
}

test "a curve moves to the nearest gap between rows" {
  (wanted, chosen) = each((22, -4), (23, 48), (48, 48), (50, 48), (96, 100), (126, 100), (300, 204))
  var router = Router.new()
  expect router.crosses_at("a", wanted) == chosen
}

test "a gap is kept for one tag, in one book" {
  var router = Router.new()
  expect router.crosses_at("a", 48) == 48
  expect router.crosses_at("b", 48) == -4
  expect router.crosses_at("a", 152) == 48
  expect router.crosses_at("b", 48, left: 300) == 48
}

test "as many tags as there are gaps each get their own" {
  wanted = each(-4, 100, 204)
  var router = Router.new(), used = Set<Int>()
  for tag in 0..5 { used.add(router.crosses_at("{tag}", wanted)) }
  expect used.size == 5
}

fn gaps_for(words: Str) -> Int {
  whole = handout_of(books_of(words))
  gaps_needed(whole.books, whole.ribbons.filter(ribbon => not whole.chart.is_level(ribbon)))
}

test "a gap is needed for each tag that curves past the most crowded book" {
  expect gaps_for("abxcd efxgh x dcxba hgxfe") == 8
  expect gaps_for("axy xy xya") == 1
}

test "a doublet needs one gap" { expect gaps_for("aaxyz xyz xyzaa") == 1 }
test "a level ribbon needs no gap" { expect gaps_for("ab . ab") == 0 }
test "a curve between neighbors needs no gap" { expect gaps_for("ab ba") == 0 }
