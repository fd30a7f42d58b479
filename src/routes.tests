fn card_at(top: Int) -> Card { Card { top, height: 44, reference: "1", title_lines: [] } }

test "a ribbon moves to the nearer end of a card, and stays where there's none" {
  (wanted, chosen) = each((22, -4), (23, 48), (48, 48), (50, 48), (96, 100), (126, 126), (300, 300))
  expect nearest_gap([card_at(0), card_at(52), card_at(156)], wanted) == chosen
}
