// The stock tells two reports apart.
fn report(day: Day, stock: u8 = 0) -> Report {
  quote = Quote { stock, buy_at: none, sell_at: none }
  Report { day, quotes: Frozen.of(Map.of_pairs([(GoodId(0), quote)])) }
}

test "only a newer report replaces one about the same market" {
  var news = News()
  news.hear(1, report(5))
  news.hear(1, report(each(0, 4, 5), stock: 9))
  news.hear(2, report(3))
  expect news.reports[1] == report(5) and news.reports[2] == report(3)
  news.hear(1, report(6, stock: 9))
  expect news.reports[1] == report(6, stock: 9)
}

test "learning keeps the newer report of each market, whichever side had it" {
  var mine = News(), theirs = News()
  for (town, day) in [(0, 1), (1, 8), (2, 4)] { mine.hear(town, report(day)) }
  for (town, day) in [(0, 7), (1, 2), (3, 5)] { theirs.hear(town, report(day)) }
  mine.learn_from(theirs)
  expect mine.reports.map((town, kept) => "{town}:{kept.day}") == ["0:7", "1:8", "2:4", "3:5"]
}
