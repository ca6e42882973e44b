type Small = Int where -1 <= it <= 4

test "a ranking is the start of the sorted rows" (offers: List<(Small, Text)>) {
  limit = each(1, 2, 5)
  var ranking = Ranking(limit)
  for (score, name) in offers { ranking.offer(score, [score], name) }
  expected =
    offers.filter(offer => offer.0 > 0).map(offer => (i128(-offer.0), copy offer.1)).sorted()
  expect ranking.finish().map(row => (-row.numbers[0], copy row.name))
    == expected.first_items(limit)
}
