import ../share/stickers { Copies, holding }
import ./trade { trade_of }

fn best_among(group: [Collection]) -> Trade { best_trade(group[0], group[1], Supply(group)) }

test "the side with less to offer sets the size" {
  group = [holding([2, 2, 2, 0, 0, 1]), holding([0, 0, 0, 2, 2, 0])]
  expect best_among(group) == trade_of([1, 2], [4, 5])
}

test "rarity goes by the spares of the whole group, and not by its copies or its holders" {
  pair: List<Collection> = [holding([2, 0, 0]), holding([0, 2, 3])]
  expect best_among(pair) == trade_of([1], [2])

  // Sticker 2 now has 5 spares in 2 hands, and sticker 3 has 4 spares in 3 hands, and more copies.
  others = [holding([0, 5, 2]), holding([0, 0, 2]), holding([0, 0, 1])]
  expect best_among(pair + others) == trade_of([1], [3])
}

test "there's no trade unless each has something for the other" {
  theirs = holding(each<List<Copies>>([], [0, 1], [1, 2]))
  expect best_among([holding([2, 0]), theirs]) == trade_of([], [])
}

test "a tie goes to the lower number, whatever order the stickers were entered in" {
  theirs = Collection { copies: Map.of_pairs([(9, 2), (4, 2), (7, 2)]) }
  expect best_among([holding([2]), theirs]) == trade_of([1], [4])
}

type FewCopies = Int where 0 <= it <= 3

// Each row has three collectors' copies of one sticker.
test "it matches a plain model, and both collectors get the same trade" (
  rows: List<(FewCopies, FewCopies, FewCopies)>,
) {
  (mine, theirs) =
    (holding(rows.map(row => Copies(row.0))), holding(rows.map(row => Copies(row.1))))
  third = holding(rows.map(row => Copies(row.2)))

  var could_give = List<Sticker>(), could_get = List<Sticker>()
  for spares in 1..=6 {
    for index, row in rows {
      if [row.0, row.1, row.2].sum(copies => max(0, copies - 1)) != spares { continue }
      if row.0 > 1 and row.1 == 0 { could_give.push(index + 1) }
      if row.1 > 1 and row.0 == 0 { could_get.push(index + 1) }
    }
  }

  size = min(could_give.size, could_get.size)
  expected = trade_of(could_give[..size], could_get[..size])
  expect best_among([mine, theirs, third]) == expected
  expect best_among([theirs, mine, third]) == expected.reversed()
}
