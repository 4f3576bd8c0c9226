import ../share/stickers { holding }

pub fn trade_of(gives: [Sticker], gets: [Sticker]) -> Trade {
  Trade { gives: Set.of(gives), gets: Set.of(gets) }
}

test "a trade moves one copy of each sticker that it lists" {
  (trade, mine, theirs) =
    (trade_of([1, 2], [3, 4]), holding([2, 5, 0, 0, 3]), holding([0, 0, 2, 3]))
  if not trade.is_possible(mine, theirs) { panic("both can spare what the other needs") }
  expect trade.applied_to(mine) == holding([1, 4, 1, 1, 3])
  expect trade.reversed().applied_to(theirs) == holding([1, 1, 1, 2])
}

test "a trade is impossible if either would give a last copy, or get one that they have" {
  trade = trade_of([1], [2])
  expect trade.is_possible(holding([2, 0]), holding([0, 2]))
  expect not trade.is_possible(holding([1, 0]), holding([0, 2]))
  expect not trade.is_possible(holding([2, 1]), holding([0, 2]))
  expect not trade.is_possible(holding([2, 0]), holding([1, 2]))
  expect not trade.is_possible(holding([2, 0]), holding([0, 1]))
}
