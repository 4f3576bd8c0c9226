// A one-for-one trade: when it can be made, and what it does to a collection.
import ../share/stickers { Collection, Sticker }

// A trade as one of its two collectors sees it. Each side is a set, so nothing is listed twice.
pub data Trade { gives: Set<Sticker>, gets: Set<Sticker> } where gives.size == gets.size

// The same trade, as the other collector sees it.
pub fn Trade.reversed(self) -> Trade {
  claim identical(result.gives, @gets) and identical(result.gets, @gives)

  Trade { gives: @gets, gets: @gives }
}

// Whether this collector can spare all that they'd give, and needs all that they'd get.
pub fn Trade.suits(self, mine: Collection) -> Bool {
  claim result
    == (every sticker in @gives { mine.count(sticker) > 1 }
      and every sticker in @gets { mine.count(sticker) == 0 })

  @gives.all(sticker => mine.can_spare(sticker)) and @gets.all(sticker => mine.needs(sticker))
}

pub fn Trade.is_possible(self, mine: Collection, theirs: Collection) -> Bool {
  claim result
    == (every sticker in @gives { mine.count(sticker) > 1 and theirs.count(sticker) == 0 }
      and every sticker in @gets { theirs.count(sticker) > 1 and mine.count(sticker) == 0 })

  @suits(mine) and @reversed().suits(theirs)
}

// Returns the collection as it is after the trade.
pub fn Trade.applied_to(self, mine: Collection) -> Collection {
  proved require @suits(mine)

  // One copy of each listed sticker moves, and nothing else does.
  claim every sticker: Sticker {
    result.count(sticker) == mine.count(sticker) + @change_in(sticker)
  }

  // Nobody loses their last copy, or is handed a sticker that they already had.
  claim every sticker: Sticker {
    if mine.count(sticker) > 0 { 0 < result.count(sticker) <= mine.count(sticker) }
  }

  var traded = copy mine
  for sticker in @gives { traded.copies[sticker] = mine.count(sticker) - 1 }
  for sticker in @gets { traded.copies[sticker] = 1 }
  traded
}

spec fn Trade.change_in(self, sticker: Sticker) -> Int {
  if @gets.has(sticker) { 1 } else if @gives.has(sticker) { -1 } else { 0 }
}

// Between them, two collectors have as many of each sticker after a trade as they had before.
pub proof fn nothing_is_made_or_lost(
  trade: Trade,
  mine: Collection,
  theirs: Collection,
  sticker: Sticker,
) {
  require trade.is_possible(mine, theirs)
  claim trade.applied_to(mine).count(sticker) + trade.reversed().applied_to(theirs).count(sticker)
    == mine.count(sticker) + theirs.count(sticker)
}
