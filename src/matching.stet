// Building the largest even trade between two collectors, from the hardest stickers to find.
import ../share/stickers { Collection, Sticker }
import ./holds { Stock }
import ./trade { Trade }

// How many spares a whole group has of each sticker.
pub type Supply { spares: Map<Sticker, Int> }

pub fn Supply.new(group: [Collection]) -> Supply {
  // Every copy after a collector's first is counted.
  claim every sticker: Sticker {
    result.spares_of(sticker) == group.sum(collection => max(0, collection.count(sticker) - 1))
  }

  var spares = Map<Sticker, Int>()
  for collection in group {
    for sticker, copies in collection.copies {
      if copies > 1 { spares[sticker] = (spares.get(sticker) else 0) + copies - 1 }
    }
  }

  Supply { spares }
}

pub fn Supply.spares_of(self, sticker: Sticker) -> Int { @spares.get(sticker) else 0 }

// Returns the trade as the owner of `mine` sees it. It's empty if either has nothing for the other.
pub fn best_trade(mine: Collection, theirs: Collection, supply: Supply) -> Trade {
  claim result.is_possible(mine, theirs)

  // One of them gives everything that the other could use, so no even trade is larger.
  claim has_all_that_could_pass(result.gives, mine, theirs)
    or has_all_that_could_pass(result.gets, theirs, mine)

  claim is_rarest_by(supply, result.gives, mine, theirs)
  claim is_rarest_by(supply, result.gets, theirs, mine)

  (could_give, could_get) = (mine.spares_for(theirs), theirs.spares_for(mine))
  size = min(could_give.size, could_get.size)
  Trade { gives: supply.rarest(could_give, size), gets: supply.rarest(could_get, size) }
}

fn Supply.rarest(self, stickers: [Sticker], count: Size) -> Set<Sticker> {
  proved require count <= stickers.size and stickers.all_distinct(sticker => sticker)
  claim result.size == count and every chosen in result { stickers.has(chosen) }
  claim every left_over in stickers {
    result.has(left_over) or every chosen in result { @puts_first(chosen, left_over) }
  }

  Set.of(@rarest_first(stickers)[..count])
}

// A tie goes to the lower number, so that both collectors are shown the same trade.
pub fn Supply.rarest_first(self, stickers: [Sticker]) -> List<Sticker> {
  stickers.sorted_by(sticker => (@spares_of(sticker), sticker))
}

// ## What `best_trade` claims
//
// "Best" is said at two levels. This one goes by the arguments of `best_trade`, which knows nothing
// of holds or of how a `Supply` is counted. `is_best`, below, is what the rules promise.

spec fn could_pass(sticker: Sticker, giver: Collection, taker: Collection) -> Bool {
  giver.count(sticker) > 1 and taker.count(sticker) == 0
}

spec fn has_all_that_could_pass(side: Set<Sticker>, giver: Collection, taker: Collection) -> Bool {
  every sticker: Sticker {
    if could_pass(sticker, giver, taker) { side.has(sticker) }
  }
}

spec fn is_rarest_by(
  supply: Supply,
  side: Set<Sticker>,
  giver: Collection,
  taker: Collection,
) -> Bool {
  every left_over: Sticker {
    if could_pass(left_over, giver, taker) and not side.has(left_over) {
      every chosen in side { supply.puts_first(chosen, left_over) }
    }
  }
}

// The one with fewer spares goes first, and of two that are equally rare, the lower number.
spec fn Supply.puts_first(self, first: Sticker, second: Sticker) -> Bool {
  @spares_of(first) < @spares_of(second)
    or (@spares_of(first) == @spares_of(second) and first < second)
}

// It makes no difference which of the two asks `best_trade`.
pub proof fn both_get_the_same_trade(mine: Collection, theirs: Collection, supply: Supply) {
  claim best_trade(theirs, mine, supply) == best_trade(mine, theirs, supply).reversed()
}

pub proof fn no_trade_is_larger(
  other: Trade,
  mine: Collection,
  theirs: Collection,
  supply: Supply,
) {
  require other.is_possible(mine, theirs)
  claim other.gives.size <= best_trade(mine, theirs, supply).gives.size

  best = best_trade(mine, theirs, supply)
  if has_all_that_could_pass(best.gives, mine, theirs) {
    pigeonhole(other.gives.keys(), sticker => sticker, best.gives.keys())
  } else {
    pigeonhole(other.gets.keys(), sticker => sticker, best.gets.keys())
  }
}

// ## What the rules promise
//
// This level goes by the saved rows, and not by `Holds` or `Supply`, so that a mistake in those
// would break the claim. `best_trade_is_best` joins the two levels.

// Whether a trade is the one to build, going only by the collections and open swaps themselves.
pub spec fn is_best(trade: Trade, mine: Stock, theirs: Stock, group: [Collection]) -> Bool {
  is_all_free(trade.gives, mine, theirs)
    and is_all_free(trade.gets, theirs, mine)
    and (has_all_that_is_free(trade.gives, mine, theirs)
      or has_all_that_is_free(trade.gets, theirs, mine))
    and is_rarest_in(group, trade.gives, mine, theirs)
    and is_rarest_in(group, trade.gets, theirs, mine)
}

spec fn is_free_to_pass(sticker: Sticker, giver: Stock, taker: Stock) -> Bool {
  giver.has_free_spare(sticker) and taker.has_free_gap(sticker)
}

spec fn is_all_free(side: Set<Sticker>, giver: Stock, taker: Stock) -> Bool {
  every sticker in side { is_free_to_pass(sticker, giver, taker) }
}

spec fn has_all_that_is_free(side: Set<Sticker>, giver: Stock, taker: Stock) -> Bool {
  every sticker: Sticker {
    if is_free_to_pass(sticker, giver, taker) { side.has(sticker) }
  }
}

spec fn is_rarest_in(group: [Collection], side: Set<Sticker>, giver: Stock, taker: Stock) -> Bool {
  every left_over: Sticker {
    if is_free_to_pass(left_over, giver, taker) and not side.has(left_over) {
      every chosen in side {
        spares_in(group, chosen) < spares_in(group, left_over)
          or (spares_in(group, chosen) == spares_in(group, left_over) and chosen < left_over)
      }
    }
  }
}

spec fn spares_in(group: [Collection], sticker: Sticker) -> Int {
  group.sum(collection => max(0, collection.count(sticker) - 1))
}

// Given what's free and the whole group's spares, `best_trade` builds what the rules promise.
pub proof fn best_trade_is_best(
  mine: Stock,
  theirs: Stock,
  my_free: Collection,
  their_free: Collection,
  group: [Collection],
  supply: Supply,
) {
  require mine.leaves_free(my_free) and theirs.leaves_free(their_free)
  require every sticker: Sticker { supply.spares_of(sticker) == spares_in(group, sticker) }
  claim is_best(best_trade(my_free, their_free, supply), mine, theirs, group)
}

// Only one trade is the best, whichever of the two it's worked out for. `both_get_the_same_trade`
// is only about what `best_trade` returns, where this shows that the rules allow nothing else. That
// one also holds for any `Supply`, so neither covers the other.
pub proof fn the_best_is_mutual(
  for_me: Trade,
  for_them: Trade,
  mine: Stock,
  theirs: Stock,
  group: [Collection],
) {
  require is_best(for_me, mine, theirs, group) and is_best(for_them, theirs, mine, group)
  claim for_them == for_me.reversed()

  sides_agree(for_me.gives, for_them.gets, mine, theirs, group)
  sides_agree(for_them.gets, for_me.gives, mine, theirs, group)
  sides_agree(for_me.gets, for_them.gives, theirs, mine, group)
  sides_agree(for_them.gives, for_me.gets, theirs, mine, group)
}

// Of two sides that each have the rarest, the smaller is part of the larger.
proof fn sides_agree(
  side: Set<Sticker>,
  other: Set<Sticker>,
  giver: Stock,
  taker: Stock,
  group: [Collection],
) {
  require is_all_free(side, giver, taker) and is_all_free(other, giver, taker)
  require is_rarest_in(group, side, giver, taker) and is_rarest_in(group, other, giver, taker)
  claim other.size < side.size or every sticker in side { other.has(sticker) }
  claim if has_all_that_is_free(side, giver, taker) { other.size <= side.size }

  if side.keys().first_where(sticker => not other.has(sticker)) is some(extra) {
    // All of `other` comes before `extra`, so `side` has all of it too, and is larger.
    pigeonhole(other.keys() + [extra], sticker => sticker, side.keys())
  } else if has_all_that_is_free(side, giver, taker) {
    // A side that has everything has all of `other`.
    pigeonhole(other.keys(), sticker => sticker, side.keys())
  }
}
