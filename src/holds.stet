// What a collector's open swaps hold, and what that leaves free for a new one.
import ../share/stickers { Collection, Sticker }
import ./trade { Trade }

// How many swaps hold a spare of each sticker, and how many hold the gap for it.
pub type Holds { spares: Map<Sticker, Int>, gaps: Map<Sticker, Int> }

// `sides` has the collector's own side of each swap.
pub fn Holds.new(sides: [Trade]) -> Holds {
  claim every sticker: Sticker {
    result.on_spares(sticker) == sides.count(side => side.gives.has(sticker))
      and result.on_gap(sticker) == sides.count(side => side.gets.has(sticker))
  }

  var holds = Holds { spares: Map(), gaps: Map() }
  for side in sides { holds.count_in(side, 1) }
  holds
}

pub fn Holds.on_spares(self, sticker: Sticker) -> Int { @spares.get(sticker) else 0 }

pub fn Holds.on_gap(self, sticker: Sticker) -> Int { @gaps.get(sticker) else 0 }

// Leaves out one of the sides that these were made from, without counting the rest again.
pub fn Holds.without(take self, side: Trade) -> Holds {
  @count_in(side, -1)
  self
}

fn Holds.count_in(edit self, side: Trade, times: Int) {
  claim every sticker: Sticker {
    @on_spares(sticker)
      == (old self).on_spares(sticker) + if side.gives.has(sticker) { times } else { 0 }
  }

  claim every sticker: Sticker {
    @on_gap(sticker) == (old self).on_gap(sticker) + if side.gets.has(sticker) { times } else { 0 }
  }

  for sticker in side.gives { @spares[sticker] = @on_spares(sticker) + times }
  for sticker in side.gets { @gaps[sticker] = @on_gap(sticker) + times }
}

// Returns the collection as a new swap sees it, with its held spares gone and its held gaps filled.
pub fn Holds.free_part(self, mine: Collection) -> Collection {
  claim every sticker: Sticker {
    result.count(sticker)
      == if mine.count(sticker) > 0 {
        max(1, mine.count(sticker) - max(0, @on_spares(sticker)))
      } else if @on_gap(sticker) > 0 {
        1
      } else {
        0
      }
  }

  var free = copy mine
  for sticker, held in @spares {
    invariant every other: Sticker {
      free.count(other)
        == if _rest.has(other) { mine.count(other) } else { @copies_left(mine, other) }
    }

    // Its owner may have lowered the count, so that more are held than they have.
    if held > 0 and mine.can_spare(sticker) {
      free.copies[sticker] = max(1, mine.count(sticker) - held)
    }
  }

  for sticker, held in @gaps {
    invariant every other: Sticker {
      free.count(other)
        == if not _rest.has(other) and @on_gap(other) > 0 and mine.needs(other) {
          1
        } else {
          @copies_left(mine, other)
        }
    }

    if held > 0 and mine.needs(sticker) { free.copies[sticker] = 1 }
  }

  free
}

// Whether a change of counts fills a gap that `side` holds, or leaves a sticker that it gives with
// fewer spares than all the swaps hold.
pub fn Holds.are_upset_for(self, side: Trade, was: Collection, now: Collection) -> Bool {
  side.gets.any(it => was.needs(it) and not now.needs(it))
    or side.gives.any(it => now.count(it) != was.count(it) and now.count(it) <= @on_spares(it))
}

// ## What the claims mean

spec fn Holds.copies_left(self, mine: Collection, sticker: Sticker) -> Int {
  if mine.count(sticker) == 0 {
    0
  } else {
    max(1, mine.count(sticker) - max(0, @on_spares(sticker)))
  }
}

// A collector's stickers, and their own side of each open swap that counts against them.
pub spec data Stock { collection: Collection, sides: [Trade] }

pub spec fn Stock.has_free_spare(self, sticker: Sticker) -> Bool {
  @collection.count(sticker) - 1 > @sides.count(side => side.gives.has(sticker))
}

pub spec fn Stock.has_free_gap(self, sticker: Sticker) -> Bool {
  @collection.count(sticker) == 0 and @sides.count(side => side.gets.has(sticker)) == 0
}

// Whether the spares and gaps of `free` are just the free ones.
pub spec fn Stock.leaves_free(self, free: Collection) -> Bool {
  every sticker: Sticker {
    (free.count(sticker) > 1) == @has_free_spare(sticker)
      and (free.count(sticker) == 0) == @has_free_gap(sticker)
  }
}

// Whether a new swap takes no spare and no gap that's held.
pub spec fn Stock.leaves_room_for(self, side: Trade) -> Bool {
  every sticker in side.gives { @has_free_spare(sticker) }
    and every sticker in side.gets { @sides.count(other => other.gets.has(sticker)) == 0 }
}

// Whichever of a new swap and an open one is accepted first, the other still suits the collector.
pub proof fn a_new_swap_spoils_no_other(stock: Stock, new: Trade, open: Trade) {
  require stock.leaves_room_for(new) and stock.sides.any(side => identical(side, open))
  require new.suits(stock.collection) and open.suits(stock.collection)
  claim open.suits(new.applied_to(stock.collection))
  claim new.suits(open.applied_to(stock.collection))

  prove every sticker in open.gives { stock.sides.count(side => side.gives.has(sticker)) > 0 }
  prove every sticker in open.gets { stock.sides.count(side => side.gets.has(sticker)) > 0 }
}
