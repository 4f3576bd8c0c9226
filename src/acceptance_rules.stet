// The rules about what accepting a swap does, which `State.rules` applies to every change. One
// change may accept several swaps, as "Accept all" does, so there are three:
//
// - `acceptance_updates_both` takes each swap, and sees that neither collector was passed over.
// - `acceptances_add_up` takes each collection that changed, and sees that its counts are exact.
// - `acceptance_keeps_totals` takes each sticker, and says that no copy is made or lost.
//
// acceptance_lemmas.stet shows that `accept` and `accept_all` keep them.
import ../share/stickers { Collection, Sticker, max_sticker }
import ./rules { inside }
import ./state { AlbumKey, State }
import ./trade { Trade }

// ## Each swap

// A swap is only accepted while it suits both collectors, and the same change updates them both.
pub fn acceptance_updates_both(before: State, after: State) -> Bool {
  after.swaps.all_changes(before.swaps, (key, _, new_row) => {
    row = new_row else return true
    swap = inside(row)
    if swap.status != :accepted { return true }
    fills_gaps_from_spares(before, after, (key.0, swap.proposer_id), swap.trade)
      and fills_gaps_from_spares(before, after, (key.0, swap.partner_id), swap.trade.reversed())
  })
}

// Whether the collector could make this side of a swap, and now has all that it gets. This says
// nothing of exact counts, which other swaps in the same change may have moved too.
pub fn fills_gaps_from_spares(before: State, after: State, key: AlbumKey, side: Trade) -> Bool {
  before.collections.get(key) is some(old_row)
    and after.collections.get(key) is some(new_row)
    and side.suits(inside(old_row))
    and side.gets.all(sticker => not inside(new_row).needs(sticker))
}

// ## Each collection

// This says what a collector's swaps come to together, so that one update of an album can't pass
// for two like swaps.
pub fn acceptances_add_up(before: State, after: State) -> Bool {
  claim if adds_up(before, after) { result }

  if accepts_nothing(before, after) { return true }  // so that a tap reads no swaps for this
  after.collections.all_changes(
    before.collections,
    (key, _, _) => changes_by_the_sum(before, after, key),
  )
}

fn accepts_nothing(before: State, after: State) -> Bool {
  after.swaps.all_changes(before.swaps, (key, _, _) => not is_accepted(after, key))
}

// Whether the collector's counts differ by just the sum of their swaps that this change accepts.
// This doesn't use `Trade.applied_to`, so that a mistake in that would break the rule.
fn changes_by_the_sum(before: State, after: State, collector: AlbumKey) -> Bool {
  claim if every sticker: Sticker { adds_up_at(before, after, collector, sticker) } { result }

  sides = accepted_sides(before, after, collector)
  if sides.is_empty() { return true }
  old_row = before.collections.get(collector) else return true
  new_row = after.collections.get(collector) else return true
  (was, now) = (inside(old_row), inside(new_row))
  prove every sticker: Sticker {
    if adds_up_at(before, after, collector, sticker) { count_is_right(was, now, sides, sticker) }
  }

  stickers.up_to(max_sticker).all(sticker => count_is_right(was, now, sides, sticker))
}

fn count_is_right(was: Collection, now: Collection, sides: [Trade], sticker: Sticker) -> Bool {
  given = sides.count(side => side.gives.has(sticker))
  got = sides.count(side => side.gets.has(sticker))
  now.count(sticker) == was.count(sticker) - given + got
    and (given == 0 or given < was.count(sticker))
    and got <= 1
}

// The collector's own side of each swap of theirs that this change accepts.
fn accepted_sides(before: State, after: State, collector: AlbumKey) -> List<Trade> {
  claim every sticker: Sticker {
    result.count(it => it.gives.has(sticker))
        == times_moved(before, after, collector, sticker, :given)
      and result.count(it => it.gets.has(sticker))
        == times_moved(before, after, collector, sticker, :got)
  }

  keys = before.open_swap_keys(collector.0, collector.1)
  var sides = List<Trade>()
  for done, key in keys {
    invariant every sticker: Sticker {
      sides.count(it => it.gives.has(sticker))
          == keys[..done].count(it => moves(after, it, collector.1, sticker, :given))
        and sides.count(it => it.gets.has(sticker))
          == keys[..done].count(it => moves(after, it, collector.1, sticker, :got))
    }

    if after.swaps.get(key) is some(row) and inside(row).status == :accepted {
      sides.push(inside(row).trade_for(collector.1))
    }
  }

  sides
}

// Every count differs by just the swaps that were accepted, and not by anything else. This is
// `acceptances_add_up` as the lemmas state it, with no loops, and it implies that rule.
pub spec fn adds_up(before: State, after: State) -> Bool {
  every collector: AlbumKey {
    every sticker: Sticker { adds_up_at(before, after, collector, sticker) }
  }
}

pub spec fn adds_up_at(before: State, after: State, collector: AlbumKey, sticker: Sticker) -> Bool {
  (was, now) = (before.copies_at(collector, sticker), after.copies_at(collector, sticker))
  given = times_moved(before, after, collector, sticker, :given)
  got = times_moved(before, after, collector, sticker, :got)
  now == was - given + got
    and if was == 0 { given == 0 and got <= 1 } else { given < was and got == 0 }
}

// Which way a sticker goes, as one of a swap's collectors sees it.
pub type Direction = given | got

// How many of the swaps that were accepted have the collector giving this sticker, or getting it.
pub spec fn times_moved(
  before: State,
  after: State,
  collector: AlbumKey,
  sticker: Sticker,
  direction: Direction,
) -> Int {
  before.open_keys_of(collector.0, collector.1)
    .count(key => moves(after, key, collector.1, sticker, direction))
}

// Whether the swap at `key` is one of those.
pub spec fn moves(
  db: State,
  key: AlbumKey,
  collector_id: Str,
  sticker: Sticker,
  direction: Direction,
) -> Bool {
  row = db.swaps.row(key) else return false
  side = inside(row).trade_for(collector_id)
  inside(row).status == :accepted
    and if direction == :given { side.gives.has(sticker) } else { side.gets.has(sticker) }
}

// ## Each sticker

// A change that accepts a swap leaves as many copies of each sticker as there were before it.
pub spec fn acceptance_keeps_totals(before: State, after: State) -> Bool {
  every key: AlbumKey {
    if is_accepted(after, key) and not is_accepted(before, key) {
      every sticker: Sticker { copies_in(after, sticker) == copies_in(before, sticker) }
    }
  }
}

pub spec fn copies_in(db: State, sticker: Sticker) -> Int {
  db.collections.sum(row => inside(row).count(sticker))
}

// ## Consent

// Whether this change accepts a swap that the collector proposed. rules.stet then lets it change
// their collection.
pub fn accepts_offer_from(before: State, after: State, album_id: Str, collector_id: Str) -> Bool {
  // The proof about `accept` needs to know that the index misses no such swap.
  claim every id: Text {
    if is_offer_from(before, (album_id, id), collector_id) and is_accepted(after, (album_id, id)) {
      result
    }
  }

  open_keys = before.open_swap_keys(album_id, collector_id)
  open_keys.any(key => is_offer_from(before, key, collector_id) and is_accepted(after, key))
}

fn is_offer_from(db: State, key: AlbumKey, collector_id: Str) -> Bool {
  db.swaps.get(key) is some(row)
    and inside(row).status == :open
    and inside(row).proposer_id == collector_id
}

pub fn is_accepted(db: State, key: AlbumKey) -> Bool {
  db.swaps.get(key) is some(row) and inside(row).status == :accepted
}
