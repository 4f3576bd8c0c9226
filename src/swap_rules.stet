// The rules about swaps, which `State.rules` applies to every change.
import ../share/stickers { Collection, Sticker, max_sticker }
import ./holds { Stock }
import ./matching
import ./other_swaps { stock_of }
import ./rules { inside }
import ./state { AlbumKey, State, Swap }
import ./trade { Trade }

// A swap is proposed, and then ends once, at the hands of the right person. What it lists is fixed.
pub fn steps_are_allowed(before: State, after: State, user_id: Str) -> Bool {
  after.swaps.all_changes(before.swaps, (key, old_row, new_row) => {
    album_id = key.0
    row = new_row else return not after.albums.has(album_id)
    swap = inside(row)
    if row.owner != album_id { return false }
    earlier_row = old_row else return swap.status == :open and swap.proposer_id == user_id
    earlier = inside(earlier_row)
    earlier.status == :open
      and has_same_terms(earlier, swap)
      and may_end(after, album_id, swap, user_id)
  })
}

fn has_same_terms(earlier: Swap, later: Swap) -> Bool {
  earlier.proposer_id == later.proposer_id
    and earlier.partner_id == later.partner_id
    and earlier.trade == later.trade
    and earlier.message == later.message
}

fn may_end(db: State, album_id: Str, ended: Swap, user_id: Str) -> Bool {
  match ended.status {
    :open => false
    :accepted | :declined => user_id == ended.partner_id
    :withdrawn => user_id == ended.proposer_id
    :lapsed => has_lost_a_collector(db, album_id, ended)
      or (ended.involves(user_id) and not is_possible(db, album_id, ended))
    :expired => true  // `weeks_are_kept` says when.
  }
}

fn has_lost_a_collector(db: State, album_id: Str, swap: Swap) -> Bool {
  not db.collections.has((album_id, swap.proposer_id))
    or not db.collections.has((album_id, swap.partner_id))
}

fn is_possible(db: State, album_id: Str, swap: Swap) -> Bool {
  db.collections.get((album_id, swap.proposer_id)) is some(proposers)
    and db.collections.get((album_id, swap.partner_id)) is some(partners)
    and swap.trade.is_possible(inside(proposers), inside(partners))
}

// A swap's week runs from the change that proposes it. This doesn't call `Swap.expires_at`, so that
// a mistake in that would break the rule.
pub fn weeks_are_kept(before: State, after: State, now: Moment) -> Bool {
  after.swaps.all_changes(before.swaps, (_, old_row, new_row) => {
    row = new_row else return true
    earlier_row = old_row else return inside(row).changed_at == now
    is_week_up = now >= inside(earlier_row).changed_at + 168h
    match inside(row).status {
      :accepted => not is_week_up
      :expired => is_week_up
      else => true
    }
  })
}

pub fn proposals_are_possible(before: State, after: State) -> Bool {
  after.swaps.all_changes(before.swaps, (key, old_row, new_row) => {
    (none, some(row)) = (old_row, new_row) else return true
    is_possible(after, key.0, inside(row))
  })
}

pub fn proposals_respect_holds(before: State, after: State) -> Bool {
  after.swaps.all_changes(before.swaps, (key, old_row, new_row) => {
    (none, some(row)) = (old_row, new_row) else return true
    Swap { proposer_id, partner_id, trade, .. } = inside(row)
    takes_nothing_held(after, key.0, proposer_id, partner_id, trade)
      and takes_nothing_held(after, key.0, partner_id, proposer_id, trade.reversed())
  })
}

// This doesn't use `Holds`, so that a mistake in that would break the rule.
fn takes_nothing_held(
  db: State,
  album_id: Str,
  collector_id: Str,
  partner_id: Str,
  side: Trade,
) -> Bool {
  claim result
    == (stock_of(db, album_id, collector_id, partner_id) is some(stock)
      and stock.leaves_room_for(side))

  row = db.collections.get((album_id, collector_id)) else return false
  keys = db.open_swap_keys(album_id, collector_id)
  var others = List<Trade>()
  for done, key in keys {
    invariant identical(others, other_swaps.sides_at(db, keys[..done], collector_id, partner_id))

    stored = db.swaps.get(key) else panic("the index only lists swaps that are saved")
    swap = inside(stored)
    if not swap.involves(partner_id) { others.push(swap.trade_for(collector_id)) }
  }

  prove identical(others, other_swaps.sides_at(db, keys, collector_id, partner_id))
  leaves_room(inside(row), others, side)
}

fn leaves_room(mine: Collection, others: [Trade], side: Trade) -> Bool {
  claim result == Stock { collection: mine, sides: others }.leaves_room_for(side)

  side.gives.all(it => mine.count(it) - 1 > others.count(other => other.gives.has(it)))
    and side.gets.all(it => others.count(other => other.gets.has(it)) == 0)
}

// A new swap is the best that its two collectors' free stickers allow, given the spares of their
// whole album.
pub spec fn proposals_are_best(before: State, after: State) -> Bool {
  every key: AlbumKey {
    if before.swaps.row(key) is none and after.swaps.row(key) is some(row) {
      is_best_in(after, key.0, inside(row).proposer_id, inside(row).partner_id, inside(row).trade)
    }
  }
}

pub spec fn is_best_in(
  db: State,
  album_id: Str,
  proposer_id: Str,
  partner_id: Str,
  trade: Trade,
) -> Bool {
  stock_of(db, album_id, proposer_id, partner_id) is some(proposers)
    and stock_of(db, album_id, partner_id, proposer_id) is some(partners)
    and matching.is_best(trade, proposers, partners, db.group_in(album_id))
}

// A swap is only accepted while it suits both collectors, and the same change updates them both.
pub fn acceptance_updates_both(before: State, after: State) -> Bool {
  after.swaps.all_changes(before.swaps, (key, _, new_row) => {
    row = new_row else return true
    swap = inside(row)
    if swap.status != :accepted { return true }
    has_received(before, after, (key.0, swap.proposer_id), swap.trade)
      and has_received(before, after, (key.0, swap.partner_id), swap.trade.reversed())
  })
}

pub fn has_received(before: State, after: State, key: AlbumKey, side: Trade) -> Bool {
  before.collections.get(key) is some(old_row)
    and after.collections.get(key) is some(new_row)
    and side.suits(inside(old_row))
    and side.gets.all(sticker => not inside(new_row).needs(sticker))
}

// The rule above takes each swap alone, and a change may accept several of a collector's. This says
// what they come to together, so that one update of an album can't pass for two like swaps.
pub fn acceptances_add_up(before: State, after: State) -> Bool {
  claim if adds_up(before, after) { result }

  if accepts_nothing(before, after) { return true }  // so that a tap reads no swaps for this
  after.collections.all_changes(before.collections, (key, _, _) => has_traded(before, after, key))
}

fn accepts_nothing(before: State, after: State) -> Bool {
  after.swaps.all_changes(before.swaps, (key, _, _) => not is_accepted(after, key))
}

// This doesn't use `Trade.applied_to`, so that a mistake in that would break the rule.
fn has_traded(before: State, after: State, collector: AlbumKey) -> Bool {
  claim if every sticker: Sticker { adds_up_at(before, after, collector, sticker) } { result }

  sides = accepted_sides(before, after, collector)
  if sides.is_empty() { return true }
  old_row = before.collections.get(collector) else return true
  new_row = after.collections.get(collector) else return true
  (was, now) = (inside(old_row), inside(new_row))
  prove every sticker: Sticker {
    if adds_up_at(before, after, collector, sticker) { count_is_right(was, now, sides, sticker) }
  }

  stickers.up_to(max_sticker).all(sticker => count_is_right(was, now, sides, sticker))
}

fn count_is_right(was: Collection, now: Collection, sides: [Trade], sticker: Sticker) -> Bool {
  given = sides.count(side => side.gives.has(sticker))
  got = sides.count(side => side.gets.has(sticker))
  now.count(sticker) == was.count(sticker) - given + got
    and (given == 0 or given < was.count(sticker))
    and got <= 1
}

// The collector's own side of each swap of theirs that this change accepts.
fn accepted_sides(before: State, after: State, collector: AlbumKey) -> List<Trade> {
  claim every sticker: Sticker {
    result.count(it => it.gives.has(sticker))
        == times_moved(before, after, collector, sticker, true)
      and result.count(it => it.gets.has(sticker))
        == times_moved(before, after, collector, sticker, false)
  }

  keys = before.open_swap_keys(collector.0, collector.1)
  var sides = List<Trade>()
  for done, key in keys {
    invariant every sticker: Sticker {
      sides.count(it => it.gives.has(sticker))
          == keys[..done].count(it => moves(after, it, collector.1, sticker, true))
        and sides.count(it => it.gets.has(sticker))
          == keys[..done].count(it => moves(after, it, collector.1, sticker, false))
    }

    if after.swaps.get(key) is some(row) and inside(row).status == :accepted {
      sides.push(inside(row).trade_for(collector.1))
    }
  }

  sides
}

// Every count differs by just the swaps that were accepted, and not by anything else.
pub spec fn adds_up(before: State, after: State) -> Bool {
  every collector: AlbumKey {
    every sticker: Sticker { adds_up_at(before, after, collector, sticker) }
  }
}

pub spec fn adds_up_at(before: State, after: State, collector: AlbumKey, sticker: Sticker) -> Bool {
  (was, now) = (before.copies_at(collector, sticker), after.copies_at(collector, sticker))
  given = times_moved(before, after, collector, sticker, true)
  got = times_moved(before, after, collector, sticker, false)
  now == was - given + got
    and if was == 0 { given == 0 and got <= 1 } else { given < was and got == 0 }
}

// How many of the swaps that were accepted have the collector giving this sticker, or getting it.
pub spec fn times_moved(
  before: State,
  after: State,
  collector: AlbumKey,
  sticker: Sticker,
  is_giver: Bool,
) -> Int {
  before.open_keys_of(collector.0, collector.1)
    .count(key => moves(after, key, collector.1, sticker, is_giver))
}

pub spec fn moves(
  db: State,
  key: AlbumKey,
  collector_id: Str,
  sticker: Sticker,
  is_giver: Bool,
) -> Bool {
  row = db.swaps.row(key) else return false
  side = inside(row).trade_for(collector_id)
  inside(row).status == :accepted
    and if is_giver { side.gives.has(sticker) } else { side.gets.has(sticker) }
}

// A change that accepts a swap leaves as many copies of each sticker as there were before it.
pub spec fn acceptance_keeps_totals(before: State, after: State) -> Bool {
  every key: AlbumKey {
    if is_accepted(after, key) and not is_accepted(before, key) {
      every sticker: Sticker { copies_in(after, sticker) == copies_in(before, sticker) }
    }
  }
}

pub spec fn copies_in(db: State, sticker: Sticker) -> Int {
  db.collections.sum(row => inside(row).count(sticker))
}

// Whether this change accepts a swap that the collector proposed.
pub fn accepts_offer_from(before: State, after: State, album_id: Str, collector_id: Str) -> Bool {
  // The proof about `accept` needs to know that the index misses no such swap.
  claim every id: Text {
    if is_offer_from(before, (album_id, id), collector_id) and is_accepted(after, (album_id, id)) {
      result
    }
  }

  open_keys = before.open_swap_keys(album_id, collector_id)
  open_keys.any(key => is_offer_from(before, key, collector_id) and is_accepted(after, key))
}

fn is_offer_from(db: State, key: AlbumKey, collector_id: Str) -> Bool {
  db.swaps.get(key) is some(row)
    and inside(row).status == :open
    and inside(row).proposer_id == collector_id
}

pub fn is_accepted(db: State, key: AlbumKey) -> Bool {
  db.swaps.get(key) is some(row) and inside(row).status == :accepted
}

// Nothing differs between the two, except that some of this collector's open swaps have lapsed.
pub spec fn only_lapses_swaps_of(
  before: State,
  after: State,
  album_id: Str,
  collector_id: Str,
) -> Bool {
  identical(after.albums, before.albums)
    and identical(after.collections, before.collections)
    and every key: AlbumKey {
      identical(after.swaps.row(key), before.swaps.row(key))
        or (before.swaps.row(key) is some(was)
          and after.swaps.row(key) is some(row)
          and key.0 == album_id
          and row.owner == album_id
          and inside(was).involves(collector_id)
          and has_lapsed(inside(was), inside(row)))
    }
}

spec fn has_lapsed(earlier: Swap, later: Swap) -> Bool {
  earlier.status == :open and later.status == :lapsed and has_same_terms(earlier, later)
}
