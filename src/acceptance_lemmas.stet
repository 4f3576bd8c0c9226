// Why `accept` and `accept_all` keep the rules in acceptance_rules.stet. Nothing here runs.
//
// `State.rules` only sees the two ends of a change, and `accept_all` calls `accept` in a loop. So
// `accepts_one` says what one call does, and `accepts_some` what any run of them does, which is
// enough for the rules. `none_at_first` and `one_more` get from the first to the second, by
// induction.
import server/backend { Tx }
import ../share/stickers { Sticker }
import ./acceptance_rules {
  Direction, adds_up, copies_in, fills_gaps_from_spares, moves, times_moved,
}
import ./disabled { is_disabled }
import ./rules { inside }
import ./state { AlbumKey, State, Swap }
import ./trade { Trade }
import ./valid_state { is_valid }

// Nothing differs between the two, except that `user_id` has accepted this swap.
pub spec fn accepts_one(before: State, after: State, tx: Tx, user_id: Str, key: AlbumKey) -> Bool {
  keeps_the_rest(before, after)
    and is_rightly_accepted(before, after, tx, user_id, key)
    and after.swaps.differs_only_at(before.swaps, key)
    and before.open_swap_at(key) is some(swap)
    and every collector: AlbumKey {
      if collector.0 == key.0 and swap.involves(collector.1) {
        changes_by_just(before, after, collector, swap.trade_for(collector.1))
      } else {
        identical(after.collections.row(collector), before.collections.row(collector))
      }
    }
}

// The same, for any number of swaps.
pub spec fn accepts_some(before: State, after: State, tx: Tx, user_id: Str) -> Bool {
  keeps_the_rest(before, after)
    and every key: AlbumKey { is_same_or_accepted(before, after, tx, user_id, key) }
    and every collector: AlbumKey { is_same_or_has_swapped(before, after, user_id, collector) }
    and adds_up(before, after)
}

pub spec fn keeps_the_rest(before: State, after: State) -> Bool {
  identical(after.names, before.names)
    and identical(after.albums, before.albums)
    and every key: AlbumKey { after.collections.has(key) == before.collections.has(key) }
    and every sticker: Sticker { copies_in(after, sticker) == copies_in(before, sticker) }
    and if is_valid(before) { is_valid(after) }
}

pub spec fn is_rightly_accepted(
  before: State,
  after: State,
  tx: Tx,
  user_id: Str,
  key: AlbumKey,
) -> Bool {
  before.open_swap_at(key) is some(swap)
    and after.swaps.row(key) is some(row)
    and row.owner == key.0
    and identical(inside(row), Swap { ..swap, status: :accepted, changed_at: tx.now })
    and swap.partner_id == user_id
    and tx.now < swap.changed_at + 168h
    and not is_disabled(tx.members, swap.proposer_id)
    and not is_disabled(tx.members, swap.partner_id)
    and fills_gaps_from_spares(before, after, (key.0, swap.proposer_id), swap.trade)
    and fills_gaps_from_spares(before, after, (key.0, swap.partner_id), swap.trade.reversed())
}

// Whether the collector's counts differ by this side of one swap, and by nothing else. That's only
// true across one call of `accept`. `adds_up` says the like of several.
pub spec fn changes_by_just(before: State, after: State, collector: AlbumKey, side: Trade) -> Bool {
  every sticker: Sticker {
    (was, now) = (before.copies_at(collector, sticker), after.copies_at(collector, sticker))
    if side.gives.has(sticker) {
      was > 1 and now == was - 1 and not side.gets.has(sticker)
    } else if side.gets.has(sticker) {
      was == 0 and now == 1
    } else {
      now == was
    }
  }
}

spec fn is_same_or_accepted(
  before: State,
  after: State,
  tx: Tx,
  user_id: Str,
  key: AlbumKey,
) -> Bool {
  identical(after.swaps.row(key), before.swaps.row(key))
    or is_rightly_accepted(before, after, tx, user_id, key)
}

spec fn is_same_or_has_swapped(
  before: State,
  after: State,
  user_id: Str,
  collector: AlbumKey,
) -> Bool {
  collector.1 == user_id
    or identical(after.collections.row(collector), before.collections.row(collector))
    or any id: Text {
      before.open_swap_at((collector.0, id))?.proposer_id == collector.1
        and acceptance_rules.is_accepted(after, (collector.0, id))
    }
}

// Nobody has gained a spare, or a gap. So a swap that's impossible at `before` still is.
pub spec fn opens_nothing_up(before: State, after: State) -> Bool {
  every collector: AlbumKey {
    every sticker: Sticker {
      (was, now) = (before.copies_at(collector, sticker), after.copies_at(collector, sticker))
      if was == 0 { now <= 1 } else { 1 <= now <= was }
    }
  }
}

pub proof fn none_at_first(db: State, tx: Tx, user_id: Str) {
  claim accepts_some(db, db, tx, user_id)

  prove every collector: AlbumKey {
    every sticker: Sticker {
      times_moved(db, db, collector, sticker, :given) == 0
        and times_moved(db, db, collector, sticker, :got) == 0
    }
  }
}

pub proof fn one_more(
  start: State,
  before: State,
  after: State,
  tx: Tx,
  user_id: Str,
  key: AlbumKey,
) {
  require accepts_some(start, before, tx, user_id), accepts_one(before, after, tx, user_id, key)
  claim accepts_some(start, after, tx, user_id)
  claim opens_nothing_up(before, after)

  prove is_same_or_accepted(start, before, tx, user_id, key)
  prove identical(before.swaps.row(key), start.swaps.row(key))
  prove opens_nothing_up(start, before)
  prove opens_nothing_up(before, after)
  prove is_rightly_accepted(start, after, tx, user_id, key)
  prove every other: AlbumKey { is_same_or_accepted(start, after, tx, user_id, other) } by {
    prove is_same_or_accepted(start, before, tx, user_id, other)
  }

  prove every collector: AlbumKey { is_same_or_has_swapped(start, after, user_id, collector) } by {
    prove is_same_or_has_swapped(start, before, user_id, collector)
  }

  prove every collector: AlbumKey {
    every sticker: Sticker {
      acceptance_rules.adds_up_at(start, after, collector, sticker)
    }
  } by {
    prove acceptance_rules.adds_up_at(start, before, collector, sticker)
    counts_once(start, before, after, key, collector, sticker, :given)
    counts_once(start, before, after, key, collector, sticker, :got)
  }
}

// Accepting the swap at `key` adds just that swap to what has moved since `start`.
proof fn counts_once(
  start: State,
  before: State,
  after: State,
  key: AlbumKey,
  collector: AlbumKey,
  sticker: Sticker,
  direction: Direction,
) {
  require after.swaps.differs_only_at(before.swaps, key), before.open_swap_at(key) is not none

  spec keys = start.open_keys_of(collector.0, collector.1)
  claim times_moved(start, after, collector, sticker, direction)
    == times_moved(start, before, collector, sticker, direction)
      + Int(keys.has(key) and moves(after, key, collector.1, sticker, direction))

  if keys.find(key) is some(at) {
    count_differs_at(
      keys,
      at,
      it => moves(after, it, collector.1, sticker, direction),
      it => moves(before, it, collector.1, sticker, direction),
    )
  } else {
    count_same(
      keys,
      it => moves(after, it, collector.1, sticker, direction),
      it => moves(before, it, collector.1, sticker, direction),
    )
  }
}
