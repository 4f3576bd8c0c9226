// The rules about what a new swap lists, which `State.rules` applies to every change.
import ../share/stickers { Collection }
import ./holds { Stock }
import ./matching
import ./other_swaps { stock_of }
import ./rules { inside }
import ./state { AlbumKey, State, Swap }
import ./swap_rules { is_possible }
import ./trade { Trade }

pub fn proposals_are_possible(before: State, after: State) -> Bool {
  after.swaps.all_changes(before.swaps, (key, old_row, new_row) => {
    (none, some(row)) = (old_row, new_row) else return true
    is_possible(after, key.0, inside(row))
  })
}

pub fn proposals_respect_holds(before: State, after: State) -> Bool {
  after.swaps.all_changes(before.swaps, (key, old_row, new_row) => {
    (none, some(row)) = (old_row, new_row) else return true
    Swap { proposer_id, partner_id, trade, .. } = inside(row)
    takes_nothing_held(after, key.0, proposer_id, partner_id, trade)
      and takes_nothing_held(after, key.0, partner_id, proposer_id, trade.reversed())
  })
}

// This doesn't use `Holds`, so that a mistake in that would break the rule.
fn takes_nothing_held(
  db: State,
  album_id: Str,
  collector_id: Str,
  partner_id: Str,
  side: Trade,
) -> Bool {
  claim result
    == (stock_of(db, album_id, collector_id, partner_id) is some(stock)
      and stock.leaves_room_for(side))

  row = db.collections.get((album_id, collector_id)) else return false
  keys = db.open_swap_keys(album_id, collector_id)
  var others = List<Trade>()
  for done, key in keys {
    invariant identical(others, other_swaps.sides_at(db, keys[..done], collector_id, partner_id))

    stored = db.swaps.get(key) else panic("the index only lists swaps that are saved")
    swap = inside(stored)
    if not swap.involves(partner_id) { others.push(swap.trade_for(collector_id)) }
  }

  prove identical(others, other_swaps.sides_at(db, keys, collector_id, partner_id))
  leaves_room(inside(row), others, side)
}

fn leaves_room(mine: Collection, others: [Trade], side: Trade) -> Bool {
  claim result == Stock { collection: mine, sides: others }.leaves_room_for(side)

  side.gives.all(it => mine.count(it) - 1 > others.count(other => other.gives.has(it)))
    and side.gets.all(it => others.count(other => other.gets.has(it)) == 0)
}

// A new swap is the best that its two collectors' free stickers allow, given the spares of their
// whole album.
pub spec fn proposals_are_best(before: State, after: State) -> Bool {
  every key: AlbumKey {
    if before.swaps.row(key) is none and after.swaps.row(key) is some(row) {
      is_best_in(after, key.0, inside(row).proposer_id, inside(row).partner_id, inside(row).trade)
    }
  }
}

pub spec fn is_best_in(
  db: State,
  album_id: Str,
  proposer_id: Str,
  partner_id: Str,
  trade: Trade,
) -> Bool {
  stock_of(db, album_id, proposer_id, partner_id) is some(proposers)
    and stock_of(db, album_id, partner_id, proposer_id) is some(partners)
    and matching.is_best(trade, proposers, partners, db.group_in(album_id))
}
