// The guards that `State.invariants` puts on swaps.
import ./rules { inside }
import ./state { AlbumKey, State }
import ./valid_state

pub fn swaps_have_albums(before: State, after: State) -> Bool {
  after.swaps.all_changes(before.swaps, (key, _, _) => has_its_album(after, key))
    and after.albums.all_changes(before.albums, (id, _, new_album) => {
      new_album is not none or after.swaps.count_under(id) == 0
    })
}

fn has_its_album(db: State, key: AlbumKey) -> Bool {
  row = db.swaps.get(key) else return true
  row.owner == key.0 and db.albums.has(key.0)
}

// This can be broken by saving a swap, or by removing a collector.
pub fn open_swaps_have_collectors(before: State, after: State) -> Bool {
  after.swaps.all_changes(before.swaps, (key, _, _) => has_its_collectors(after, key))
    and after.collections.all_changes(before.collections, (key, _, new_row) => {
      new_row is not none or after.swaps.count_by(it => it.open, key) == 0
    })
}

fn has_its_collectors(db: State, key: AlbumKey) -> Bool {
  row = db.swaps.get(key) else return true
  swap = inside(row)
  if swap.status != :open { return true }
  db.collections.has((key.0, swap.proposer_id)) and db.collections.has((key.0, swap.partner_id))
}

pub fn open_swaps_have_no_twins(before: State, after: State) -> Bool {
  after.swaps.all_changes(before.swaps, (key, _, _) => has_no_twin(after, key))
}

fn has_no_twin(db: State, key: AlbumKey) -> Bool {
  claim if result { valid_state.is_only_one_for_its_pair(db, key) }

  row = db.swaps.get(key) else return true
  swap = inside(row)
  if swap.status != :open { return true }
  partners_keys = Set.of(db.open_swap_keys(key.0, swap.partner_id))
  db.open_swap_keys(key.0, swap.proposer_id)
    .all(other => other == key or not partners_keys.has(other))
}

pub fn all_rows_pass(db: State) -> Bool {
  claim if result { valid_state.has_valid_swaps(db) }

  db.swaps.all().keys().all(key => passes(db, key))
}

fn passes(db: State, key: AlbumKey) -> Bool {
  claim if result { valid_state.is_valid_swap(db, key) }

  has_its_album(db, key) and has_its_collectors(db, key) and has_no_twin(db, key)
}
