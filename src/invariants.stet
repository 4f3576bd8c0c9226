// The guards that `State.invariants` applies. valid_state.stet says what they add up to.
import ./rules { inside }
import ./state { AlbumKey, State }
import ./valid_state

// ## Albums and collections

pub fn collections_have_albums(before: State, after: State) -> Bool {
  after.collections.all_changes(before.collections, (key, _, _) => is_in_an_album(after, key))
    and after.albums.all_changes(before.albums, (id, _, new_album) => {
      new_album is not none or after.collections.count_under(id) == 0
    })
}

fn is_in_an_album(db: State, key: AlbumKey) -> Bool {
  row = db.collections.get(key) else return true
  row.owner == key.0 and db.albums.has(key.0)
}

pub fn organizers_are_collectors(before: State, after: State) -> Bool {
  after.albums.all_changes(before.albums, (id, _, _) => has_its_organizer(after, id))
    and after.collections.all_changes(
      before.collections,
      (key, _, _) => has_its_organizer(after, key.0),
    )
}

fn has_its_organizer(db: State, album_id: Str) -> Bool {
  album = db.albums.get(album_id) else return true
  db.collections.has((album_id, album.organizer_id))
}

// This can be broken by saving a collection, or by making an album smaller.
pub fn stickers_are_in_albums(before: State, after: State) -> Bool {
  after.collections.all_changes(before.collections, (key, _, _) => fits_its_album(after, key))
    and after.albums.all_changes(before.albums, (id, _, _) => {
      after.collections.all().under(id).keys().all(key => fits_its_album(after, key))
    })
}

fn fits_its_album(db: State, key: AlbumKey) -> Bool {
  (some(row), some(album)) = (db.collections.get(key), db.albums.get(key.0)) else return true
  inside(row).highest() <= album.size
}

// ## Swaps

pub fn swaps_have_albums(before: State, after: State) -> Bool {
  after.swaps.all_changes(before.swaps, (key, _, _) => has_its_album(after, key))
    and after.albums.all_changes(before.albums, (id, _, new_album) => {
      new_album is not none or after.swaps.count_under(id) == 0
    })
}

fn has_its_album(db: State, key: AlbumKey) -> Bool {
  row = db.swaps.get(key) else return true
  row.owner == key.0 and db.albums.has(key.0)
}

// This can be broken by saving a swap, or by removing a collector.
pub fn open_swaps_have_collectors(before: State, after: State) -> Bool {
  after.swaps.all_changes(before.swaps, (key, _, _) => has_its_collectors(after, key))
    and after.collections.all_changes(before.collections, (key, _, new_row) => {
      new_row is not none or after.swaps.count_by(it => it.open, key) == 0
    })
}

fn has_its_collectors(db: State, key: AlbumKey) -> Bool {
  row = db.swaps.get(key) else return true
  swap = inside(row)
  if swap.status != :open { return true }
  db.collections.has((key.0, swap.proposer_id)) and db.collections.has((key.0, swap.partner_id))
}

pub fn open_swaps_have_no_twins(before: State, after: State) -> Bool {
  after.swaps.all_changes(before.swaps, (key, _, _) => has_no_twin(after, key))
}

fn has_no_twin(db: State, key: AlbumKey) -> Bool {
  claim if result { valid_state.is_only_one_for_its_pair(db, key) }

  row = db.swaps.get(key) else return true
  swap = inside(row)
  if swap.status != :open { return true }
  partners_keys = Set.of(db.open_swap_keys(key.0, swap.partner_id))
  db.open_swap_keys(key.0, swap.proposer_id)
    .all(other => other == key or not partners_keys.has(other))
}

// ## At a start

pub fn all_rows_pass(db: State) -> Bool {
  claim if result { valid_state.is_valid(db) }

  db.albums.all().keys().all(id => has_its_organizer(db, id))
    and db.collections.all().keys().all(key => collection_passes(db, key))
    and db.swaps.all().keys().all(key => swap_passes(db, key))
}

fn collection_passes(db: State, key: AlbumKey) -> Bool {
  claim if result { valid_state.is_valid_collection(db, key) }

  is_in_an_album(db, key) and fits_its_album(db, key)
}

fn swap_passes(db: State, key: AlbumKey) -> Bool {
  claim if result { valid_state.is_valid_swap(db, key) }

  has_its_album(db, key) and has_its_collectors(db, key) and has_no_twin(db, key)
}
