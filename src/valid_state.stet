// What's true of the saved rows between any two changes. It's proved that a new server starts out
// valid, that every change keeps it so, and that `State.invariants` only lets a valid store start.
import ../share/stickers { Sticker }
import ./rules { inside }
import ./state { AlbumKey, State }

pub spec fn is_valid(db: State) -> Bool {
  every id: Text { is_valid_album(db, id) }
    and every key: AlbumKey { is_valid_collection(db, key) }
    and every key: AlbumKey { is_valid_swap(db, key) }
}

pub proof fn a_new_state_is_valid() { claim is_valid(State {}) }

spec fn is_valid_album(db: State, id: Str) -> Bool {
  album = db.albums.row(id) else return true
  db.collections.row((id, album.organizer_id)) is not none
}

pub spec fn is_valid_collection(db: State, key: AlbumKey) -> Bool {
  row = db.collections.row(key) else return true
  album = db.albums.row(key.0) else return false
  row.owner == key.0
    and every sticker: Sticker { sticker <= album.size or inside(row).count(sticker) == 0 }
}

pub spec fn is_valid_swap(db: State, key: AlbumKey) -> Bool {
  row = db.swaps.row(key) else return true
  row.owner == key.0
    and db.albums.row(key.0) is not none
    and has_both_collectors(db, key)
    and is_only_one_for_its_pair(db, key)
}

spec fn has_both_collectors(db: State, key: AlbumKey) -> Bool {
  swap = db.open_swap_at(key) else return true
  db.collections.row((key.0, swap.proposer_id)) is not none
    and db.collections.row((key.0, swap.partner_id)) is not none
}

pub spec fn is_only_one_for_its_pair(db: State, key: AlbumKey) -> Bool {
  swap = db.open_swap_at(key) else return true
  every other_key: AlbumKey {
    if other_key.0 == key.0 and other_key != key and db.open_swap_at(other_key) is some(other) {
      not (other.involves(swap.proposer_id) and other.involves(swap.partner_id))
    }
  }
}
