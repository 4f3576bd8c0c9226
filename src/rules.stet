// The rules that every change to the saved data has to follow, whichever mutation made it.
// `State.rules` and `State.invariants` apply them.
import server/private_rows { Private }
import ./state { State }
import ./swap_rules

pub fn only_organizers_change_albums(before: State, after: State, user_id: Str) -> Bool {
  after.albums.all_changes(before.albums, (_, old_album, new_album) => {
    if old_album is some(album) { return album.organizer_id == user_id }
    new_album is some(album) and album.organizer_id == user_id
  })
}

pub fn only_owners_change_collections(before: State, after: State, user_id: Str) -> Bool {
  after.collections.all_changes(before.collections, (key, _, new_row) => {
    (album_id, collector_id) = key
    if collector_id == user_id { return true }
    if new_row is none { return before.albums.get(album_id)?.organizer_id == user_id }
    swap_rules.accepts_offer_from(before, after, album_id, collector_id)
  })
}

pub fn collections_have_albums(before: State, after: State) -> Bool {
  after.collections.all_changes(before.collections, (key, _, new_row) => {
    row = new_row else return true
    row.owner == key.0 and after.albums.has(key.0)
  })
    and after.albums.all_changes(before.albums, (id, _, new_album) => {
      new_album is not none or after.collections.count_under(id) == 0
    })
}

pub fn organizers_are_collectors(before: State, after: State) -> Bool {
  after.albums.all_changes(before.albums, (id, _, _) => has_its_organizer(after, id))
    and after.collections.all_changes(
      before.collections,
      (key, _, _) => has_its_organizer(after, key.0),
    )
}

fn has_its_organizer(db: State, album_id: Str) -> Bool {
  album = db.albums.get(album_id) else return true
  db.collections.has((album_id, album.organizer_id))
}

// This can be broken by saving a collection, or by making an album smaller.
pub fn stickers_are_in_albums(before: State, after: State) -> Bool {
  after.collections.all_changes(before.collections, (key, _, new_row) => {
    (some(row), some(album)) = (new_row, after.albums.get(key.0)) else return true
    inside(row).highest() <= album.size
  })
    and after.albums.all_changes(before.albums, (id, _, new_album) => {
      album = new_album else return true
      after.collections.all().under(id).values().all(row => inside(row).highest() <= album.size)
    })
}

// A rule has to read every album's rows. A claim in main.stet keeps any query from using this.
pub fn inside<T>(stored: Private<T>) -> read T {
  from stored

  stored.read(private_rows.read_as(stored.owner)) else panic("its owner can read it")
}
