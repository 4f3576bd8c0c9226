// The rules that every change to the saved data has to follow, whichever mutation made it.
// `State.rules` applies them.
import server/private_rows { Private }
import ./acceptance_rules
import ./state { State }

pub fn only_organizers_change_albums(before: State, after: State, user_id: Str) -> Bool {
  after.albums.all_changes(before.albums, (_, old_album, new_album) => {
    if old_album is some(album) { return album.organizer_id == user_id }
    new_album is some(album) and album.organizer_id == user_id
  })
}

pub fn only_owners_change_collections(before: State, after: State, user_id: Str) -> Bool {
  after.collections.all_changes(before.collections, (key, _, new_row) => {
    (album_id, collector_id) = key
    if collector_id == user_id { return true }
    if new_row is none { return before.albums.get(album_id)?.organizer_id == user_id }
    acceptance_rules.accepts_offer_from(before, after, album_id, collector_id)
  })
}

// A rule has to read every album's rows. A claim in main.stet keeps any query from using this.
pub fn inside<T>(stored: Private<T>) -> read T {
  from stored

  stored.read(private_rows.read_as(stored.owner)) else panic("its owner can read it")
}
