// What only an album's organizer can do. `State.rules` lets them erase anyone's stickers, so each
// mutation says whose it erases.
import calls { Edit, Seen }
import server/backend { Tx, User }
import ./access
import ./albums { Details, details_of }
import ./state { Album, AlbumKey, State }

export mutation update(
  user: User,
  edit db: State,
  album_id: Text,
  change: Edit<Details>,
) -> Details {
  claim identical(db.collections, (old db).collections)

  viewer = access.organizer(db, user, album_id)
  details = change.over(details_of(viewer.album))
  highest = viewer.group(db).values().map(collection => collection.highest()).max() else 0
  if details.size < highest {
    fail calls.invalid(
      "Someone has sticker {highest}, so the album can't be smaller than that.",
      field: "size",
    )
  }

  db.albums.put(album_id, Album {
    ..viewer.album,
    title: details.title,
    size: details.size,
    note: details.note,
  })

  details
}

export mutation replace_link(user: User, edit db: State, edit tx: Tx, album_id: Text) {
  claim identical(db.collections, (old db).collections)

  viewer = access.organizer(db, user, album_id)
  db.albums.put(album_id, Album { ..viewer.album, invite_code: tx.new_id() })
}

// This replaces the link too, or they could come straight back.
export mutation remove_collector(
  user: User,
  edit db: State,
  edit tx: Tx,
  album_id: Text,
  collector_id: Text,
) {
  claim if succeeds { db.has_lost_only(old db, (album_id, collector_id)) }

  viewer = access.organizer(db, user, album_id)
  viewer.take_out(edit db, collector_id, tx.now)
  db.albums.put(album_id, Album { ..viewer.album, invite_code: tx.new_id() })
}

export mutation hand_over(
  user: User,
  edit db: State,
  edit tx: Tx,
  album_id: Text,
  collector_id: Text,
) {
  claim if succeeds { db.albums.row(album_id)?.organizer_id == collector_id }
  claim identical(db.collections, (old db).collections)

  viewer = access.organizer(db, user, album_id)
  viewer.check_in_album(db, collector_id)
  if tx.members.get(collector_id)?.disabled != false {
    fail calls.invalid("That collector's account is disabled, so they couldn't run the album.")
  }

  db.albums.put(album_id, Album { ..viewer.album, organizer_id: collector_id })
}

// The organizer is told how many collectors this affects, so it's refused if that has changed.
export mutation delete(user: User, edit db: State, album_id: Text, collector_count: Seen<Int>) {
  claim if succeeds { db.albums.row(album_id) is none }
  claim every key: AlbumKey {
    key.0 == album_id or identical(db.collections.row(key), (old db).collections.row(key))
  }

  _ = access.organizer(db, user, album_id)
  collector_count.check_unchanged(
    db.collections.count_under(album_id),
    message: "Someone has just joined or left, so the album wasn't deleted.",
  )
  _ = db.swaps.remove_range(:under(album_id))
  _ = db.collections.remove_range(:under(album_id))
  db.albums.remove(album_id)
}
