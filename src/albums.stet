// Setting up an album, joining one by its link, and the albums that someone is in.
import server/backend { Tx, User }
import ../share/stickers { Collection, Progress, Sticker }
import ./access { Viewer }
import ./account
import ./disabled
import ./names
import ./open_swaps
import ./quotas
import ./state { Album, AlbumSize, Note, State, Title }

// The part of an album that its organizer types in.
pub data Details { title: Title, size: AlbumSize, note: Note = "" }

pub fn details_of(album: Album) -> Details {
  Details { title: album.title, size: album.size, note: album.note }
}

// An album as one of its collectors sees it. Only the organizer gets the `invite_code`.
pub data Summary {
  key id: Text,
  details: Details,
  organizer: Text,
  is_organizer: Bool,
  invite_code: Text?,
  collector_count: Int,
  progress: Progress,
  swaps_to_answer: Int,  // including any that no longer work
}

fn summarize(db: State, viewer: Viewer) -> Summary {
  claim if succeeds and result.invite_code is not none { viewer.album.organizer_id == viewer.id }

  Summary {
    id: viewer.album_id,
    details: details_of(viewer.album),
    organizer: account.name_of(db, viewer.album.organizer_id),
    is_organizer: viewer.is_organizer(),
    invite_code: viewer.invite_code(),
    collector_count: db.collections.count_under(viewer.album_id),
    progress: viewer.own_collection(db).progress(viewer.album.size),
    swaps_to_answer: open_swaps.all(db, viewer).count(swap => swap.is_incoming),
  }
}

export query mine(user: User, db: State) -> List<Summary> {
  access.own_album_ids(db, user).map(id => summarize(db, access.viewer(db, user, id)))
}

export query summary(user: User, db: State, album_id: Text) -> Summary {
  summarize(db, access.viewer(db, user, album_id))
}

// Whoever sets up an album is its organizer, and its first collector. Returns the album's id.
export mutation create(user: User, edit db: State, edit tx: Tx, details: Details) -> Text {
  (id, invite_code) = (tx.new_id(), tx.new_id())
  Details { title, size, note } = details
  db.albums.insert(id, Album { title, size, note, organizer_id: user.id, invite_code })
  add_collector(edit db, id, user.id)
  id
}

fn add_collector(edit db: State, album_id: Str, collector_id: Str) {
  db.put_collection(album_id, collector_id, Collection {})
  quotas.check_albums(db, collector_id)
  names.check_not_taken(db, album_id, collector_id)
}

// What someone with an album's link is shown before they join.
pub data Invitation {
  title: Text,
  size: Int,
  organizer: Text,
  collector_count: Int,
  has_joined: Bool,
}

export query invitation(user: User, db: State, code: Text) -> Invitation {
  (id, album) = access.invited_to(db, code)
  Invitation {
    title: album.title,
    size: album.size,
    organizer: account.name_of(db, album.organizer_id),
    collector_count: db.collections.count_under(id),
    has_joined: db.collections.has((id, user.id)),
  }
}

// Returns the album's id. Someone who has already joined keeps their stickers.
export mutation join(user: User, edit db: State, edit tx: Tx, code: Text) -> Text {
  claim if succeeds { (old db).albums.row(result)?.invite_code == code }
  claim if succeeds {
    db.collections.differs_only_at((old db).collections, (result, user.id))
  }

  claim if succeeds {
    db.collection_at((result, user.id)) is not none and every sticker: Sticker {
      db.copies_at((result, user.id), sticker) == (old db).copies_at((result, user.id), sticker)
    }
  }

  (id, album) = access.invited_to(db, code)
  if not db.collections.has((id, user.id)) {
    disabled.check_enabled(db, tx.members, album.organizer_id, "nobody can join their album")
    add_collector(edit db, id, user.id)
  }

  id
}

export mutation leave(user: User, edit db: State, edit tx: Tx, album_id: Text) {
  claim if succeeds { db.has_lost_only(old db, (album_id, user.id)) }

  viewer = access.viewer(db, user, album_id)
  viewer.take_out(edit db, user.id, tx.now)
}
