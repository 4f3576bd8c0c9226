// Setting up an album.
import server/backend { Tx, User }
import ./state { Album, AlbumSize, Note, State, Title }

// The part of an album that its organizer types in.
pub data Details { title: Title, size: AlbumSize, note: Note = "" }

// Whoever sets up an album is its organizer. Returns the album's id.
export mutation create(_user: User, edit db: State, edit tx: Tx, details: Details) -> Text {
  id = tx.new_id()
  Details { title, size, note } = details
  db.albums.insert(id, Album { title, size, note, organizer_id: tx.user_id })
  id
}
