// Collectors only see each other's names, so no two in an album may share one.
import calls
import unicode
import ../share/joining { name_taken }
import ./state { State, UserName }

const dot_above: Char = '\u{307}'

// Two names are the same if they have the same key. Languages pair i, I, ı and İ in different ways,
// so here they're all one letter.
pub fn key_of(name: Str) -> Text {
  var key = "", is_on_i = false

  // This has an İ as an i and a dot, which another accent may come between.
  for c in unicode.nfd(unicode.name_key(single_spaced(name))).chars {
    if unicode.mark_category(c) is none { is_on_i = c == 'i' or c == 'ı' }
    if c == 'ı' { key.push('i') } else if not (is_on_i and c == dot_above) { key.push_char(c) }
  }

  key
}

fn single_spaced(name: Str) -> Text { unicode.words(name).join(" ") }

pub fn set_first(edit db: State, id: Str, name: UserName) {
  db.names.insert(id, name)
  if not album_ids_of(db, id).is_empty() { panic("a new account is in no album") }
}

// Someone who only changes their capitals or spaces is never refused, even if they have a namesake.
pub fn set(edit db: State, id: Str, name: UserName) {
  claim if succeeds {
    every album_id: Text {
      every one: Text {
        every other: Text {
          if are_namesakes(db, album_id, one, other) { are_namesakes(old db, album_id, one, other) }
        }
      }
    }
  }

  is_same = db.names.get(id) is some(earlier) and key_of(earlier) == key_of(name)
  db.names.put(id, name)
  if is_same { return }
  for album_id in album_ids_of(db, id) { check_not_taken(db, album_id, id) }
}

// Call this after saving the collector's name or collection. A mutation that fails saves nothing.
pub fn check_not_taken(db: State, album_id: Str, id: Str) {
  claim succeeds == every other_id: Text { not are_namesakes(db, album_id, id, other_id) }

  if namesakes_in(db, album_id, id).is_empty() { return }
  name = db.names.get(id) else panic("a namesake has a name")
  album = db.albums.get(album_id) else panic("a collection is in an album")
  fail calls.invalid(
    "The name “{single_spaced(name)}” is taken in {album.title}. Try adding an initial."
  ).with_code(name_taken)
}

// Whether these are two collectors in the album who have the same name.
fn are_namesakes(db: State, album_id: Str, id: Str, other_id: Str) -> Bool {
  (some(name), some(other_name)) = (db.names.get(id), db.names.get(other_id)) else return false
  id != other_id
    and db.collections.has((album_id, id))
    and db.collections.has((album_id, other_id))
    and key_of(name) == key_of(other_name)
}

fn namesakes_in(db: State, album_id: Str, id: Str) -> List<Text> {
  claim every other_id: Text {
    result.has(other_id) == are_namesakes(db, album_id, id, other_id)
  }

  name = db.names.get(id) else return []
  everywhere = db.names.all_with_key(it => it.key, key_of(name)).keys()
  everywhere.filter(other_id => are_namesakes(db, album_id, id, other_id))
}

fn album_ids_of(db: State, id: Str) -> List<Text> {
  claim every album_id: Text { result.has(album_id) == db.collections.has((album_id, id)) }

  db.collections.all_with_key(it => it.collector, id).keys().map(key => key.0)
}

// `State.rules` applies this to every change. It isn't an invariant, since older rows may already
// have namesakes.
pub fn adds_no_namesake(before: State, after: State) -> Bool {
  after.collections.all_changes(before.collections, (key, old_row, _) => {
    old_row is not none or has_no_new_namesake(before, after, key.0, key.1)
  })
    and after.names.all_changes(before.names, (id, _, _) => {
      album_ids_of(after, id).all(album_id => has_no_new_namesake(before, after, album_id, id))
    })
}

fn has_no_new_namesake(before: State, after: State, album_id: Str, id: Str) -> Bool {
  claim result == every other_id: Text {
    if are_namesakes(after, album_id, id, other_id) {
      are_namesakes(before, album_id, id, other_id)
    }
  }

  namesakes_in(after, album_id, id).all(other_id => are_namesakes(before, album_id, id, other_id))
}
