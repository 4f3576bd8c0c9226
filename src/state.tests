// These tests break each rule in `State.rules` on purpose. The mutations never do, so nothing else
// would notice if a rule were weakened or removed.

// Returns whether the rules let `user_id` make this edit, starting from a State in which Ann has
// one album.
fn is_allowed(user_id: Str, role: Int = 0, make_edit: fn(edit State)) -> Bool {
  var before = State {}
  before.albums.insert("cup", album_of("ann"))
  var after = copy before, tx = saved_state.fake_tx(user_id, Moment.epoch(), role)
  make_edit(edit after)
  saved_state.run_rules(before, after, edit tx)
  tx.broken_rule is none  // It's an Error, whose text() is the rule's message, or else its name.
}

test "only staff can set someone else's name" {
  expect is_allowed("ann", current => current.names.put("ann", "Ann"))
  expect not is_allowed("bo", current => current.names.put("ann", "Ann"))
  expect is_allowed("bo", Role.staff.rank(), current => current.names.put("ann", "Ann"))
}

fn album_of(organizer_id: Str, size: AlbumSize = 9) -> Album {
  Album { title: "Cup", size, note: "", organizer_id }
}

test "only its organizer changes an album" {
  who = each("ann", "bo")
  expect is_allowed(who, db => db.albums.put("new", album_of("ann"))) == (who == "ann")
  expect is_allowed(who, db => db.albums.put("cup", album_of("bo"))) == (who == "ann")
  expect is_allowed(who, db => db.albums.remove("cup")) == (who == "ann")
}
