// These tests break each rule on purpose. The mutations never do, so nothing else would notice if a
// rule were weakened or removed.
import server/saved_state
import ../share/stickers { Copies, holding }
import ./roles { Role }
import ./state { Album, AlbumSize, Status, Swap }
import ./trade { trade_of }

// Ann organizes the album "cup", and Bo, Cy, Ed and Flo have joined it.
pub fn sample_state() -> State {
  var db = State {}
  for id in ["ann", "bo", "cy", "ed", "flo"] { db.names.put(id, id) }
  db.albums.insert("cup", album_of("ann"))
  db.put_collection("cup", "ann", holding([1, 1, 1]))
  db.put_collection("cup", "bo", holding([2, 0, 1]))
  db.put_collection("cup", "cy", holding([0, 3]))
  db.put_collection("cup", "ed", holding([2]))
  db.put_collection("cup", "flo", holding([0, 3]))
  db.put_swap("cup", "open", bos_offer())
  db.put_swap("cup", "from ed", Swap { ..bos_offer(), proposer_id: "ed" })
  db.put_swap("cup", "withdrawn", Swap { ..bos_offer(), status: :withdrawn })
  db.put_swap("cup", "last copy", Swap {
    ..bos_offer(),
    partner_id: "flo",
    trade: trade_of([3], [2]),
  })

  db
}

// The sample with its open swaps withdrawn, apart from those that are listed.
pub fn sample_with_open(kept_ids: [Str]) -> State {
  var db = sample_state()
  for id in ["open", "from ed", "last copy"] {
    if not kept_ids.has(id) { set_status(edit db, id, :withdrawn) }
  }

  db
}

pub fn bos_offer() -> Swap {
  Swap {
    proposer_id: "bo",
    partner_id: "cy",
    trade: trade_of([1], [2]),
    message: "",
    status: :open,
    changed_at: Moment.epoch(),
  }
}

pub fn album_of(organizer_id: Str, size: AlbumSize = 4, invite_code: Str = "code") -> Album {
  Album { title: "Cup", size, note: "", organizer_id, invite_code }
}

pub fn set_status(edit db: State, id: Str, status: Status) {
  swap = inside(db.swaps.get(("cup", id)) else panic("it's in the sample"))
  db.put_swap("cup", id, Swap { ..swap, status })
}

// Marks a swap as accepted, and gives Bo and Cy these collections.
pub fn force_accept(edit db: State, id: Str, bos: [Copies] = [1, 1, 1], cys: [Copies] = [1, 2]) {
  set_status(edit db, id, :accepted)
  db.put_collection("cup", "bo", holding(bos))
  db.put_collection("cup", "cy", holding(cys))
}

fn take_out_ed(edit db: State) {
  db.collections.remove(("cup", "ed"))
  set_status(edit db, "from ed", :lapsed)
}

// Returns the name of the rule that `user_id` would break by this edit, or else "allowed".
pub fn verdict(user_id: Str, role: Int = 0, make_edit: fn(edit State)) -> Text {
  verdict_from(sample_state(), user_id, role, Moment.epoch(), make_edit)
}

pub fn verdict_from(
  before: State,
  user_id: Str,
  role: Int = 0,
  now: Moment = Moment.epoch(),
  make_edit: fn(edit State),
) -> Text {
  var tx = saved_state.fake_tx(user_id, now, role)
  verdict_in(edit tx, before, make_edit)
}

// This is for a test that has set up accounts in `tx`.
pub fn verdict_in(edit tx: saved_state.Tx, before: State, make_edit: fn(edit State)) -> Text {
  var after = copy before
  make_edit(edit after)
  saved_state.run_rules(before, after, edit tx)
  if tx.broken_rule is some(rule) { "{rule.text()}" } else { "allowed" }
}

test "only staff can set someone else's name" {
  expect verdict("ann", db => db.names.put("ann", "Ann")) == "allowed"
  expect verdict("bo", db => db.names.put("ann", "Ann")) == "only staff can set someone else's name"
  expect verdict("bo", Role.staff.rank(), db => db.names.put("ann", "Ann")) == "allowed"
}

test "only its organizer changes an album" {
  (who, expected) = each(("ann", "allowed"), ("bo", "only its organizer changes an album"))
  expect verdict(who, db => db.albums.put("cup", album_of("bo"))) == expected
  expect verdict(who, db => {
    db.albums.put("new", album_of("ann", invite_code: "another"))
    db.put_collection("new", "ann", holding([]))
  }) == expected
}

test "nobody changes another's collection, though the organizer may remove it" {
  broken = "a collection only changes with its owner's consent"
  expect verdict("bo", db => db.put_collection("cup", "bo", holding([9]))) == "allowed"
  expect verdict(each("ann", "cy"), db => db.put_collection("cup", each("bo", "di"), holding([9])))
    == broken
  expect verdict(each("ann", "ed"), db => take_out_ed(edit db)) == "allowed"
  expect verdict("cy", db => take_out_ed(edit db)) == broken
}

test "a collection is in an album" {
  broken = "a collection is in an album"
  expect verdict("bo", db => db.put_collection("gone", "bo", holding([]))) == broken
  expect verdict("ann", db => db.albums.remove("cup")) == broken
}

test "an organizer is one of the album's collectors" {
  broken = "an organizer is one of the album's collectors"
  expect verdict("ann", db => db.collections.remove(("cup", "ann"))) == broken
  expect verdict("ann", db => db.albums.put("cup", album_of("di"))) == broken
}

test "every sticker is in its album" {
  broken = "every sticker is in its album"
  expect verdict("bo", db => db.put_collection("cup", "bo", holding([0, 0, 0, 1]))) == "allowed"
  expect verdict("bo", db => db.put_collection("cup", "bo", holding([0, 0, 0, 0, 1]))) == broken
  expect verdict("ann", db => db.albums.put("cup", album_of("ann", size: 3))) == "allowed"
  expect verdict("ann", db => db.albums.put("cup", album_of("ann", size: 2))) == broken
}
