import server/saved_state
import ../share/stickers { holding }
import ./rules { album_of, bos_offer, set_status }
import ./state { Swap, database }
import ./trade { trade_of }

// Gus organizes the album "cup", which Cy and Flo have joined, and he has made Cy an offer. This
// returns the rule that `user_id` would break by an edit, which is given Gus's id.
fn verdict(user_id: Str, is_gus_disabled: Bool, make_edit: fn(edit State, Str)) -> Text {
  var tx = saved_state.fake_tx(user_id, Moment.epoch())
  gus = members.add_account(edit tx, "gus@example.com", members.no_password(), database).id
  if is_gus_disabled {
    members.disable(edit tx, gus, members.allowed_by_app(), database)
  }

  var before = State {}
  before.albums.insert("cup", album_of(gus))
  before.put_collection("cup", gus, holding([2]))
  for id in ["cy", "flo"] { before.put_collection("cup", id, holding([0, 2])) }
  before.put_swap("cup", "open", Swap { ..bos_offer(), proposer_id: gus })

  var after = copy before
  make_edit(edit after, gus)
  saved_state.run_rules(before, after, edit tx)
  if tx.broken_rule is some(rule) { "{rule.text()}" } else { "allowed" }
}

test "no change proposes or accepts a swap with a disabled collector, though one can decline it" {
  (is_off, expected) = each(
    (false, "allowed"),
    (true, "no swap is proposed or accepted while a collector is disabled"),
  )
  expect verdict("cy", is_off, (db, gus) => {
    set_status(edit db, "open", :accepted)
    for id in [gus, "cy"] { db.put_collection("cup", id, holding([1, 1])) }
  }) == expected

  from_flo = Swap { ..bos_offer(), proposer_id: "flo", trade: trade_of([2], [1]) }
  expect verdict("flo", is_off, (db, gus) => {
    db.put_swap("cup", "new", Swap { ..from_flo, partner_id: gus })
  }) == expected

  expect verdict("cy", is_off, (db, _) => set_status(edit db, "open", :declined)) == "allowed"
}

test "no change puts someone in a disabled organizer's album, though those in it carry on" {
  (is_off, expected) =
    each((false, "allowed"), (true, "nobody joins an album while its organizer is disabled"))
  expect verdict("di", is_off, (db, _) => db.put_collection("cup", "di", holding([]))) == expected
  expect verdict("cy", is_off, (db, _) => db.put_collection("cup", "cy", holding([]))) == "allowed"
}
