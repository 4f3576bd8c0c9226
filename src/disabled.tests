import calls { Seen }
import test_tabs
import server/saved_state
import server/scenarios
import ../share/stickers { holding }
import ./account { joined, signed_in }
import ./albums
import ./collecting
import ./main { play }
import ./offers
import ./organizing
import ./partners
import ./people { invited }
import ./rules { album_of, bos_offer, set_status, verdict_in }
import ./scenes {
  Club, club, collector, disable, enable, offer, open_screen, partner_id, race, set_up_album,
  stickers_of, type_in,
}
import ./state { Swap, database }
import ./swaps { Terms }
import ./trade { trade_of }

// Gus organizes the album "cup", which Cy and Flo have joined, and he has made Cy an offer. This
// returns the rule that `user_id` would break by an edit, which is given Gus's id.
fn verdict_with_gus(user_id: Str, is_gus_disabled: Bool, make_edit: fn(edit State, Str)) -> Text {
  var tx = saved_state.fake_tx(user_id, Moment.epoch())
  gus = members.add_account(edit tx, "gus@example.com", members.no_password(), database).id
  if is_gus_disabled {
    members.disable(edit tx, gus, members.allowed_by_app(), database)
  }

  var before = State {}
  before.albums.insert("cup", album_of(gus))
  before.put_collection("cup", gus, holding([3]))
  before.put_collection("cup", "cy", holding([0, 2]))
  before.put_collection("cup", "flo", holding([0, 0, 2]))
  before.put_swap("cup", "open", Swap { ..bos_offer(), proposer_id: gus })
  verdict_in(edit tx, before, db => make_edit(edit db, gus))
}

test "no change proposes or accepts a swap with a disabled collector, though one can decline it" {
  (is_off, expected) = each(
    (false, "allowed"),
    (true, "no swap is proposed or accepted while a collector is disabled"),
  )
  expect verdict_with_gus("cy", is_off, (db, gus) => {
    set_status(edit db, "open", :accepted)
    db.put_collection("cup", gus, holding([2, 1]))
    db.put_collection("cup", "cy", holding([1, 1]))
  }) == expected

  from_flo = Swap { ..bos_offer(), proposer_id: "flo", trade: trade_of([3], [1]) }
  expect verdict_with_gus("flo", is_off, (db, gus) => {
    db.put_swap("cup", "new", Swap { ..from_flo, partner_id: gus })
  }) == expected

  expect verdict_with_gus("cy", is_off, (db, _) => set_status(edit db, "open", :declined))
    == "allowed"
}

test "no change puts someone in a disabled organizer's album, though those in it carry on" {
  (is_off, expected) =
    each((false, "allowed"), (true, "nobody joins an album while its organizer is disabled"))
  expect verdict_with_gus("di", is_off, (db, _) => db.put_collection("cup", "di", holding([])))
    == expected
  expect verdict_with_gus("cy", is_off, (db, _) => db.put_collection("cup", "cy", holding([])))
    == "allowed"
}

// ## On the server

test "a disabled organizer's offer and link don't work until she's enabled"
    with scenarios, test_tabs {
  play(() => {
    ann = joined("ann")
    album = set_up_album(ann, size: 30)
    type_in(ann, album, :add, "1x2")
    bo = collector("bo", album, "2x2")
    id = offer(ann, album, "bo")
    slots = bo.send(Server.collecting.slots(album.id))
    disable("ann")

    bos = open_screen(bo, album, :my_swaps)
    bos.click("Accept ann's swap")
    bos.click("Swap")
    expect bo.send(Server.offers.open(album.id)).map(it => it.id) == [id]
    expect bo.send(Server.collecting.slots(album.id)) == slots
    expect bos.is_visible("ann's account is disabled, so nothing was swapped.")
    cys = open_screen(joined("cy"), album, :invitation)
    cys.click("Join this album")
    expect cys.is_visible("ann's account is disabled, so nobody can join their album.")

    // The link still opens the album for someone who is in it.
    expect bo.send(Server.albums.join(album.code)) == album.id
    expect bo.send(Server.albums.summary(album.id)).collector_count == 2

    enable("ann")
    cys.click("Join this album")
    expect cys.is_visible("3 collectors · organized by ann")
    bo.send(Server.swaps.accept(album.id, id))
    expect stickers_of(bo, album) == "1, 2" and stickers_of(signed_in("ann"), album) == "1, 2"
  })
}

test "nobody proposes to a disabled collector, who stays in the group while it carries on"
    with scenarios {
  play(() => {
    ann = joined("ann")
    album = set_up_album(ann, size: 30)
    type_in(ann, album, :add, "1x2")
    (_, cy) = (collector("bo", album, "2x2"), collector("cy", album, "3x2"))
    id = offer(ann, album, "bo")
    disable("bo")
    ann.send(Server.swaps.withdraw(album.id, id))
    expect offer(ann, album, "bo") fails e
      and e.message == "bo's account is disabled, so this swap can't be proposed."
    expect ann.send(Server.collecting.slots(album.id))[1].group_spares == 1

    cy.send(Server.swaps.accept(album.id, offer(ann, album, "cy")))
    expect stickers_of(ann, album) == "1, 3" and stickers_of(cy, album) == "1, 3"
    _ = joined("di").send(Server.albums.join(album.code))
    ann.send(Server.organizing.remove_collector(album.id, partner_id(ann, album, "bo")))
    expect ann.send(Server.partners.list(album.id)).map(it => it.name) == ["cy", "di"]
  })
}

test "proposing to an outsider doesn't tell whether they're disabled" with scenarios {
  play(() => {
    Club { album, ann, .. } = club()
    (_, outsider_id) = invited("di")
    disable("di")
    terms = Seen.of(Terms { gives: [3], gets: [5] })
    expect ann.send(Server.swaps.propose(album.id, outsider_id, terms, "")) fails e
      and e.message == "That collector is no longer in this album."
  })
}

test "a swap that's accepted just as either collector is disabled is made whole, or refused"
    with scenarios {
  play(() => {
    Club { album, ann, bo, cy } = club()
    (name, other, refused, swapped) = each(
      ("ann", bo, "4x3, 5x2, 6", "2, 3, 4x2, 5, 6"),
      ("bo", ann, "1x2, 2x3, 3x2", "1x2, 2x2, 3-5"),
    )
    both = [
      bo.new_call(Server.swaps.accept(album.id, offer(ann, album, "bo"))),
      signed_in("admin").new_call(Server.people.set_disabled(partner_id(cy, album, name), true)),
    ]
    statuses = race(both).map(reply => reply.status())
    expect statuses[0] < 500 and statuses[1] == 200
    expect stickers_of(other, album) == if statuses[0] == 200 { swapped } else { refused }
  })
}
