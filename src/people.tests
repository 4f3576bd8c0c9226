import test_tabs { open_tab }
import server/scenarios { TestClient, anonymous, checkpoint }
import ./account { joined, mailed_code, signed_in }
import ./albums
import ./collecting
import ./main { play }
import ./offers
import ./organizing
import ./partners
import ./people
import ./reset
import ./roles { Role }
import ./scenes {
  collector, disable, enable, offer, open_screen, partner_id, set_up_album, stickers_of, type_in,
}
import ./swaps

// Returns someone whom the admin has invited, and their account's id.
pub fn invited(name: Str, role: Role = :member) -> (TestClient, Text) {
  (admin, since) = (signed_in("admin"), checkpoint())
  admin.send(Server.people.invite(name, "{name}@example.com", role))
  anonymous().send(Server.reset.set_password(mailed_code(name, since), "a-password"))
  (signed_in(name), id_of(admin, name))
}

pub fn id_of(staff: TestClient, name: Str) -> Text {
  everyone = staff.send(Server.people.list())
  copy (everyone.first_where(it => it.email == "{name}@example.com") else panic("not listed")).id
}

test "an admin invites someone as staff, demotes them, and disables them"
    with scenarios, test_tabs {
  play(() => {
    (office, since) = (signed_in("admin").open_tab("/account"), checkpoint())
    office.click("People")
    office.type("Their name", "ann")
    office.type("Their email", "ann@example.com")
    office.type("Their role", "staff")
    office.click("Invite")
    anonymous().send(Server.reset.set_password(mailed_code("ann", since), "a-password"))

    ann = signed_in("ann")
    expect ann.send(Server.people.list()).size == 2
    office.click("Make ann@example.com member")
    expect ann.send(Server.people.list()) fails e and e.kind is :forbidden
    office.click("Disable ann@example.com")
    expect ann.send(Server.people.list()) fails e and e.kind is :signed_out
  })
}

test "staff can't give a role, or change their equals or an admin" with scenarios {
  play(() => {
    ((ann, _), _) = (invited("ann", :staff), invited("bo", :staff))
    inviting = Server.people.invite("cy", "cy@example.com", :staff)
    expect ann.send(inviting) fails e and e.kind is :forbidden
    for person in ann.send(Server.people.list()) {
      expect ann.send(Server.people.set_disabled(person.id, true)) fails e and e.kind is :forbidden
    }
  })
}

test "an admin can disable another, even the first, but not themselves" with scenarios {
  play(() => {
    ((ann, ann_id), first) = (invited("ann", :admin), signed_in("admin"))
    ann.send(Server.people.set_disabled(id_of(ann, "admin"), true))
    expect first.send(Server.people.list()) fails e and e.kind is :signed_out
    expect ann.send(Server.people.set_disabled(ann_id, true)) fails e and e.kind is :forbidden
  })
}

// ## A disabled collector

test "a disabled organizer's offer and link don't work until she's enabled"
    with scenarios, test_tabs {
  play(() => {
    ann = joined("ann")
    album = set_up_album(ann, size: 30)
    type_in(ann, album, :add, "1x2")
    bo = collector("bo", album, "2x2")
    id = offer(ann, album, "bo")
    slots = bo.send(Server.collecting.slots(album.id))
    disable("ann")

    bos = open_screen(bo, album, :my_swaps)
    bos.click("Accept ann's swap")
    bos.click("Swap")
    expect bo.send(Server.offers.open(album.id)).map(it => it.id) == [id]
    expect bo.send(Server.collecting.slots(album.id)) == slots
    expect bos.is_visible("ann's account is disabled, so nothing was swapped.")
    cys = open_screen(joined("cy"), album, :invitation)
    cys.click("Join this album")
    expect cys.is_visible("ann's account is disabled, so nobody can join their album.")

    // The link still opens the album for someone who is in it.
    expect bo.send(Server.albums.join(album.code)) == album.id
    expect bo.send(Server.albums.summary(album.id)).collector_count == 2

    enable("ann")
    cys.click("Join this album")
    expect cys.is_visible("3 collectors · organized by ann")
    bo.send(Server.swaps.accept(album.id, id))
    expect stickers_of(bo, album) == "1, 2" and stickers_of(signed_in("ann"), album) == "1, 2"
  })
}

test "nobody proposes to a disabled collector, who stays in the group while it carries on"
    with scenarios {
  play(() => {
    ann = joined("ann")
    album = set_up_album(ann, size: 30)
    type_in(ann, album, :add, "1x2")
    (_, cy) = (collector("bo", album, "2x2"), collector("cy", album, "3x2"))
    id = offer(ann, album, "bo")
    disable("bo")
    ann.send(Server.swaps.withdraw(album.id, id))
    expect offer(ann, album, "bo") fails e
      and e.message == "bo's account is disabled, so this swap can't be proposed."
    expect ann.send(Server.collecting.slots(album.id))[1].group_spares == 1

    cy.send(Server.swaps.accept(album.id, offer(ann, album, "cy")))
    expect stickers_of(ann, album) == "1, 3" and stickers_of(cy, album) == "1, 3"
    _ = joined("di").send(Server.albums.join(album.code))
    ann.send(Server.organizing.remove_collector(album.id, partner_id(ann, album, "bo")))
    expect ann.send(Server.partners.list(album.id)).map(it => it.name) == ["cy", "di"]
  })
}
