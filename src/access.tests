import server/access_test { Customer }
import server/request_search
import server/scenarios { TestClient, anonymous, wait }
import server/two_worlds
import ./account { joined, signed_in }
import ./albums
import ./collecting { Change }
import ./main { play }
import ./organizing
import ./people { invited }
import ./scenes {
  Club, Four, TestAlbum, club, collector, four, offer, partner_id, proposal, set_up_album, type_in,
}
import ./swaps

// This fails if a user can see or change what's another's, or use what's only for staff. It finds
// each export by itself.
test "each route keeps users apart" with scenarios {
  set_time_limit(5m)
  access_test.run(play, set_up_users, [
    :shared("/_calls/account/join"),
    :shared("/_calls/reset/*"),
    // An invitation works for whoever has it, and joining lets them see that album.
    :shared_input("POST /_calls/albums/invitation", "code"),
    :shared_input("POST /_calls/albums/join", "code"),
  ])
}

// The test above lets a `:shared` route send anything. This one plays a scene twice, changing only
// a secret, and fails if any route then sends an outsider something different.
test "only staff can tell what a member's email address is" with scenarios {
  set_time_limit(5m)
  two_worlds.run(play, worlds => {
    (admin, (bo, _)) = (signed_in("admin"), invited("bo"))
    _ = worlds.secretly_either(
      owner: admin,
      outsiders: [bo, anonymous()],
      () => admin.post_call(Server.people.invite("Ann", "ann@example.com", :member)),
      () => admin.post_call(Server.people.invite("Ann", "amy@example.com", :member)),
    )
  })
}

test "nobody else can read a swap's message, not even the organizer or an admin" with scenarios {
  set_time_limit(5m)
  two_worlds.run(play, worlds => {
    Club { album, ann, bo, cy } = club()
    _ = worlds.secretly_either(
      owner: cy,
      outsiders: [ann, signed_in("admin")],
      () => bo.post_call(proposal(bo, album, "cy", "At my house")),
      () => bo.post_call(proposal(bo, album, "cy", "At the park")),
    )
  })
}

// Ann needs Bo's spare 1, so she sees that it's held. To her, Cy and Di are alike.
fn onlooker_and_three() -> Four { four("10, 20x2", "1x2, 30x2", "10x2", "10x2") }

test "nobody else can tell whom a sticker is held for" with scenarios {
  set_time_limit(5m)
  two_worlds.run(play, worlds => {
    Four { album, ann, bo, .. } = onlooker_and_three()
    (to_cy, to_di) = (proposal(bo, album, "cy"), proposal(bo, album, "di"))
    _ = worlds.secretly_either(
      owner: bo,
      outsiders: [copy ann, signed_in("admin")],
      () => bo.post_call(to_cy),
      () => bo.post_call(to_di),
    )

    ann.send(Server.swaps.accept(album.id, offer(bo, album, "ann")))
  })
}

test "nobody else can tell who proposed an open swap, or when" with scenarios {
  set_time_limit(5m)
  two_worlds.run(play, worlds => {
    Four { album, ann, bo, cy, .. } = onlooker_and_three()
    (from_bo, from_cy) = (proposal(bo, album, "cy"), proposal(cy, album, "bo"))
    _ = worlds.secretly_either(
      owner: cy,
      outsiders: [ann, signed_in("admin")],
      () => {
        wait(1m)
        bo.post_call(from_bo)
      },
      () => cy.post_call(from_cy),
    )
  })
}

test "nobody else can tell whether a swap was declined, withdrawn or left to expire"
    with scenarios {
  set_time_limit(5m)
  is_left_open = each(false, true)
  two_worlds.run(play, worlds => {
    Club { album, ann, bo, cy } = club()
    (id, outsiders) = (offer(bo, album, "cy"), [copy ann, signed_in("admin")])
    (declining, withdrawing) =
      (Server.swaps.decline(album.id, id), Server.swaps.withdraw(album.id, id))
    if is_left_open {
      _ = worlds.secretly(owner: cy, outsiders: outsiders, () => cy.post_call(declining))
      wait(169h, jumps: 2)
    } else {
      _ = worlds.secretly_either(
        owner: cy,
        outsiders: outsiders,
        () => cy.post_call(declining),
        () => bo.post_call(withdrawing),
      )
    }

    _ = offer(bo, album, "ann")

    // Even with its id, a refusal mustn't say how it stands.
    for call in [Server.swaps.accept(album.id, id), declining, withdrawing] {
      _ = ann.post_call(call)
    }

    _ = ann.post_call(Server.swaps.accept_all(album.id, Set.of([id])))
  })
}

test "nobody outside an album can tell which stickers a collector has" with scenarios {
  set_time_limit(5m)
  two_worlds.run(play, worlds => {
    (ann, stranger) = (joined("ann"), joined("mal"))
    (album, _) = (set_up_album(ann), set_up_album(stranger))
    _ = worlds.secretly_either(
      owner: ann,
      outsiders: [stranger, anonymous()],
      () => ann.post_call(Server.collecting.enter(album.id, :add, "1x3")),
      () => ann.post_call(Server.collecting.enter(album.id, :add, "2-9")),
    )
  })
}

// Each seed takes about half a minute, so this names four in place of drawing 128.
test "no request breaks a rule or panics" with scenarios {
  set_time_limit(10m)
  request_search.run(play, each(1, 2, 3, 4), set_up_users)
}

// List what a lower role may use after `except`, so that a route that's added later is refused too.
const only_for_admins = """
  /_calls/people/* except /_calls/people/list /_calls/people/invite /_calls/people/withdraw
  /_calls/people/set_disabled
  """

// This is called for each of two users, on one server. If the test can't make an export work, it
// prints a line to add here, and a release waits for that.
fn set_up_users(name: Str) -> Customer {
  (user, signed_out, admin) = (joined(name), joined("old-{name}"), signed_in("admin"))
  expect signed_out.post("/_calls/sign_out", "").status() == 204
  ((clerk, _), (leaver, leaver_id)) =
    (invited("clerk-{name}", :staff), invited("left-{name}", :staff))
  album = album_after_departures(user, name)
  (friend, removed) =
    (collector("friend-{name}", album, "1x2"), collector("removed-{name}", album, "9"))
  swap_in_each_way(album, user, friend, name)
  user.send(Server.organizing.hand_over(album.id, partner_id(user, album, "friend-{name}")))
  friend.send(Server.organizing.hand_over(album.id, partner_id(friend, album, name)))
  removal = Server.organizing.remove_collector(album.id, partner_id(user, album, "removed-{name}"))
  Customer {
    people: [copy user, friend],
    staff: [copy admin, copy clerk],  // They may see every user's data.
    staff_only: ["/_calls/people/*"],
    refused: [(signed_out, "/_calls/account/my_name"), (clerk, only_for_admins)],
    leavers: [
      (leaver, admin.new_call(Server.people.set_disabled(leaver_id, true))),
      (removed, user.new_call(removal)),
    ],
  }
}

// This shows the test a working request for each route that it can't make one up for.
fn swap_in_each_way(album: TestAlbum, user: TestClient, friend: TestClient, name: Str) {
  _ = user.send(Server.collecting.adjust(album.id, [
    Change { sticker: 2, was: 0, now: 3 },
    Change { sticker: 3, was: 0, now: 2 },
  ]))
  type_in(user, album, :remove, "2")
  user.send(Server.swaps.withdraw(album.id, offer(user, album, "friend-{name}", name)))
  user.send(Server.swaps.decline(album.id, offer(friend, album, name, name)))
  user.send(Server.swaps.accept(album.id, offer(friend, album, name, name)))
  type_in(user, album, :add, "5x2")
  type_in(friend, album, :add, "6x2")
  _ = user.send(Server.swaps.accept_all(album.id, Set.of([offer(friend, album, name, name)])))
  type_in(friend, album, :add, "4x2")
  _ = offer(friend, album, name, name)
}

// A removal replaces the link, so this returns the album with its new one.
fn album_after_departures(organizer: TestClient, name: Str) -> TestAlbum {
  album = set_up_album(organizer)
  collector("quit-{name}", album, "1").send(Server.albums.leave(album.id))
  _ = collector("gone-{name}", album, "1")
  organizer.send(
    Server.organizing.remove_collector(album.id, partner_id(organizer, album, "gone-{name}"))
  )
  TestAlbum {
    id: album.id,
    code: organizer.send(Server.albums.summary(album.id)).invite_code else never,
  }
}
