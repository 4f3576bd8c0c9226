import test_tabs { css }
import server/scenarios { becomes_true, stored_rows }
import ./account { signed_in }
import ./collecting
import ./main { play }
import ./offers
import ./people
import ./scenes {
  Club, Four, TestAlbum, club, four, offer, open_screen, outcomes, partner_id, set_up_album,
  stickers_of, type_in,
}
import ./state { AlbumSize }
import ./swaps

fn resizing(album: TestAlbum, was: AlbumSize, size: AlbumSize) -> calls.ExportCall<Details> {
  change = Edit.of(Details { title: "World Cup", size: was }, Details { title: "World Cup", size })
  Server.organizing.update(album.id, change)
}

test "a collector who isn't the organizer can do none of this" with scenarios {
  play(() => {
    Club { album, ann, bo, .. } = club()
    (bos_id, cys_id) = (partner_id(ann, album, "bo"), partner_id(ann, album, "cy"))
    replies = [
      bo.post_call(resizing(album, 8, 9)),
      bo.post_call(Server.organizing.replace_link(album.id)),
      bo.post_call(Server.organizing.remove_collector(album.id, cys_id)),
      bo.post_call(Server.organizing.hand_over(album.id, bos_id)),
      bo.post_call(Server.organizing.delete(album.id, Seen.of(3))),
    ]
    expect replies.all(reply => reply.contains("Only the organizer can do that."))
  })
}

test "an album can shrink as far as the highest sticker that anyone has" with scenarios {
  play(() => {
    Club { album, ann, .. } = club()
    expect ann.send(resizing(album, 8, 5)) fails e
      and e.message.starts_with("Someone has sticker 6")
    expect ann.send(resizing(album, 8, 6)).size == 6
  })
}

test "an album can shrink past a sticker that only an open swap lists" with scenarios, test_tabs {
  play(() => {
    Four { album, ann, bo, .. } = four("1x2", "30x2")
    _ = offer(bo, album, "ann")
    expect ann.send(resizing(album, 30, 20)) fails e
      and e.message.starts_with("Someone has sticker 30")
    type_in(bo, album, :set, "30x0")
    expect ann.send(resizing(album, 30, 20)).size == 20

    tab = open_screen(ann, album, :my_stickers)
    expect tab.texts(css(".scoreboard dd")) == ["1", "19", "1"]
    expect tab.is_visible("Sticker 1, 2 copies, 1 held for bo")
    tab.click("My swaps 1")
    expect tab.is_visible("This swap no longer works. bo no longer has a spare of sticker 30.")
    tab.click("Decline bo's swap")
    expect outcomes(ann, album) == [:declined]
  })
}

test "a removed collector's swaps lapse, their spares go, and their link is dead" with scenarios {
  play(() => {
    Club { album, ann, bo, cy } = club()
    type_in(cy, album, :add, "7x2")
    _ = (offer(ann, album, "bo"), offer(ann, album, "cy"))
    from_cy = offer(cy, album, "bo")
    ann.send(Server.organizing.remove_collector(album.id, partner_id(ann, album, "cy")))

    expect bo.send(Server.swaps.accept(album.id, from_cy)) fails e
      and e.message.contains("has lapsed")
    expect ann.send(Server.offers.open(album.id)).map(it => it.partner) == ["bo"]
    expect ann.send(Server.collecting.slots(album.id))[0].group_spares == 1
    expect cy.send(Server.albums.mine()).is_empty()
    expect cy.send(Server.albums.leave(album.id)) fails e and e.kind is :not_found
    expect cy.send(Server.albums.join(album.code)) fails e and e.kind is :not_found
  })
}

test "an organizer can only leave after handing over to an active collector" with scenarios {
  play(() => {
    Club { album, ann, bo, .. } = club()
    (bos_id, cys_id) = (partner_id(ann, album, "bo"), partner_id(ann, album, "cy"))
    signed_in("admin").send(Server.people.set_disabled(cys_id, true))
    expect ann.send(Server.albums.leave(album.id)) fails e
      and e.message.starts_with("Make someone else")
    expect ann.send(Server.organizing.hand_over(album.id, "nobody")) fails e
      and e.kind is :not_found
    expect ann.send(Server.organizing.hand_over(album.id, cys_id)) fails e
      and e.message.contains("disabled")
    ann.send(Server.organizing.hand_over(album.id, bos_id))
    ann.send(Server.albums.leave(album.id))
    summary = bo.send(Server.albums.summary(album.id))
    expect summary.is_organizer and summary.collector_count == 2
  })
}

test "deleting an album erases its collections and swaps, and no others" with scenarios {
  play(() => {
    Club { album, ann, bo, .. } = club()
    (other, _) = (set_up_album(bo), offer(ann, album, "bo"))
    type_in(bo, other, :add, "9")
    expect ann.send(Server.organizing.delete(album.id, Seen.of(2))) fails e
      and e.message.contains("just joined")
    ann.send(Server.organizing.delete(album.id, Seen.of(3)))
    expect stored_rows("swaps").is_empty() and stored_rows("collections").size == 1
    expect stickers_of(bo, other) == "9"
  })
}

// ## Through the page

test "the organizer edits the album, replaces its link, and deletes it" with scenarios, test_tabs {
  play(() => {
    Club { album, ann, bo, .. } = club()
    tab = open_screen(ann, album, :settings)
    tab.type("Title", "Euros")
    tab.type("Number of stickers", "30")
    tab.type("Note to the group", "Fridays")
    tab.click("Save")
    expect bo.send(Server.albums.summary(album.id)).details
      == Details { title: "Euros", size: 30, note: "Fridays" }

    tab.click("Replace the link")
    expect bo.send(Server.albums.invitation(album.code)) fails e and e.kind is :not_found

    tab.click("Delete this album")
    tab.click("Delete")
    expect tab.is_visible("You aren't collecting anything yet")
  })
}

test "the organizer removes one collector, hands over to another, and leaves"
    with scenarios, test_tabs {
  play(() => {
    Club { album, ann, cy, .. } = club()
    (tab, cys) = (open_screen(ann, album, :settings), open_screen(cy, album, :my_stickers))
    tab.click("Options for cy")
    tab.click("Remove from album")
    tab.click("Remove")
    expect becomes_true(
      2s,
      () => cys.is_visible("You aren't in this album, or it has been deleted."),
    )

    tab.click("Options for bo")
    tab.click("Make organizer")
    tab.click("Hand over")
    expect tab.is_visible("2 collectors · organized by bo") and not tab.is_visible("Save")

    tab.click("Leave this album")
    tab.click("Leave")
    expect tab.is_visible("You aren't collecting anything yet")
  })
}
