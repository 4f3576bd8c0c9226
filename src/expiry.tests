import test_tabs { css }
import extra/data_table { Query }
import server/scenarios { becomes_true, kill, move_clock, start, wait }
import ./history
import ./main { play }
import ./offers
import ./scenes { Four, four, offer, open_screen, outcomes, stickers_of, type_in }
import ./swaps

test "a swap can be accepted in its last minute, and then never expires" with scenarios {
  play(() => {
    Four { album, ann, bo, .. } = four("1x2", "10x2", "11x2")
    id = offer(ann, album, "bo")
    wait(167h + 59m)
    bo.send(Server.swaps.accept(album.id, id))
    wait(168h)
    expect outcomes(ann, album) == [:accepted] and outcomes(bo, album) == [:accepted]
    expect stickers_of(ann, album) == "1, 10"
  })
}

test "acceptance is refused once the week is up, even before the swap is marked as expired"
    with scenarios {
  play(() => {
    Four { album, ann, bo, .. } = four("1x2", "10x2", "11x2")
    id = offer(ann, album, "bo")
    if each(false, true) { move_clock(168h) } else { wait(168h) }
    expect bo.send(Server.swaps.accept(album.id, id)) fails e and e.message == has_expired
    expect stickers_of(ann, album) == "1x2" and stickers_of(bo, album) == "10x2"
  })
}

const has_expired = "This swap has expired, since it wasn't answered within a week."

test "someone whose acceptance gets through just too late is told that it has expired"
    with scenarios, test_tabs {
  play(() => {
    Four { album, ann, bo, .. } = four("1x2", "10x2", "11x2")
    _ = offer(ann, album, "bo")
    wait(167h + 59m)
    tab = open_screen(bo, album, :my_swaps)
    tab.click("Accept ann's swap")
    wait(57s)
    tab.set_network(:offline)
    tab.click("Swap")
    wait(3s)
    tab.set_network(:ok)
    expect becomes_true(10s, () => tab.is_visible(has_expired))
    expect stickers_of(bo, album) == "10x2"
  })
}

test "both screens show when a swap expires, and then that it has" with scenarios, test_tabs {
  play(() => {
    Four { album, ann, bo, .. } = four("1x2", "10x2", "11x2")
    _ = offer(ann, album, "bo")
    wait(167h + 59m)
    tabs = [ann, bo].map(client => open_screen(client, album, :my_swaps))
    for tab in tabs {
      expect tab.texts(css(".expiry")) == ["Expires Mar 8, 2027, 9:00 AM"]
    }

    wait(2m)
    for tab in tabs {
      expect tab.texts(css(".history .badge")) == ["expired"]
      expect tab.is_visible("No swaps are waiting for an answer")
      expect tab.count(css("nav .count")) == 0
    }
  })
}

test "a swap whose week ran out while the server was off expires as it starts" with scenarios {
  play(() => {
    Four { album, ann, bo, .. } = four("1x2", "10x2", "11x2")
    _ = offer(ann, album, "bo")
    [open] = bo.send(Server.offers.open(album.id)) else never
    wait(5 * 24h)
    kill()
    wait(3 * 24h)
    start([])
    wait(1m)
    expect outcomes(ann, album) == [:expired] and outcomes(bo, album) == [:expired]
    expect bo.send(Server.offers.open(album.id)).is_empty()
    expect bo.send(Server.history.page(album.id, Query {})).rows[0].ended_at
      == open.proposed_at + 168h
  })
}

test "a replacement gets its own week" with scenarios {
  play(() => {
    Four { album, ann, bo, .. } = four("1x2", "10-11x2")
    _ = offer(ann, album, "bo")
    wait(6 * 24h)
    type_in(ann, album, :add, "10")
    id = offer(ann, album, "bo")
    wait(6 * 24h)
    bo.send(Server.swaps.accept(album.id, id))
    expect outcomes(ann, album) == [:accepted, :lapsed]
  })
}

test "a crash or a failing disk doesn't keep a swap from expiring" with scenarios {
  play(() => {
    Four { album, ann, .. } = four("1x2", "10x2")
    _ = offer(ann, album, "bo")
    wait(168h - 5s)
    simulate(() => wait(10s))
    expect becomes_true(1m, () => outcomes(ann, album) == [:expired])
  })
}
