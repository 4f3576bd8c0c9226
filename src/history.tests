import test_tabs { css }
import server/scenarios { wait }
import ./main { play }
import ./scenes { Club, club, offer, open_screen }
import ./swaps

test "each collector sees their own side of their past swaps, the last to end first"
    with scenarios, test_tabs {
  play(() => {
    Club { album, ann, bo, cy } = club()
    (to_bo, to_cy) = (offer(ann, album, "bo", "Friday?"), offer(ann, album, "cy"))
    cy.send(Server.swaps.decline(album.id, to_cy))
    wait(1m)
    bo.send(Server.swaps.accept(album.id, to_bo))

    anns = open_screen(ann, album, :my_swaps)
    expect anns.texts(css(".history b")) == ["bo", "cy"]
    expect anns.texts(css(".history .badge")) == ["accepted", "declined"]
    expect anns.texts(css(".history .numbers")) == ["2, 3", "4, 5", "2", "6"]
    expect anns.texts(css(".history .unmoved")) == ["2", "6"]

    bos = open_screen(bo, album, :my_swaps)
    expect bos.texts(css(".history .numbers")) == ["4, 5", "2, 3"] and bos.is_visible("Friday?")
  })
}

test "a long history is in pages, and leaves out a swap that's open" with scenarios, test_tabs {
  play(() => {
    Club { album, ann, .. } = club()
    for _ in 0..12 {
      ann.send(Server.swaps.withdraw(album.id, offer(ann, album, "bo")))
    }

    _ = offer(ann, album, "bo")
    tab = open_screen(ann, album, :my_swaps)
    expect tab.count(css(".history .badge")) == 10
    tab.click("Next page")
    expect tab.count(css(".history .badge")) == 2
  })
}

test "the pages go back in time, and one that's past the end is the last" with scenarios {
  play(() => {
    Club { album, ann, .. } = club()
    var ids = List<Text>()
    for _ in 0..5 {
      ids.insert(0, offer(ann, album, "bo"))
      ann.send(Server.swaps.withdraw(album.id, ids[0]))
    }

    // A number that no page could have means the first.
    for (number, from, to) in [
      (1, 0, 2),
      (2, 2, 4),
      (3, 4, 5),
      (4, 4, 5),
      (1_000_000, 4, 5),
      (1 << 50, 0, 2),
      (-1, 0, 2),
    ] {
      shown = ann.send(Server.history.page(album.id, Query { page: number, page_size: 2 }))
      expect shown.rows.map(row => row.id) == ids[from..to] and shown.total == 5
    }
  })
}

test "on a phone, a past swap's row has padding at its sides" with scenarios, test_tabs {
  set_time_limit(120s)
  play(() => {
    Club { album, ann, .. } = club()
    ann.send(Server.swaps.withdraw(album.id, offer(ann, album, "bo")))
    tab = open_screen(ann, album, :my_swaps)
    tab.resize(390, 800)
    row = tab.bounding_box(css(".history tbody tr"))
    for box in tab.bounding_boxes(css(".history :is(b, .badge, .numbers)")) {
      expect row.x + 8.0 < box.x and box.x + box.width < row.x + row.width - 8.0
    }
  })
}
