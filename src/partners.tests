import test_tabs { BrowserTab, css }
import server/scenarios { wait }
import ./account { joined }
import ./main { play }
import ./scenes { Club, Four, club, collector, four, offer, open_screen, set_up_album, type_in }
import ./swaps

test "partners are listed by the size of their swap, and the rest with a reason"
    with scenarios, test_tabs {
  play(() => {
    Club { album, ann, .. } = club()
    for (name, list) in [("al", "1, 8"), ("di", "1-3, 7x2"), ("ed", "1-3")] {
      _ = collector(name, album, list)
    }

    tab = open_screen(ann, album, :find_a_swap)
    expect tab.texts(css(".partner h2")) == ["bo", "cy"]
    expect tab.texts(css(".swap-size")) == ["2 for 2", "1 for 1"]
    expect tab.texts(css(".partner .badge")) == ["1 rare for you", "1 rare for you"]
    expect tab.texts(css(".gives b")) == ["3", "2", "3"]
    expect tab.texts(css(".gets b")) == ["5", "4", "6"]
    expect tab.texts(css(".unmatched small")) == [
      "They need 2 of your spares, but have none that you need.",
      "You need 1 of their spares, but have none that they need.",
      "Neither of you has a spare that the other needs.",
    ]
  })
}

test "a long swap is cut short in the list, and whole on its own screen" with scenarios, test_tabs {
  play(() => {
    album = set_up_album(joined("ann"))
    _ = collector("cy", album, "11-19x2")
    bo = collector("bo", album, "1-7x3")
    tab = open_screen(bo, album, :find_a_swap)
    expect tab.texts(css(".more")) == ["+2", "+2"] and tab.is_visible("7 rare for you")
    tab.click("See swap with cy")
    expect tab.is_visible("7 for 7") and tab.count(css(".gets b")) == 7
    expect tab.texts(css(".left-over b")) == ["18", "19"]
    expect tab.has_text(css(".left-over"), "You need these too")
  })
}

test "a larger swap comes before a rarer one, and that before a name" with scenarios {
  play(() => {
    album = set_up_album(joined("ann"))
    for (name, list) in [("al", "11x3"), ("bo", "12x2"), ("cy", "13-14x3")] {
      _ = collector(name, album, list)
    }

    listed = collector("di", album, "1-3x2").send(Server.partners.list(album.id))
    expect listed.map(partner => partner.name) == ["cy", "bo", "al", "ann"]
  })
}

// ## A partner with whom a swap is open

// Each card's name, size, rare ones and status, and then the stickers to give and to get.
fn cards(tab: BrowserTab) -> List<Text> {
  tab.texts(css(".partner :is(h2, .swap-size, .badge, .status, b, .more)"))
}

const no_longer_works = "Your earlier swap no longer works"

test "a card shows the swap that's waiting, until it's declined" with scenarios, test_tabs {
  play(() => {
    Four { album, ann, bo, .. } = four("1-3x2", "10x2")
    id = offer(bo, album, "ann")
    type_in(bo, album, :add, "11-12x2")
    (anns, bos) = (open_screen(ann, album, :find_a_swap), open_screen(bo, album, :find_a_swap))
    expect cards(anns) == ["bo", "1 for 1", "1 rare for you", "Waiting for you", "1", "10"]
    expect cards(bos) == ["ann", "1 for 1", "1 rare for you", "You've proposed", "10", "1"]

    ann.send(Server.swaps.decline(album.id, id))
    wait(2s)
    expect cards(anns) == ["bo", "3 for 3", "3 rare for you", "1", "2", "3", "10", "11", "12"]
    expect cards(bos) == ["ann", "3 for 3", "3 rare for you", "10", "11", "12", "1", "2", "3"]
  })
}

test "a card says that our swap no longer works, and shows the new one" with scenarios, test_tabs {
  play(() => {
    Four { album, ann, bo, .. } = four("1-2x2", "10x2")
    _ = offer(bo, album, "ann")
    type_in(ann, album, :remove, "1")
    (anns, bos) = (open_screen(ann, album, :find_a_swap), open_screen(bo, album, :find_a_swap))
    expect cards(anns) == ["bo", "1 for 1", "1 rare for you", no_longer_works, "2", "10"]
    expect cards(bos) == ["ann", "1 for 1", "1 rare for you", no_longer_works, "10", "2"]
    anns.click("See swap with bo")
    expect anns.texts(css(".gives b, .gets b")) == ["2", "10"]
    expect anns.is_visible("Propose this swap")

    type_in(ann, album, :remove, "2")
    wait(2s)
    expect cards(bos).is_empty() and bos.texts(css(".unmatched .status")) == [no_longer_works]
  })
}

test "a long open swap starts as it does on its own screen, and is ranked whole"
    with scenarios, test_tabs {
  play(() => {
    Four { album, ann, bo, cy, .. } = four("1-8x9", "10-14x3, 15x2", "20-25x3, 26x2")
    _ = offer(bo, album, "ann")
    type_in(bo, album, :add, "16-17x2")
    tab = open_screen(ann, album, :find_a_swap)
    expect tab.texts(css(".partner :is(h2, .swap-size)")) == ["cy", "7 for 7", "bo", "6 for 6"]

    type_in(cy, album, :set, "26")
    wait(2s)
    expect cards(tab)[..4] == ["bo", "6 for 6", "1 rare for you", "Waiting for you"]
    expect cards(tab)[10..16] == ["10", "11", "12", "13", "14", "+1"]
  })
}
