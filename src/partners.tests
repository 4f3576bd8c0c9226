import test_tabs { BrowserTab, css }
import server/scenarios { becomes_true, wait }
import ./account { joined }
import ./main { play }
import ./offers
import ./scenes {
  Club, Four, club, collector, four, offer, open_screen, partner_id, set_up_album, type_in,
}
import ./swaps

test "partners are listed by the size of their swap, and the rest with a reason"
    with scenarios, test_tabs {
  play(() => {
    Club { album, ann, .. } = club()
    for (name, list) in [("al", "1, 8"), ("di", "1-3, 7x2"), ("ed", "1-3")] {
      _ = collector(name, album, list)
    }

    tab = open_screen(ann, album, :find_a_swap)
    expect tab.texts(css(".partner h2")) == ["bo", "cy"]
    expect tab.texts(css(".swap-size")) == ["2 for 2", "1 for 1"]
    expect tab.texts(css(".partner .badge")) == ["1 rare for you", "1 rare for you"]
    expect tab.texts(css(".gives b")) == ["3", "2", "3"]
    expect tab.texts(css(".gets b")) == ["5", "4", "6"]
    expect tab.texts(css(".unmatched small")) == [
      "They need 2 of your spares, but have none that you need.",
      "You need 1 of their spares, but have none that they need.",
      "Neither of you has a spare that the other needs.",
    ]
  })
}

test "a swap follows the spares of a collector who isn't in it" with scenarios, test_tabs {
  play(() => {
    Club { album, ann, cy, .. } = club()
    tab = open_screen(ann, album, :find_a_swap)
    tab.click("See swap with bo")
    expect tab.texts(css(".gives b")) == ["3", "2"] and tab.texts(css(".left-over b")) == ["1"]
    expect tab.texts(css(".gives small")) == ["1 spare", "2 spares"]
    expect tab.texts(css(".rare b")) == ["3", "5"]

    type_in(cy, album, :add, "3x9")
    expect becomes_true(2s, () => tab.texts(css(".gives b")) == ["2", "1"])
    expect tab.texts(css(".left-over small")) == ["9 spares"]
  })
}

test "spares in another album don't count" with scenarios {
  play(() => {
    Club { album, ann, cy, .. } = club()
    type_in(cy, set_up_album(cy), :add, "3x9")
    best = ann.send(Server.partners.best_swap(album.id, partner_id(ann, album, "bo")))
    expect best.sides.gives.map(sticker => Int(sticker.number)) == [3, 2]
  })
}

test "a long swap is cut short in the list, and whole on its own screen" with scenarios, test_tabs {
  play(() => {
    album = set_up_album(joined("ann"))
    _ = collector("cy", album, "11-19x2")
    bo = collector("bo", album, "1-7x3")
    tab = open_screen(bo, album, :find_a_swap)
    expect tab.texts(css(".more")) == ["+2", "+2"] and tab.is_visible("7 rare for you")
    tab.click("See swap with cy")
    expect tab.is_visible("7 for 7") and tab.count(css(".gets b")) == 7
    expect tab.texts(css(".left-over b")) == ["18", "19"]
    expect tab.has_text(css(".left-over"), "You need these too")
  })
}

test "a larger swap comes before a rarer one, and that before a name" with scenarios {
  play(() => {
    album = set_up_album(joined("ann"))
    for (name, list) in [("al", "11x3"), ("bo", "12x2"), ("cy", "13-14x3")] {
      _ = collector(name, album, list)
    }

    listed = collector("di", album, "1-3x2").send(Server.partners.list(album.id))
    expect listed.map(partner => partner.name) == ["cy", "bo", "al", "ann"]
  })
}

// ## Held stickers

// Each heading, followed by its stickers.
fn held_back(tab: BrowserTab) -> List<Text> { tab.texts(css(".held-back h3, .held-back b")) }

test "a partner's screen lists what's held, and only names my own partners"
    with scenarios, test_tabs {
  play(() => {
    Four { album, ann, cy, .. } = four("1x2, 2x3", "10-11x2", "12-13x2")
    _ = offer(ann, album, "bo")
    (anns, cys) =
      (open_screen(ann, album, :swap_with("cy")), open_screen(cy, album, :swap_with("ann")))
    expect anns.texts(css(".gives b, .gets b")) == ["2", "12"]
    expect cys.texts(css(".gives b, .gets b")) == ["12", "2"]
    expect anns.texts(css(".left-over b")) == ["13"] and cys.texts(css(".left-over b")) == ["13"]
    anns.click("Propose this swap")
    expect anns.is_visible("Waiting for cy") and anns.count(css(".alert")) == 0
    expect held_back(anns) == ["From you, held for your swap with bo", "1"]
    expect held_back(cys) == ["To you, held for another swap", "1"]
  })
}

test "what's held is listed even with nothing to swap" with scenarios, test_tabs {
  play(() => {
    Four { album, bo, cy, .. } = four("1-2x2", "10x2", "1x2", "20x2")
    _ = offer(cy, album, "di")
    tab = open_screen(bo, album, :find_a_swap)
    reason = "They need 1 of your spares, but have none that you need. That's not counting what's held for other swaps."
    expect tab.texts(css(".unmatched small")) == [reason, reason]  // Cy and Di
    tab.click("See stickers with cy")
    expect tab.is_visible("Nothing to swap with cy right now") and tab.is_visible(reason)
    expect held_back(tab) == ["To you, held for another swap", "1"]
  })
}

test "my swap is named for a gap that it holds, but not for a spare that I have more of"
    with scenarios, test_tabs {
  play(() => {
    Four { album, ann, cy, .. } = four("1x3", "10x2", "10x2, 11x2", "1x2, 10")
    _ = (offer(ann, album, "bo"), offer(cy, album, "di"))
    expect held_back(open_screen(ann, album, :swap_with("cy"))) == [
      "To you, held for your swap with bo",
      "10",
      "From you, held for another swap",
      "1",
      "To you, held for another swap",
      "11",
    ]
  })
}

test "a swap that clashes can still be reached, and its stickers aren't listed as held"
    with scenarios, test_tabs {
  play(() => {
    Four { album, ann, bo, .. } = four("1x3", "10x2", "11x2")
    _ = (offer(ann, album, "bo"), offer(ann, album, "cy"))
    type_in(ann, album, :remove, "1")
    tab = open_screen(bo, album, :find_a_swap)
    expect tab.texts(css(".partner .status")) == ["Waiting for you"]
    tab.click("See swap with ann")
    expect tab.is_visible("Accept ann's swap") and held_back(tab).is_empty()
  })
}

test "someone whose swap is taken as they propose it is told so" with scenarios, test_tabs {
  play(() => {
    Four { album, bo, cy, .. } = four(each("1x2", "1-2x2"), "10x2", "10-11x2")
    tab = open_screen(cy, album, :swap_with("ann"))
    tab.set_network(:offline)
    tab.click("Propose this swap")
    _ = offer(bo, album, "ann")
    tab.set_network(:ok)
    expect becomes_true(10s, () => tab.screen().contains("The best swap has changed"))
    expect cy.send(Server.offers.open(album.id)).is_empty()
  })
}

// ## A partner with whom a swap is open

// Each card's name, size, rare ones and status, and then the stickers to give and to get.
fn cards(tab: BrowserTab) -> List<Text> {
  tab.texts(css(".partner :is(h2, .swap-size, .badge, .status, b, .more)"))
}

const no_longer_works = "Your earlier swap no longer works"

test "a card shows the swap that's waiting, until it's declined" with scenarios, test_tabs {
  play(() => {
    Four { album, ann, bo, .. } = four("1-3x2", "10x2")
    id = offer(bo, album, "ann")
    type_in(bo, album, :add, "11-12x2")
    (anns, bos) = (open_screen(ann, album, :find_a_swap), open_screen(bo, album, :find_a_swap))
    expect cards(anns) == ["bo", "1 for 1", "1 rare for you", "Waiting for you", "1", "10"]
    expect cards(bos) == ["ann", "1 for 1", "1 rare for you", "You've proposed", "10", "1"]

    ann.send(Server.swaps.decline(album.id, id))
    wait(2s)
    expect cards(anns) == ["bo", "3 for 3", "3 rare for you", "1", "2", "3", "10", "11", "12"]
    expect cards(bos) == ["ann", "3 for 3", "3 rare for you", "10", "11", "12", "1", "2", "3"]
  })
}

test "a card says that our swap no longer works, and shows the new one" with scenarios, test_tabs {
  play(() => {
    Four { album, ann, bo, .. } = four("1-2x2", "10x2")
    _ = offer(bo, album, "ann")
    type_in(ann, album, :remove, "1")
    (anns, bos) = (open_screen(ann, album, :find_a_swap), open_screen(bo, album, :find_a_swap))
    expect cards(anns) == ["bo", "1 for 1", "1 rare for you", no_longer_works, "2", "10"]
    expect cards(bos) == ["ann", "1 for 1", "1 rare for you", no_longer_works, "10", "2"]
    anns.click("See swap with bo")
    expect anns.texts(css(".gives b, .gets b")) == ["2", "10"]
    expect anns.is_visible("Propose this swap")

    type_in(ann, album, :remove, "2")
    wait(2s)
    expect cards(bos).is_empty() and bos.texts(css(".unmatched .status")) == [no_longer_works]
  })
}

test "a long open swap starts as it does on its own screen, and is ranked whole"
    with scenarios, test_tabs {
  play(() => {
    Four { album, ann, bo, cy, .. } = four("1-8x9", "10-14x3, 15x2", "20-25x3, 26x2")
    _ = offer(bo, album, "ann")
    type_in(bo, album, :add, "16-17x2")
    tab = open_screen(ann, album, :find_a_swap)
    expect tab.texts(css(".partner :is(h2, .swap-size)")) == ["cy", "7 for 7", "bo", "6 for 6"]

    type_in(cy, album, :set, "26")
    wait(2s)
    expect cards(tab)[..4] == ["bo", "6 for 6", "1 rare for you", "Waiting for you"]
    expect cards(tab)[10..16] == ["10", "11", "12", "13", "14", "+1"]
  })
}
