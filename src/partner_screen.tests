import test_tabs { BrowserTab, css }
import server/scenarios { becomes_true }
import ./main { play }
import ./offers
import ./partners
import ./scenes { Club, Four, club, four, offer, open_screen, partner_id, set_up_album, type_in }

test "a swap follows the spares of a collector who isn't in it" with scenarios, test_tabs {
  play(() => {
    Club { album, ann, cy, .. } = club()
    tab = open_screen(ann, album, :find_a_swap)
    tab.click("See swap with bo")
    expect tab.texts(css(".gives b")) == ["3", "2"] and tab.texts(css(".left-over b")) == ["1"]
    expect tab.texts(css(".gives small")) == ["1 spare", "2 spares"]
    expect tab.texts(css(".rare b")) == ["3", "5"]

    type_in(cy, album, :add, "3x9")
    expect becomes_true(2s, () => tab.texts(css(".gives b")) == ["2", "1"])
    expect tab.texts(css(".left-over small")) == ["9 spares"]
  })
}

test "spares in another album don't count" with scenarios {
  play(() => {
    Club { album, ann, cy, .. } = club()
    type_in(cy, set_up_album(cy), :add, "3x9")
    best = ann.send(Server.partners.best_swap(album.id, partner_id(ann, album, "bo")))
    expect best.sides.gives.map(sticker => Int(sticker.number)) == [3, 2]
  })
}

// ## Held stickers

// Each heading, followed by its stickers.
fn held_back(tab: BrowserTab) -> List<Text> { tab.texts(css(".held-back h3, .held-back b")) }

test "a partner's screen lists what's held, and only names my own partners"
    with scenarios, test_tabs {
  play(() => {
    Four { album, ann, cy, .. } = four("1x2, 2x3", "10-11x2", "12-13x2")
    _ = offer(ann, album, "bo")
    (anns, cys) =
      (open_screen(ann, album, :swap_with("cy")), open_screen(cy, album, :swap_with("ann")))
    expect anns.texts(css(".gives b, .gets b")) == ["2", "12"]
    expect cys.texts(css(".gives b, .gets b")) == ["12", "2"]
    expect anns.texts(css(".left-over b")) == ["13"] and cys.texts(css(".left-over b")) == ["13"]
    anns.click("Propose this swap")
    expect anns.is_visible("Waiting for cy") and anns.count(css(".alert")) == 0
    expect held_back(anns) == ["From you, held for your swap with bo", "1"]
    expect held_back(cys) == ["To you, held for another swap", "1"]
  })
}

test "what's held is listed even with nothing to swap" with scenarios, test_tabs {
  play(() => {
    Four { album, bo, cy, .. } = four("1-2x2", "10x2", "1x2", "20x2")
    _ = offer(cy, album, "di")
    tab = open_screen(bo, album, :find_a_swap)
    reason = "They need 1 of your spares, but have none that you need. That's not counting what's held for other swaps."
    expect tab.texts(css(".unmatched small")) == [reason, reason]  // Cy and Di
    tab.click("See stickers with cy")
    expect tab.is_visible("Nothing to swap with cy right now") and tab.is_visible(reason)
    expect held_back(tab) == ["To you, held for another swap", "1"]
  })
}

test "my swap is named for a gap that it holds, but not for a spare that I have more of"
    with scenarios, test_tabs {
  play(() => {
    Four { album, ann, cy, .. } = four("1x3", "10x2", "10x2, 11x2", "1x2, 10")
    _ = (offer(ann, album, "bo"), offer(cy, album, "di"))
    expect held_back(open_screen(ann, album, :swap_with("cy"))) == [
      "To you, held for your swap with bo",
      "10",
      "From you, held for another swap",
      "1",
      "To you, held for another swap",
      "11",
    ]
  })
}

test "a swap that clashes can still be reached, and its stickers aren't listed as held"
    with scenarios, test_tabs {
  play(() => {
    Four { album, ann, bo, .. } = four("1x3", "10x2", "11x2")
    _ = (offer(ann, album, "bo"), offer(ann, album, "cy"))
    type_in(ann, album, :remove, "1")
    tab = open_screen(bo, album, :find_a_swap)
    expect tab.texts(css(".partner .status")) == ["Waiting for you"]
    tab.click("See swap with ann")
    expect tab.is_visible("Accept ann's swap") and held_back(tab).is_empty()
  })
}

test "someone whose swap is taken as they propose it is told so" with scenarios, test_tabs {
  play(() => {
    Four { album, bo, cy, .. } = four(each("1x2", "1-2x2"), "10x2", "10-11x2")
    tab = open_screen(cy, album, :swap_with("ann"))
    tab.set_network(:offline)
    tab.click("Propose this swap")
    _ = offer(bo, album, "ann")
    tab.set_network(:ok)
    expect becomes_true(10s, () => tab.screen().contains("The best swap has changed"))
    expect cy.send(Server.offers.open(album.id)).is_empty()
  })
}
