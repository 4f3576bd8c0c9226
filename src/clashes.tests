import test_tabs { BrowserTab, css }
import unicode
import server/scenarios { wait }
import ../share/stickers { holding }
import ./account { joined }
import ./albums
import ./main { play }
import ./offers
import ./scenes {
  Club, Four, all_three_propose, clashing_offers, club, collector, confirmation, disable, four,
  offer, open_screen, reports, set_up_album, stickers_of, swapped_with, type_in,
}
import ./swaps
import ./trade { trade_of }

fn offered(partner: Str, gives: [Sticker], gets: [Sticker]) -> OpenSwap {
  OpenSwap {
    id: partner,
    partner_id: partner,
    partner,
    is_incoming: true,
    my_side: trade_of(gives, gets),
    message: "",
    proposed_at: Moment.epoch(),
    expires_at: Moment.epoch() + 168h,
  }
}

// Only swaps from before there were holds can do this, so no scene can set it up.
test "swaps that bring the same sticker clash, and the oldest crowds out the rest" {
  own = OpenSwap { ..offered("di", [1], [4]), is_incoming: false }
  swaps: List<OpenSwap> = [
    offered("ed", [1], [5]),
    offered("cy", [2], [4]),
    offered("bo", [3], [4]),
    own,
  ]
  working = WorkingSwaps(swaps, holding([9, 9, 9]))
  expect swaps.map(it => working.clashes_with(it.id).join(" ")) == ["", "bo di", "cy di", "cy bo"]
  expect swaps.map(it => working.is_crowded_out(it.id)) == [false, true, false, true]
}

test "an offer that's left out takes no spare from a newer one" {
  swaps: List<OpenSwap> = [
    offered("di", [2], [7]),
    offered("cy", [1, 2], [5, 6]),
    offered("bo", [1], [4]),
  ]
  working = WorkingSwaps(swaps, holding([2, 2]))
  expect swaps.map(it => working.clashes_with(it.id).join(" ")) == ["cy", "di bo", "cy"]
  expect swaps.map(it => working.is_crowded_out(it.id)) == [false, true, false]
}

// ## On the server

// Each card's heading, followed by its warning if it has one.
fn cards(tab: BrowserTab) -> List<Text> { tab.texts(css(".offer :is(h2, .alert)")) }

fn clash_with(partners: Str) -> Text {
  noun = if partners.contains(" and ") { "swaps" } else { "swap" }
  "This clashes with your open {noun} with {partners}, so they can't all go through."
}

fn forecast(tab: BrowserTab) -> List<Text> { tab.texts(css(".accept-all .alert")) }

test "a spare that's offered twice gets a warning, and the loser is told why"
    with scenarios, test_tabs {
  play(() => {
    Club { album, ann, bo, cy } = club()
    (_, to_cy) = clashing_offers(ann, album)
    anns = open_screen(ann, album, :find_a_swap)
    anns.click("See swap with bo")
    expect anns.texts(css(".alert"))
      == ["This clashes with your open swap with cy, so they can't all go through."]
    cy.send(Server.swaps.accept(album.id, to_cy))

    bos = open_screen(bo, album, :my_swaps)
    expect bos.is_visible("This swap no longer works. ann no longer has a spare of sticker 3.")
    expect not bos.is_visible("Accept ann's swap")
    bos.click("Look for a new swap")
    bos.click("Propose this swap")
    expect bos.is_visible("Waiting for ann") and bos.texts(css(".offer .gets b")) == ["1", "2"]
  })
}

test "there's no warning if there are enough spares for both" with scenarios {
  play(() => {
    Club { album, ann, .. } = club()
    _ = clashing_offers(ann, album)
    expect ann.send(Server.offers.open(album.id)).flat_map(it => it.clashes_with) == ["cy", "bo"]
    type_in(ann, album, :add, "3")
    expect ann.send(Server.offers.open(album.id)).all(it => it.clashes_with.is_empty())
  })
}

test "three offers for two spares each warn me, and Accept all says whom it would leave out"
    with scenarios, test_tabs {
  play(() => {
    group = four("1x4", "10x2", "11x2", "12x2")
    Four { album, ann, bo, cy, di } = group
    _ = all_three_propose(group)
    tab = open_screen(ann, album, :my_swaps)
    expect tab.count(css(".offer")) == 3 and tab.count(css(".alert")) == 0

    type_in(ann, album, :remove, "1")
    wait(2s)
    expect cards(tab) == [
      "di offers you a swap",
      clash_with("cy and bo"),
      "cy offers you a swap",
      clash_with("di and bo"),
      "bo offers you a swap",
      clash_with("di and cy"),
    ]
    for other in [bo, cy, di] {
      expect cards(open_screen(other, album, :my_swaps)) == ["Waiting for ann"]
    }

    tab.click("Accept all")
    expect confirmation(tab) == ["bo", "1 for 1", "cy", "1 for 1", "di", "1 for 1"]
    expect forecast(tab) == ["The offer from di would be left out, because of a clash."]
    expect tab.is_visible("That's 2 for 2 in all.")
    tab.click("Swap")
    expect stickers_of(ann, album) == "1, 10, 11"
    expect reports(tab) == swapped_with(
      ["bo", "cy"],
      refused: ("di", "Nothing was swapped. You no longer have a spare of sticker 1."),
    )
  })
}

test "my own three offers warn me until I withdraw one" with scenarios, test_tabs {
  play(() => {
    group = four("1x4", "10x2", "11x2", "12x2")
    Four { album, ann, cy, di, .. } = group
    ids = ["bo", "cy", "di"].map(name => offer(ann, album, name))
    type_in(ann, album, :remove, "1")
    tab = open_screen(ann, album, :my_swaps)
    expect tab.texts(css(".alert"))
      == ["cy and bo", "di and bo", "di and cy"].map(it => clash_with(it))

    tab.click("Withdraw your offer to bo")
    expect cards(tab) == ["Waiting for di", "Waiting for cy"]
    cy.send(Server.swaps.accept(album.id, ids[1]))
    di.send(Server.swaps.accept(album.id, ids[2]))
    expect stickers_of(ann, album) == "1, 11, 12"
  })
}

test "Accept all names my own offer that it would spoil, as things were when it opened"
    with scenarios, test_tabs {
  play(() => {
    group = four("1x3, 2x2", "2, 10x2", "1, 11x2", "2, 12x2")
    Four { album, ann, bo, cy, .. } = group
    _ = (offer(bo, album, "ann"), offer(cy, album, "ann"), offer(ann, album, "di"))
    type_in(ann, album, :remove, "1")
    tab = open_screen(ann, album, :my_swaps)
    expect cards(tab) == [
      "cy offers you a swap",
      "bo offers you a swap",
      clash_with("di"),
      "Waiting for di",
      clash_with("bo"),
    ]

    tab.click("Accept all")
    is_put_back = each(false, true)
    if is_put_back { type_in(ann, album, :add, "1") }
    wait(2s)
    expect confirmation(tab) == ["bo", "1 for 1", "cy", "1 for 1"]
    expect forecast(tab) == ["This would spoil your own offer to di."]
    expect tab.is_visible("That's 2 for 2 in all.")
    tab.click("Swap")
    expect stickers_of(ann, album) == if is_put_back { "1x2, 2, 10, 11" } else { "1, 2, 10, 11" }
  })
}

test "Accept all can both leave out an offer and spoil my own, and neither works afterward"
    with scenarios, test_tabs {
  play(() => {
    Four { album, ann, bo, cy, .. } = four("1x4", "10x2", "11x2", "12x2")
    _ = (offer(bo, album, "ann"), offer(cy, album, "ann"), offer(ann, album, "di"))
    type_in(ann, album, :set, "1x2")
    tab = open_screen(ann, album, :my_swaps)
    tab.click("Accept all")
    expect forecast(tab) == [
      "The offer from cy would be left out, because of a clash.",
      "This would spoil your own offer to di.",
    ]
    expect tab.is_visible("That's 1 for 1 in all.")
    tab.click("Swap")
    expect stickers_of(ann, album) == "1, 10"

    tab.click("Find a swap")
    rows = tab.texts(css(".unmatched li > div"))
    expect tab.is_visible("Nothing to swap with these yet")
    expect rows.map(row => row.first_bytes(2)) == ["bo", "cy", "di"]
    expect rows.map(row => row.contains("Your earlier swap no longer works")) == [false, true, true]
  })
}

test "the forecast goes by my album, so an offer that it leaves out may still be accepted"
    with scenarios, test_tabs {
  play(() => {
    Four { album, ann, bo, cy, .. } = four("1x3", "10x2", "11x2")
    _ = (offer(bo, album, "ann"), offer(cy, album, "ann"))
    type_in(ann, album, :remove, "1")
    disable("bo")
    tab = open_screen(ann, album, :my_swaps)
    tab.click("Accept all")
    expect forecast(tab) == ["The offer from cy would be left out, because of a clash."]
    tab.click("Swap")
    expect reports(tab)
      == swapped_with(["cy"], refused: ("bo", "bo's account is disabled, so nothing was swapped."))
    expect stickers_of(ann, album) == "1, 11"
  })
}

type Wanted = Int where 1 <= it <= 3
type Left = Int where 2 <= it <= 4

// One partner's swap with Ann, which takes one or two of her stickers 1 to 3.
data Deal { takes: (Wanted, Wanted), is_anns_offer: Bool, is_broken: Bool }

fn Deal.has(self, sticker: Int) -> Bool { sticker == @takes.0 or sticker == @takes.1 }

const partner_names: List<Text> = ["bo", "cy", "di", "ed", "flo"]

// Bo and Cy always make working offers, so that there's an Accept all to press.
test "whatever clashes, each card names the others, and Accept all does what it said" (
  drawn: [Deal; 5],
  left: [Left; 3],
) with scenarios, test_tabs {
  set_time_limit(5m)
  var deals = drawn.map(deal => deal)
  for at in 0..2 {
    deals[at] = Deal { ..deals[at], is_anns_offer: false, is_broken: false }
  }

  play(() => {
    ann = joined("ann")
    album = set_up_album(ann, size: 30)
    type_in(ann, album, :add, "1-3x9")
    for at, deal in deals {
      (name, spares) = (partner_names[at], "{10 + 2 * at}-{11 + 2 * at}x2")
      partner = collector(name, album, "1-3, {spares}")
      type_in(partner, album, :set, "{deal.takes.0}x0, {deal.takes.1}x0")
      _ = if deal.is_anns_offer { offer(ann, album, name) } else { offer(partner, album, "ann") }
      if deal.is_broken { type_in(partner, album, :remove, spares) }
    }

    type_in(ann, album, :set, "1x{left[0]}, 2x{left[1]}, 3x{left[2]}")
    short = [1, 2, 3].filter(sticker => {
      deals.count(deal => not deal.is_broken and deal.has(sticker)) > left[sticker - 1] - 1
    })

    before = ann.send(Server.offers.open(album.id)).reversed()
    for at, deal in deals {
      if deal.is_broken { continue }
      others = [4, 3, 2, 1, 0].filter(other => {
        other != at
          and not deals[other].is_broken
          and short.any(sticker => deal.has(sticker) and deals[other].has(sticker))
      })

      expect before[at].clashes_with == others.map(other => partner_names[other])
    }

    tab = open_screen(ann, album, :my_swaps)
    tab.click("Accept all")
    (warnings, total) = (forecast(tab), tab.texts(css(".accept-all p > b")))
    tab.click("Swap")
    gained = ann.send(Server.albums.summary(album.id)).progress.got - 3
    expect total == ["That's {gained} for {gained} in all."]

    after = ann.send(Server.offers.open(album.id))
    for at, deal in deals {
      name = partner_names[at]
      is_lost = not deal.is_broken and after.any(it => it.partner == name and not it.works)
      is_named =
        warnings.any(text => unicode.split_where(text, c => not unicode.is_letter(c)).has(name))
      expect is_named == is_lost
    }
  })
}
