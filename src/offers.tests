import test_tabs { BrowserTab, css }
import unicode
import server/scenarios { becomes_true, wait }
import ./account { joined, signed_in }
import ./albums
import ./collecting { Change }
import ./main { play }
import ./scenes {
  Club, Four, after_all_three, all_three_propose, before_any, clashing_offers, club, collector,
  disable, enable, everyones_stickers, four, offer, open_screen, outcomes, renaming, set_up_album,
  stickers_of, three_for_ann, type_in,
}

test "Ann proposes, Bo is told and accepts, and both screens follow" with scenarios, test_tabs {
  play(() => {
    Club { album, ann, bo, .. } = club()
    (anns, bos) = (open_screen(ann, album, :find_a_swap), bo.open_tab("/"))
    anns.click("See swap with bo")
    anns.type("Message (optional)", "Friday?")
    anns.click("Propose this swap")
    expect anns.is_visible("Waiting for bo") and anns.count(css("nav .count")) == 0
    expect anns.texts(css(".offer button")) == ["Withdraw"]
    anns.click("Find a swap")
    expect anns.texts(css(".partner .status")) == ["You've proposed"]
    anns.click("My stickers")

    expect becomes_true(2s, () => bos.is_visible("1 swap to answer"))
    bos.visit("/albums/{album.id}/partners")
    expect bos.texts(css("nav .count")) == ["1"] and bos.is_visible("Waiting for you")
    bos.click("See swap with ann")
    expect bos.texts(css(".gives b")) == ["4", "5"] and bos.texts(css(".gets b")) == ["2", "3"]
    expect bos.is_visible("Friday?")
    bos.click("Accept ann's swap")
    bos.click("Swap")
    expect bos.is_visible("Swapped! You have 2 new stickers.") and bos.count(css("nav .count")) == 0
    expect becomes_true(2s, () => anns.texts(css(".scoreboard dd")) == ["5", "3", "2"])
  })
}

test "a proposed swap is in order of number, and keeps its marks of rarity"
    with scenarios, test_tabs {
  play(() => {
    ann = joined("ann")
    album = set_up_album(ann, size: 30)
    type_in(ann, album, :add, "1x4, 2x2, 3x3")
    bo = collector("bo", album, "4-6x2")
    _ = offer(ann, album, "bo")

    anns = open_screen(ann, album, :my_swaps)
    expect anns.texts(css(".gives b")) == ["1", "2", "3"]
    expect anns.texts(css(".gives small")) == ["3 spares", "1 spare", "2 spares"]
    expect anns.texts(css(".gives .rare")) == ["2"]

    bos = open_screen(bo, album, :my_swaps)
    expect bos.texts(css(".gets b")) == ["1", "2", "3"]
    expect bos.texts(css(".gets small")) == ["3 spares", "1 spare", "2 spares"]
    expect bos.texts(css(".gets .rare")) == ["2"]
  })
}

test "a declined or withdrawn swap moves nothing, and can't be accepted" with scenarios, test_tabs {
  play(() => {
    Club { album, ann, bo, .. } = club()
    id = offer(ann, album, "bo")
    (who, button, outcome) =
      each((bo, "Decline ann's swap", "declined"), (ann, "Withdraw your offer to bo", "withdrawn"))
    tab = open_screen(who, album, :my_swaps)
    tab.click(button)
    expect tab.is_visible("No swaps are waiting for an answer")
    expect bo.send(Server.swaps.accept(album.id, id)) fails e
      and e.message == "This swap has already been {outcome}."
    expect stickers_of(ann, album) == "1x2, 2x3, 3x2"
  })
}

test "a spare that's offered twice gets a warning, and the loser is told why"
    with scenarios, test_tabs {
  play(() => {
    Club { album, ann, bo, cy } = club()
    (_, to_cy) = clashing_offers(ann, album)
    anns = open_screen(ann, album, :find_a_swap)
    anns.click("See swap with bo")
    expect anns.texts(css(".alert"))
      == ["This clashes with your open swap with cy, so they can't all go through."]
    cy.send(Server.swaps.accept(album.id, to_cy))

    bos = open_screen(bo, album, :my_swaps)
    expect bos.is_visible("This swap no longer works. ann no longer has a spare of sticker 3.")
    expect not bos.is_visible("Accept ann's swap")
    bos.click("Look for a new swap")
    bos.click("Propose this swap")
    expect bos.is_visible("Waiting for ann") and bos.texts(css(".offer .gets b")) == ["1", "2"]
  })
}

test "there's no warning if there are enough spares for both" with scenarios {
  play(() => {
    Club { album, ann, .. } = club()
    _ = clashing_offers(ann, album)
    expect ann.send(Server.offers.open(album.id)).flat_map(it => it.rivals) == ["cy", "bo"]
    type_in(ann, album, :add, "3")
    expect ann.send(Server.offers.open(album.id)).all(it => it.rivals.is_empty())
  })
}

test "an acceptance that's overtaken by a change is refused in words" with scenarios, test_tabs {
  play(() => {
    Club { album, ann, bo, .. } = club()
    _ = offer(ann, album, "bo")
    tab = open_screen(bo, album, :my_swaps)
    tab.click("Accept ann's swap")
    tab.set_network(:late_request(1s))
    tab.click("Swap")
    type_in(ann, album, :add, "4")
    expect becomes_true(
      5s,
      () => tab.is_visible("Nothing was swapped. ann no longer needs sticker 4."),
    )
    expect stickers_of(bo, album) == "4x3, 5x2, 6"
  })
}

test "a six-day-old swap is carried out once, whatever the network does" with scenarios, test_tabs {
  play(() => {
    Club { album, ann, bo, .. } = club()
    _ = offer(ann, album, "bo")
    wait(167h)
    tab = open_screen(bo, album, :my_swaps)
    tab.click("Accept ann's swap")
    tab.set_network(each(:lost_request(1), :lost_reply(1), :repeat(5s)))
    tab.click("Swap")
    expect becomes_true(30s, () => tab.is_visible("Swapped! You have 2 new stickers."))
    wait(10s)
    expect stickers_of(bo, album) == "2, 3, 4x2, 5, 6"
  })
}

test "a swap to answer comes first, and one that no longer works is no rival"
    with scenarios, test_tabs {
  play(() => {
    Club { album, ann, bo, cy } = club()
    _ = (offer(bo, album, "ann"), offer(ann, album, "cy"))
    type_in(cy, album, :set, "6")
    tab = open_screen(ann, album, :my_swaps)
    expect tab.texts(css(".offer h2")) == ["bo offers you a swap", "Waiting for cy"]
    expect tab.texts(css(".alert"))
      == ["This swap no longer works. cy no longer has a spare of sticker 6."]
  })
}

fn is_above_the_navigation(tab: BrowserTab, button: Str) -> Bool {
  box = tab.bounding_box(button)
  0.0 < box.y and box.y + box.height < tab.bounding_box(css("nav")).y
}

test "on a phone, no swap of 45 for 45 is in the way of a button" with scenarios, test_tabs {
  set_time_limit(120s)
  play(() => {
    ann = joined("ann")
    album = set_up_album(ann, size: 135)
    type_in(ann, album, :add, "1-45x3")
    (bo, _) = (collector("bo", album, "46-90x2"), collector("cy", album, "91-135x2"))
    tab = open_screen(ann, album, :find_a_swap)
    tab.resize(each(320, 390), 700)
    tab.click("See swap with cy")
    expect is_above_the_navigation(tab, "Propose this swap")
    tab.click("Propose this swap")
    expect is_above_the_navigation(tab, "Withdraw your offer to cy")

    _ = offer(bo, album, "ann")
    tab.click("My swaps")
    expect is_above_the_navigation(tab, "Accept bo's swap")
    expect is_above_the_navigation(tab, "Decline bo's swap")

    // The second swap's button is less than two screens down, until the first is unfolded.
    expect tab.bounding_box("Withdraw your offer to cy").y < 1_400.0
    expect tab.texts(css(".offer .gives b")).size == 20
    tab.click(css(".offer:has(.primary) .unfold"))
    expect tab.texts(css(".offer .gives b")).size == 55
  })
}

// ## Accept all

// Each partner in the confirmation, followed by the size of their offer.
fn listed(tab: BrowserTab) -> List<Text> { tab.texts(css(".accept-all li > *")) }

fn told(tab: BrowserTab) -> List<Text> { tab.texts(css(".report :is(h2, h3, b, strong, p)")) }

const not_accepted = "Not accepted this time"

// What `told` gives if these partners' offers were accepted, and each was 1 for 1.
fn swapped_with(partners: [Text], refused: (Text, Text)? = none) -> List<Text> {
  var lines: List<Text> = ["Swapped! You have {partners.size} new stickers."]
  if refused is some((partner, reason)) { lines += [not_accepted, partner, reason] }
  lines.push("Accepted")
  lines + partners.flat_map(partner => [partner, "1 for 1"])
}

test "Ann cancels Accept all, and then accepts three offers with it" with scenarios, test_tabs {
  play(() => {
    group = three_for_ann()
    Four { album, ann, bo, cy, di } = group
    _ = (offer(bo, album, "ann", "Friday?"), offer(cy, album, "ann"), offer(di, album, "ann"))
    tab = open_screen(ann, album, :my_swaps)
    tab.click("Accept all")
    expect listed(tab) == ["bo", "1 for 1", "cy", "1 for 1", "di", "1 for 1"]
    expect tab.is_visible("That's 3 for 3 in all.")
    if each(false, true) { tab.press("escape") } else { tab.click("Cancel") }
    expect listed(tab).is_empty() and told(tab).is_empty()
    expect everyones_stickers(group) == before_any and tab.count(css(".offer")) == 3

    tab.click("Accept all")
    tab.click("Swap")
    expect told(tab) == swapped_with(["bo", "cy", "di"]) and tab.is_focused(css(".report h2"))
    expect everyones_stickers(group) == after_all_three
    expect outcomes(ann, album) == [:accepted, :accepted, :accepted]
    expect listed(tab).is_empty() and not tab.is_visible("Accept all")

    bos = open_screen(bo, album, :my_swaps)
    expect bos.texts(css(".history :is(b, small, .badge)")) == ["ann", "Friday?", "accepted"]
    expect tab.has_text(css(".history"), "Friday?")
  })
}

test "Accept all needs two offers to answer, and leaves my own proposal alone"
    with scenarios, test_tabs {
  play(() => {
    group = three_for_ann()
    Four { album, ann, bo, di, .. } = group
    _ = (offer(bo, album, "ann"), offer(ann, album, "cy"))
    tab = open_screen(ann, album, :my_swaps)
    expect not tab.is_visible("Accept all")
    _ = offer(di, album, "ann")
    wait(2s)
    tab.click("Accept all")
    expect listed(tab) == ["bo", "1 for 1", "di", "1 for 1"]
    tab.click("Swap")
    expect stickers_of(ann, album) == "1, 2x2, 3, 10, 12"
    expect tab.texts(css(".offer h2")) == ["Waiting for cy"]
  })
}

test "Accept all leaves out an offer that no longer works" with scenarios, test_tabs {
  play(() => {
    group = three_for_ann()
    Four { album, ann, cy, .. } = group
    _ = all_three_propose(group)
    _ = cy.send(Server.collecting.adjust(album.id, [Change { sticker: 11, was: 2, now: 1 }]))
    tab = open_screen(ann, album, :my_swaps)
    tab.click("Accept all")
    expect listed(tab) == ["bo", "1 for 1", "di", "1 for 1"]
    tab.click("Swap")
    expect stickers_of(ann, album) == "1, 2x2, 3, 10, 12"
      and told(tab) == swapped_with(["bo", "di"])
    expect tab.texts(css(".offer .alert"))
      == ["This swap no longer works. cy no longer has a spare of sticker 11."]
  })
}

test "an offer that arrives while the confirmation is open isn't accepted"
    with scenarios, test_tabs {
  play(() => {
    group = three_for_ann()
    Four { album, ann, bo, cy, di } = group
    _ = (offer(bo, album, "ann"), offer(cy, album, "ann"))
    tab = open_screen(ann, album, :my_swaps)
    tab.click("Accept all")
    _ = offer(di, album, "ann")
    wait(2s)
    expect listed(tab) == ["bo", "1 for 1", "cy", "1 for 1"]
    tab.click("Swap")
    expect stickers_of(ann, album) == "1, 2, 3x2, 10, 11"
    expect tab.texts(css(".offer h2")) == ["di offers you a swap"]
  })
}

test "a withdrawn offer doesn't stop the others, and I'm told so until I dismiss it or leave"
    with scenarios, test_tabs {
  play(() => {
    group = three_for_ann()
    Four { album, ann, bo, .. } = group
    ids = all_three_propose(group)
    tab = open_screen(ann, album, :my_swaps)
    tab.click("Accept all")
    bo.send(Server.swaps.withdraw(album.id, ids[0]))
    wait(2s)
    expect listed(tab) == ["bo", "1 for 1", "cy", "1 for 1", "di", "1 for 1"]
    tab.click("Swap")
    expect stickers_of(ann, album) == "1x2, 2, 3, 11, 12"
    wait(1m)
    expect told(tab)
      == swapped_with(["cy", "di"], refused: ("bo", "This swap has already been withdrawn."))

    for button in each<List<Text>>(["Dismiss"], ["Group", "My swaps"]) { tab.click(button) }
    expect told(tab).is_empty()
  })
}

test "a disabled collector's offer is left open, and the others are accepted"
    with scenarios, test_tabs {
  play(() => {
    group = three_for_ann()
    Four { album, ann, .. } = group
    _ = all_three_propose(group)
    disable("cy")
    tab = open_screen(ann, album, :my_swaps)
    tab.click("Accept all")
    tab.click("Swap")
    expect stickers_of(ann, album) == "1, 2x2, 3, 10, 12"
    expect told(tab) == swapped_with(
      ["bo", "di"],
      refused: ("cy", "cy's account is disabled, so nothing was swapped."),
    )
    expect tab.texts(css(".offer h2")) == ["cy offers you a swap"]
    enable("cy")
    expect stickers_of(signed_in("cy"), album) == "11x2"
  })
}

test "an offer that expires while the confirmation is open isn't accepted"
    with scenarios, test_tabs {
  play(() => {
    group = three_for_ann()
    Four { album, ann, bo, cy, di } = group
    _ = offer(bo, album, "ann")
    wait(24h)
    _ = (offer(cy, album, "ann"), offer(di, album, "ann"))
    wait(143h + 59m)
    tab = open_screen(ann, album, :my_swaps)
    tab.click("Accept all")
    wait(2m)
    tab.click("Swap")
    expect stickers_of(ann, album) == "1x2, 2, 3, 11, 12"
    expect told(tab) == swapped_with(
      ["cy", "di"],
      refused: ("bo", "This swap has expired, since it wasn't answered within a week."),
    )
  })
}

test "offers are listed by age, and their sizes are added up" with scenarios, test_tabs {
  play(() => {
    group = four("1-6x2", "10-11x2", "12x2", "13-15x2")
    for client in [group.di, group.bo, group.cy] { _ = offer(client, group.album, "ann") }
    tab = open_screen(group.ann, group.album, :my_swaps)
    tab.click("Accept all")
    expect listed(tab) == ["di", "3 for 3", "bo", "2 for 2", "cy", "1 for 1"]
    expect tab.is_visible("That's 6 for 6 in all.")
    type_in(group.cy, group.album, :remove, "12")
    tab.click("Swap")
    expect told(tab) == [
      "Swapped! You have 5 new stickers.",
      not_accepted,
      "cy",
      "Nothing was swapped. cy no longer has a spare of sticker 12.",
      "Accepted",
      "di",
      "3 for 3",
      "bo",
      "2 for 2",
    ]
  })
}

test "a report outlasts another Accept all, and accepting one offer" with scenarios, test_tabs {
  play(() => {
    group = three_for_ann()
    _ = all_three_propose(group)
    for name in ["bo", "cy", "di"] { disable(name) }
    tab = open_screen(group.ann, group.album, :my_swaps)
    tab.click("Accept all")
    tab.click("Swap")
    first = told(tab)
    expect first[..3] == ["You have no new stickers.", not_accepted, "bo"]

    for name in ["bo", "cy", "di"] { enable(name) }
    wait(2s)
    tab.click("Accept bo's swap")
    tab.click("Swap")
    wait(2s)
    tab.click("Accept all")
    tab.click("Swap")
    expect told(tab) == swapped_with(["cy", "di"]) + first
    tab.click(css(".report:has(.accepted) button"))
    expect told(tab) == first
  })
}

test "I'm told just what was accepted, whatever the network does" with scenarios, test_tabs {
  play(() => {
    group = three_for_ann()
    _ = all_three_propose(group)
    tab = open_screen(group.ann, group.album, :my_swaps)
    tab.click("Accept all")
    tab.set_network(each(:lost_request(1), :lost_reply(1), :late_reply(5s), :repeat(5s)))
    tab.double_click("Swap")
    wait(30s)
    expect told(tab) == swapped_with(["bo", "cy", "di"])
    expect everyones_stickers(group) == after_all_three
  })
}

test "in an outage nothing is said to be accepted, and the confirmation can be tried again"
    with scenarios, test_tabs {
  play(() => {
    group = three_for_ann()
    _ = all_three_propose(group)
    tab = open_screen(group.ann, group.album, :my_swaps)
    tab.click("Accept all")
    tab.set_network(:offline)
    tab.click("Swap")
    wait(1m)
    tab.set_network(:ok)
    wait(10s)
    expect told(tab).is_empty() and everyones_stickers(group) == before_any
    expect tab.count(css(".accept-all [role=alert]")) == 1
    tab.click("Swap")
    expect told(tab) == swapped_with(["bo", "cy", "di"])
  })
}

test "once it's confirmed, Accept all can't seem to be canceled" with scenarios, test_tabs {
  play(() => {
    group = three_for_ann()
    _ = all_three_propose(group)
    tab = open_screen(group.ann, group.album, :my_swaps)
    tab.click("Accept all")
    tab.set_network(:offline)
    tab.click("Swap")
    wait(1s)
    if each(false, true) { tab.press("escape") } else { tab.click("Cancel") }
    expect listed(tab).size == 6
    tab.set_network(:ok)
    expect becomes_true(30s, () => told(tab) == swapped_with(["bo", "cy", "di"]))
  })
}

test "on a phone, Accept all, its confirmation and its report are all in sight"
    with scenarios, test_tabs {
  set_time_limit(120s)
  play(() => {
    group = three_for_ann()
    ids = all_three_propose(group)
    (width, height, dis_name) = each((320, 600, "di"), (390, 700, "Di".repeat(50)))
    _ = group.di.send(renaming("di", dis_name))
    tab = open_screen(group.ann, group.album, :my_swaps)
    tab.resize(width, height)
    expect is_above_the_navigation(tab, "Accept all")

    tab.click("Accept all")
    for box in tab.bounding_boxes(css(".accept-all :is(h2, li, p, button)")) {
      expect 0.0 < box.y and box.y + box.height < F64(height)
    }

    expect not tab.overflows_horizontally(css(".accept-all"))
    group.bo.send(Server.swaps.withdraw(group.album.id, ids[0]))
    tab.click("Swap")
    expect is_above_the_navigation(tab, css(".report"))
    expect not tab.bounding_box(css(".report")).overlaps(tab.bounding_box(css(".shell > header")))
    expect not tab.overflows_horizontally(css(".report"))
  })
}

// ## Clashes

// Each card's heading, followed by its warning if it has one.
fn cards(tab: BrowserTab) -> List<Text> { tab.texts(css(".offer :is(h2, .alert)")) }

fn clash_with(partners: Str) -> Text {
  noun = if partners.contains(" and ") { "swaps" } else { "swap" }
  "This clashes with your open {noun} with {partners}, so they can't all go through."
}

fn forecast(tab: BrowserTab) -> List<Text> { tab.texts(css(".accept-all .alert")) }

test "three offers for two spares each warn me, and Accept all says whom it would leave out"
    with scenarios, test_tabs {
  play(() => {
    group = four("1x4", "10x2", "11x2", "12x2")
    Four { album, ann, bo, cy, di } = group
    _ = all_three_propose(group)
    tab = open_screen(ann, album, :my_swaps)
    expect tab.count(css(".offer")) == 3 and tab.count(css(".alert")) == 0

    type_in(ann, album, :remove, "1")
    wait(2s)
    expect cards(tab) == [
      "di offers you a swap",
      clash_with("cy and bo"),
      "cy offers you a swap",
      clash_with("di and bo"),
      "bo offers you a swap",
      clash_with("di and cy"),
    ]
    for other in [bo, cy, di] {
      expect cards(open_screen(other, album, :my_swaps)) == ["Waiting for ann"]
    }

    tab.click("Accept all")
    expect listed(tab) == ["bo", "1 for 1", "cy", "1 for 1", "di", "1 for 1"]
    expect forecast(tab) == ["The offer from di would be left out, because of a clash."]
    expect tab.is_visible("That's 2 for 2 in all.")
    tab.click("Swap")
    expect stickers_of(ann, album) == "1, 10, 11"
    expect told(tab) == swapped_with(
      ["bo", "cy"],
      refused: ("di", "Nothing was swapped. You no longer have a spare of sticker 1."),
    )
  })
}

test "my own three offers warn me until I withdraw one" with scenarios, test_tabs {
  play(() => {
    group = four("1x4", "10x2", "11x2", "12x2")
    Four { album, ann, cy, di, .. } = group
    ids = ["bo", "cy", "di"].map(name => offer(ann, album, name))
    type_in(ann, album, :remove, "1")
    tab = open_screen(ann, album, :my_swaps)
    expect tab.texts(css(".alert"))
      == ["cy and bo", "di and bo", "di and cy"].map(it => clash_with(it))

    tab.click("Withdraw your offer to bo")
    expect cards(tab) == ["Waiting for di", "Waiting for cy"]
    cy.send(Server.swaps.accept(album.id, ids[1]))
    di.send(Server.swaps.accept(album.id, ids[2]))
    expect stickers_of(ann, album) == "1, 11, 12"
  })
}

test "Accept all names my own offer that it would spoil, as things were when it opened"
    with scenarios, test_tabs {
  play(() => {
    group = four("1x3, 2x2", "2, 10x2", "1, 11x2", "2, 12x2")
    Four { album, ann, bo, cy, .. } = group
    _ = (offer(bo, album, "ann"), offer(cy, album, "ann"), offer(ann, album, "di"))
    type_in(ann, album, :remove, "1")
    tab = open_screen(ann, album, :my_swaps)
    expect cards(tab) == [
      "cy offers you a swap",
      "bo offers you a swap",
      clash_with("di"),
      "Waiting for di",
      clash_with("bo"),
    ]

    tab.click("Accept all")
    is_put_back = each(false, true)
    if is_put_back { type_in(ann, album, :add, "1") }
    wait(2s)
    expect listed(tab) == ["bo", "1 for 1", "cy", "1 for 1"]
    expect forecast(tab) == ["This would spoil your own offer to di."]
    expect tab.is_visible("That's 2 for 2 in all.")
    tab.click("Swap")
    expect stickers_of(ann, album) == if is_put_back { "1x2, 2, 10, 11" } else { "1, 2, 10, 11" }
  })
}

type Wanted = Int where 1 <= it <= 3
type Left = Int where 2 <= it <= 4

// One partner's swap with Ann, which takes one or two of her stickers 1 to 3.
data Deal { takes: (Wanted, Wanted), is_anns_offer: Bool, is_broken: Bool }

fn Deal.has(self, sticker: Int) -> Bool { sticker == @takes.0 or sticker == @takes.1 }

const partner_names: List<Text> = ["bo", "cy", "di", "ed", "flo"]

// Bo and Cy always make working offers, so that there's an Accept all to press.
test "whatever clashes, each card names the others, and Accept all does what it said" (
  drawn: [Deal; 5],
  left: [Left; 3],
) with scenarios, test_tabs {
  set_time_limit(5m)
  var deals = drawn.map(deal => deal)
  for at in 0..2 {
    deals[at] = Deal { ..deals[at], is_anns_offer: false, is_broken: false }
  }

  play(() => {
    ann = joined("ann")
    album = set_up_album(ann, size: 30)
    type_in(ann, album, :add, "1-3x9")
    for at, deal in deals {
      (name, spares) = (partner_names[at], "{10 + 2 * at}-{11 + 2 * at}x2")
      partner = collector(name, album, "1-3, {spares}")
      type_in(partner, album, :set, "{deal.takes.0}x0, {deal.takes.1}x0")
      _ = if deal.is_anns_offer { offer(ann, album, name) } else { offer(partner, album, "ann") }
      if deal.is_broken { type_in(partner, album, :remove, spares) }
    }

    type_in(ann, album, :set, "1x{left[0]}, 2x{left[1]}, 3x{left[2]}")
    short = [1, 2, 3].filter(sticker => {
      deals.count(deal => not deal.is_broken and deal.has(sticker)) > left[sticker - 1] - 1
    })

    before = ann.send(Server.offers.open(album.id)).reversed()
    for at, deal in deals {
      if deal.is_broken { continue }
      rivals = [4, 3, 2, 1, 0].filter(other => {
        other != at
          and not deals[other].is_broken
          and short.any(sticker => deal.has(sticker) and deals[other].has(sticker))
      })

      expect before[at].rivals == rivals.map(other => partner_names[other])
    }

    tab = open_screen(ann, album, :my_swaps)
    tab.click("Accept all")
    (warnings, total) = (forecast(tab), tab.texts(css(".accept-all p > b")))
    tab.click("Swap")
    gained = ann.send(Server.albums.summary(album.id)).progress.got - 3
    expect total == ["That's {gained} for {gained} in all."]

    after = ann.send(Server.offers.open(album.id))
    for at, deal in deals {
      name = partner_names[at]
      is_lost =
        not deal.is_broken and after.any(it => it.partner == name and not it.obstacles.is_empty())
      is_named =
        warnings.any(text => unicode.split_where(text, c => not unicode.is_letter(c)).has(name))
      expect is_named == is_lost
    }
  })
}
