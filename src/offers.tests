import test_tabs { css }
import server/scenarios { becomes_true, wait }
import ./account { joined }
import ./main { play }
import ./scenes {
  Club, Four, club, collector, four, is_above_the_navigation, offer, open_screen, outcomes,
  set_up_album, stickers_of, type_in,
}

test "Ann proposes, Bo is told and accepts, and both screens follow" with scenarios, test_tabs {
  play(() => {
    Club { album, ann, bo, .. } = club()
    (anns, bos) = (open_screen(ann, album, :find_a_swap), bo.open_tab("/"))
    anns.click("See swap with bo")
    anns.type("Message (optional)", "Friday?")
    anns.click("Propose this swap")
    expect anns.is_visible("Waiting for bo") and anns.count(css("nav .count")) == 0
    expect anns.texts(css(".offer button")) == ["Withdraw"]
    anns.click("Find a swap")
    expect anns.texts(css(".partner .status")) == ["You've proposed"]
    anns.click("My stickers")

    expect becomes_true(2s, () => bos.is_visible("1 swap to answer"))
    bos.visit("/albums/{album.id}/partners")
    expect bos.texts(css("nav .count")) == ["1"] and bos.is_visible("Waiting for you")
    bos.click("See swap with ann")
    expect bos.texts(css(".gives b")) == ["4", "5"] and bos.texts(css(".gets b")) == ["2", "3"]
    expect bos.is_visible("Friday?")
    bos.click("Accept ann's swap")
    bos.click("Swap")
    expect bos.is_visible("Swapped! You have 2 new stickers.") and bos.count(css("nav .count")) == 0
    expect becomes_true(2s, () => anns.texts(css(".scoreboard dd")) == ["5", "3", "2"])
  })
}

test "a proposed swap is in order of number, and keeps its marks of rarity"
    with scenarios, test_tabs {
  play(() => {
    ann = joined("ann")
    album = set_up_album(ann, size: 30)
    type_in(ann, album, :add, "1x4, 2x2, 3x3")
    bo = collector("bo", album, "4-6x2")
    _ = offer(ann, album, "bo")

    anns = open_screen(ann, album, :my_swaps)
    expect anns.texts(css(".gives b")) == ["1", "2", "3"]
    expect anns.texts(css(".gives small")) == ["3 spares", "1 spare", "2 spares"]
    expect anns.texts(css(".gives .rare")) == ["2"]

    bos = open_screen(bo, album, :my_swaps)
    expect bos.texts(css(".gets b")) == ["1", "2", "3"]
    expect bos.texts(css(".gets small")) == ["3 spares", "1 spare", "2 spares"]
    expect bos.texts(css(".gets .rare")) == ["2"]
  })
}

test "a declined or withdrawn swap moves nothing, and can't be accepted" with scenarios, test_tabs {
  play(() => {
    Club { album, ann, bo, .. } = club()
    id = offer(ann, album, "bo")
    (who, button, outcome) =
      each((bo, "Decline ann's swap", "declined"), (ann, "Withdraw your offer to bo", "withdrawn"))
    tab = open_screen(who, album, :my_swaps)
    tab.click(button)
    expect tab.is_visible("No swaps are waiting for an answer")
    expect bo.send(Server.swaps.accept(album.id, id)) fails e
      and e.message == "This swap has already been {outcome}."
    expect stickers_of(ann, album) == "1x2, 2x3, 3x2"
  })
}

test "an acceptance that's overtaken by a change is refused in words" with scenarios, test_tabs {
  play(() => {
    Club { album, ann, bo, .. } = club()
    _ = offer(ann, album, "bo")
    tab = open_screen(bo, album, :my_swaps)
    tab.click("Accept ann's swap")
    tab.set_network(:late_request(1s))
    tab.click("Swap")
    type_in(ann, album, :add, "4")
    expect becomes_true(
      5s,
      () => tab.is_visible("Nothing was swapped. ann no longer needs sticker 4."),
    )
    expect stickers_of(bo, album) == "4x3, 5x2, 6"
  })
}

test "a six-day-old swap is carried out once, whatever the network does" with scenarios, test_tabs {
  play(() => {
    Club { album, ann, bo, .. } = club()
    _ = offer(ann, album, "bo")
    wait(167h)
    tab = open_screen(bo, album, :my_swaps)
    tab.click("Accept ann's swap")
    tab.set_network(each(:lost_request(1), :lost_reply(1), :repeat(5s)))
    tab.click("Swap")
    expect becomes_true(30s, () => tab.is_visible("Swapped! You have 2 new stickers."))
    wait(10s)
    expect stickers_of(bo, album) == "2, 3, 4x2, 5, 6"
  })
}

test "a swap to answer comes first, and one that no longer works clashes with none"
    with scenarios, test_tabs {
  play(() => {
    Club { album, ann, bo, cy } = club()
    _ = (offer(bo, album, "ann"), offer(ann, album, "cy"))
    type_in(cy, album, :set, "6")
    tab = open_screen(ann, album, :my_swaps)
    expect tab.texts(css(".offer h2")) == ["bo offers you a swap", "Waiting for cy"]
    expect tab.texts(css(".alert"))
      == ["This swap no longer works. cy no longer has a spare of sticker 6."]
  })
}

test "an offer that no longer works still counts, and can be accepted once it works again"
    with scenarios, test_tabs {
  play(() => {
    Four { album, ann, bo, .. } = four("1x2", "10x2")
    _ = offer(bo, album, "ann")
    type_in(ann, album, :remove, "1")
    tab = open_screen(ann, album, :find_a_swap)
    expect tab.texts(css(".unmatched .status")) == ["Your earlier swap no longer works"]
    expect tab.texts(css("nav .count")) == ["1"]
    expect ann.open_tab("/").is_visible("1 swap to answer")

    type_in(ann, album, :add, "1")
    wait(2s)
    expect tab.texts(css(".partner :is(h2, .status)")) == ["bo", "Waiting for you"]
    tab.click("See swap with bo")
    tab.click("Accept bo's swap")
    tab.click("Swap")
    expect stickers_of(ann, album) == "1, 10" and outcomes(ann, album) == [:accepted]
    expect tab.count(css("nav .count")) == 0
  })
}

test "on a phone, no swap of 45 for 45 is in the way of a button" with scenarios, test_tabs {
  set_time_limit(120s)
  play(() => {
    ann = joined("ann")
    album = set_up_album(ann, size: 135)
    type_in(ann, album, :add, "1-45x3")
    (bo, _) = (collector("bo", album, "46-90x2"), collector("cy", album, "91-135x2"))
    tab = open_screen(ann, album, :find_a_swap)
    tab.resize(each(320, 390), 700)
    tab.click("See swap with cy")
    expect is_above_the_navigation(tab, "Propose this swap")
    tab.click("Propose this swap")
    expect is_above_the_navigation(tab, "Withdraw your offer to cy")

    _ = offer(bo, album, "ann")
    tab.click("My swaps")
    expect is_above_the_navigation(tab, "Accept bo's swap")
    expect is_above_the_navigation(tab, "Decline bo's swap")

    // The second swap's button is less than two screens down, until the first is unfolded.
    expect tab.bounding_box("Withdraw your offer to cy").y < 1_400.0
    expect tab.texts(css(".offer .gives b")).size == 20
    tab.click(css(".offer:has(.primary) .unfold"))
    expect tab.texts(css(".offer .gives b")).size == 55
  })
}
