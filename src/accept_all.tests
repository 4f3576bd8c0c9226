// "Accept all" on the page. swaps.tests has the call that it makes, and clashes.tests its forecast.
import test_tabs { css }
import server/scenarios { becomes_true, wait }
import ./account { signed_in }
import ./collecting { Change }
import ./main { play }
import ./scenes {
  Four, after_all_three, all_three_propose, before_any, confirmation, disable, enable,
  everyones_stickers, four, is_above_the_navigation, not_accepted, offer, open_screen, outcomes,
  renaming, reports, stickers_of, swapped_with, three_for_ann, type_in,
}
import ./swaps

test "Ann cancels Accept all, and then accepts three offers with it" with scenarios, test_tabs {
  play(() => {
    group = three_for_ann()
    Four { album, ann, bo, cy, di } = group
    _ = (offer(bo, album, "ann", "Friday?"), offer(cy, album, "ann"), offer(di, album, "ann"))
    tab = open_screen(ann, album, :my_swaps)
    tab.click("Accept all")
    expect confirmation(tab) == ["bo", "1 for 1", "cy", "1 for 1", "di", "1 for 1"]
    expect tab.is_visible("That's 3 for 3 in all.")
    if each(false, true) { tab.press("escape") } else { tab.click("Cancel") }
    expect confirmation(tab).is_empty() and reports(tab).is_empty()
    expect everyones_stickers(group) == before_any and tab.count(css(".offer")) == 3

    tab.click("Accept all")
    tab.click("Swap")
    expect reports(tab) == swapped_with(["bo", "cy", "di"]) and tab.is_focused(css(".report h2"))
    expect everyones_stickers(group) == after_all_three
    expect outcomes(ann, album) == [:accepted, :accepted, :accepted]
    expect confirmation(tab).is_empty() and not tab.is_visible("Accept all")

    bos = open_screen(bo, album, :my_swaps)
    expect bos.texts(css(".history :is(b, small, .badge)")) == ["ann", "Friday?", "accepted"]
    expect tab.has_text(css(".history"), "Friday?")
  })
}

test "Accept all needs two offers to answer, and leaves my own proposal alone"
    with scenarios, test_tabs {
  play(() => {
    group = three_for_ann()
    Four { album, ann, bo, di, .. } = group
    _ = (offer(bo, album, "ann"), offer(ann, album, "cy"))
    tab = open_screen(ann, album, :my_swaps)
    expect not tab.is_visible("Accept all")
    _ = offer(di, album, "ann")
    wait(2s)
    tab.click("Accept all")
    expect confirmation(tab) == ["bo", "1 for 1", "di", "1 for 1"]
    tab.click("Swap")
    expect stickers_of(ann, album) == "1, 2x2, 3, 10, 12"
    expect tab.texts(css(".offer h2")) == ["Waiting for cy"]
  })
}

test "Accept all leaves out an offer that no longer works" with scenarios, test_tabs {
  play(() => {
    group = three_for_ann()
    Four { album, ann, cy, .. } = group
    _ = all_three_propose(group)
    _ = cy.send(Server.collecting.adjust(album.id, [Change { sticker: 11, was: 2, now: 1 }]))
    tab = open_screen(ann, album, :my_swaps)
    tab.click("Accept all")
    expect confirmation(tab) == ["bo", "1 for 1", "di", "1 for 1"]
    tab.click("Swap")
    expect stickers_of(ann, album) == "1, 2x2, 3, 10, 12"
      and reports(tab) == swapped_with(["bo", "di"])
    expect tab.texts(css(".offer .alert"))
      == ["This swap no longer works. cy no longer has a spare of sticker 11."]
  })
}

test "an offer that arrives while the confirmation is open isn't accepted"
    with scenarios, test_tabs {
  play(() => {
    group = three_for_ann()
    Four { album, ann, bo, cy, di } = group
    _ = (offer(bo, album, "ann"), offer(cy, album, "ann"))
    tab = open_screen(ann, album, :my_swaps)
    tab.click("Accept all")
    _ = offer(di, album, "ann")
    wait(2s)
    expect confirmation(tab) == ["bo", "1 for 1", "cy", "1 for 1"]
    tab.click("Swap")
    expect stickers_of(ann, album) == "1, 2, 3x2, 10, 11"
    expect tab.texts(css(".offer h2")) == ["di offers you a swap"]
  })
}

test "a withdrawn offer doesn't stop the others, and I'm told so until I dismiss it or leave"
    with scenarios, test_tabs {
  play(() => {
    group = three_for_ann()
    Four { album, ann, bo, .. } = group
    ids = all_three_propose(group)
    tab = open_screen(ann, album, :my_swaps)
    tab.click("Accept all")
    bo.send(Server.swaps.withdraw(album.id, ids[0]))
    wait(2s)
    expect confirmation(tab) == ["bo", "1 for 1", "cy", "1 for 1", "di", "1 for 1"]
    tab.click("Swap")
    expect stickers_of(ann, album) == "1x2, 2, 3, 11, 12"
    wait(1m)
    expect reports(tab)
      == swapped_with(["cy", "di"], refused: ("bo", "This swap has already been withdrawn."))

    for button in each<List<Text>>(["Dismiss"], ["Group", "My swaps"]) { tab.click(button) }
    expect reports(tab).is_empty()
  })
}

test "a disabled collector's offer is left open, and the others are accepted"
    with scenarios, test_tabs {
  play(() => {
    group = three_for_ann()
    Four { album, ann, .. } = group
    _ = all_three_propose(group)
    disable("cy")
    tab = open_screen(ann, album, :my_swaps)
    tab.click("Accept all")
    tab.click("Swap")
    expect stickers_of(ann, album) == "1, 2x2, 3, 10, 12"
    expect reports(tab) == swapped_with(
      ["bo", "di"],
      refused: ("cy", "cy's account is disabled, so nothing was swapped."),
    )
    expect tab.texts(css(".offer h2")) == ["cy offers you a swap"]
    enable("cy")
    expect stickers_of(signed_in("cy"), album) == "11x2"
  })
}

test "an offer that expires while the confirmation is open isn't accepted"
    with scenarios, test_tabs {
  play(() => {
    group = three_for_ann()
    Four { album, ann, bo, cy, di } = group
    _ = offer(bo, album, "ann")
    wait(24h)
    _ = (offer(cy, album, "ann"), offer(di, album, "ann"))
    wait(143h + 59m)
    tab = open_screen(ann, album, :my_swaps)
    tab.click("Accept all")
    wait(2m)
    tab.click("Swap")
    expect stickers_of(ann, album) == "1x2, 2, 3, 11, 12"
    expect reports(tab) == swapped_with(
      ["cy", "di"],
      refused: ("bo", "This swap has expired, since it wasn't answered within a week."),
    )
  })
}

test "offers are listed by age, and their sizes are added up" with scenarios, test_tabs {
  play(() => {
    group = four("1-6x2", "10-11x2", "12x2", "13-15x2")
    for client in [group.di, group.bo, group.cy] { _ = offer(client, group.album, "ann") }
    tab = open_screen(group.ann, group.album, :my_swaps)
    tab.click("Accept all")
    expect confirmation(tab) == ["di", "3 for 3", "bo", "2 for 2", "cy", "1 for 1"]
    expect tab.is_visible("That's 6 for 6 in all.")
    type_in(group.cy, group.album, :remove, "12")
    tab.click("Swap")
    expect reports(tab) == [
      "Swapped! You have 5 new stickers.",
      not_accepted,
      "cy",
      "Nothing was swapped. cy no longer has a spare of sticker 12.",
      "Accepted",
      "di",
      "3 for 3",
      "bo",
      "2 for 2",
    ]
  })
}

test "a report outlasts another Accept all, and accepting one offer" with scenarios, test_tabs {
  play(() => {
    group = three_for_ann()
    _ = all_three_propose(group)
    for name in ["bo", "cy", "di"] { disable(name) }
    tab = open_screen(group.ann, group.album, :my_swaps)
    tab.click("Accept all")
    tab.click("Swap")
    first = reports(tab)
    expect first[..3] == ["You have no new stickers.", not_accepted, "bo"]

    for name in ["bo", "cy", "di"] { enable(name) }
    wait(2s)
    tab.click("Accept bo's swap")
    tab.click("Swap")
    wait(2s)
    tab.click("Accept all")
    tab.click("Swap")
    expect reports(tab) == swapped_with(["cy", "di"]) + first
    tab.click(css(".report:has(.accepted) button"))
    expect reports(tab) == first
  })
}

test "I'm told just what was accepted, whatever the network does" with scenarios, test_tabs {
  play(() => {
    group = three_for_ann()
    _ = all_three_propose(group)
    tab = open_screen(group.ann, group.album, :my_swaps)
    tab.click("Accept all")
    tab.set_network(each(:lost_request(1), :lost_reply(1), :late_reply(5s), :repeat(5s)))
    tab.double_click("Swap")
    wait(30s)
    expect reports(tab) == swapped_with(["bo", "cy", "di"])
    expect everyones_stickers(group) == after_all_three
  })
}

test "in an outage nothing is said to be accepted, and the confirmation can be tried again"
    with scenarios, test_tabs {
  play(() => {
    group = three_for_ann()
    _ = all_three_propose(group)
    tab = open_screen(group.ann, group.album, :my_swaps)
    tab.click("Accept all")
    tab.set_network(:offline)
    tab.click("Swap")
    wait(1m)
    tab.set_network(:ok)
    wait(10s)
    expect reports(tab).is_empty() and everyones_stickers(group) == before_any
    expect tab.count(css(".accept-all [role=alert]")) == 1
    tab.click("Swap")
    expect reports(tab) == swapped_with(["bo", "cy", "di"])
  })
}

test "once it's confirmed, Accept all can't seem to be canceled" with scenarios, test_tabs {
  play(() => {
    group = three_for_ann()
    _ = all_three_propose(group)
    tab = open_screen(group.ann, group.album, :my_swaps)
    tab.click("Accept all")
    tab.set_network(:offline)
    tab.click("Swap")
    wait(1s)
    if each(false, true) { tab.press("escape") } else { tab.click("Cancel") }
    expect confirmation(tab).size == 6
    tab.set_network(:ok)
    expect becomes_true(30s, () => reports(tab) == swapped_with(["bo", "cy", "di"]))
  })
}

test "on a phone, Accept all, its confirmation and its report are all in sight"
    with scenarios, test_tabs {
  set_time_limit(120s)
  play(() => {
    group = three_for_ann()
    ids = all_three_propose(group)
    (width, height, dis_name) = each((320, 600, "di"), (390, 700, "Di".repeat(50)))
    _ = group.di.send(renaming("di", dis_name))
    tab = open_screen(group.ann, group.album, :my_swaps)
    tab.resize(width, height)
    expect is_above_the_navigation(tab, "Accept all")

    tab.click("Accept all")
    for box in tab.bounding_boxes(css(".accept-all :is(h2, li, p, button)")) {
      expect 0.0 < box.y and box.y + box.height < F64(height)
    }

    expect not tab.overflows_horizontally(css(".accept-all"))
    group.bo.send(Server.swaps.withdraw(group.album.id, ids[0]))
    tab.click("Swap")
    expect is_above_the_navigation(tab, css(".report"))
    expect not tab.bounding_box(css(".report")).overlaps(tab.bounding_box(css(".shell > header")))
    expect not tab.overflows_horizontally(css(".report"))
  })
}
