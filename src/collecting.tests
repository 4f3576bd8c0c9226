import test_server { NetworkMode }
import test_tabs { BrowserTab, css }
import server/scenarios { becomes_true, wait }
import ./account { joined }
import ./main { play }
import ./scenes { Four, collector, four, offer, open_screen, set_up_album, stickers_of, type_in }
import ./swaps

// Returns how many they've got, how many they need, and their spares.
fn score(tab: BrowserTab) -> List<Text> { tab.texts(css(".scoreboard dd")) }

test "a collector adds, removes and recounts stickers, and undoes the last list"
    with scenarios, test_tabs {
  play(() => {
    ann = joined("ann")
    tab = open_screen(ann, set_up_album(ann), :my_stickers)
    tab.type("Sticker numbers", "1-4, 7x3, 2")
    tab.click("Add 8 stickers")
    expect score(tab) == ["5", "15", "3"] and tab.is_visible("25% complete")
    expect tab.is_visible("Added 8 stickers: 5 new.") and tab.value("Sticker numbers") == ""

    tab.click("Remove")
    tab.type("Sticker numbers", "1 7")
    tab.click("Remove 2 stickers")
    expect score(tab) == ["4", "16", "2"] and tab.is_visible("Removed 2 stickers.")

    tab.click("Recount")
    tab.type("Sticker numbers", "2x0, 3, 4x5")
    tab.click("Recount 6 stickers")
    expect score(tab) == ["3", "17", "5"] and tab.is_visible("Changed 2 counts.")
    tab.click("Undo")
    expect score(tab) == ["4", "16", "2"]
  })
}

test "an Undo is refused if a swap has changed one of its counts" with scenarios, test_tabs {
  play(() => {
    Four { album, ann, bo, .. } = four("1", "10x2")
    tab = open_screen(ann, album, :my_stickers)
    tab.type("Sticker numbers", "1, 2")
    tab.click("Add 2 stickers")
    bo.send(Server.swaps.accept(album.id, offer(ann, album, "bo")))
    tab.click("Undo")
    expect tab.is_visible(
      "Your count of sticker 1 has changed to 1 in the meantime, so nothing was saved."
    )
    expect stickers_of(ann, album) == "1, 2, 10"
  })
}

test "a list with a mistake saves nothing, and stays to be corrected" with scenarios, test_tabs {
  play(() => {
    album = set_up_album(joined("ann"))
    bo = collector("bo", album, "1x99")
    tab = open_screen(bo, album, :my_stickers)
    (verb, list, message) = each(
      ("Add", "2, 21", "There's no sticker 21. This album runs from 1 to 20."),
      ("Add", "2, 1", "That would be more than 99 copies of sticker 1."),
      ("Add", " ", "Type at least one sticker's number."),
      ("Remove", "1, 2", "You have 0 copies of sticker 2, so you can't remove 1."),
    )
    tab.click(verb)
    tab.type("Sticker numbers", list)
    tab.click(css(".entry .primary"))
    expect tab.is_visible(message) and tab.value("Sticker numbers") == list
    expect score(tab) == ["1", "19", "98"]
  })
}

test "a list that's too long to send is refused in words, and stays" with scenarios, test_tabs {
  play(() => {
    ann = joined("ann")
    (tab, list) = (open_screen(ann, set_up_album(ann), :my_stickers), "1".pad_end(30_001))
    tab.paste("Sticker numbers", list)
    tab.click(css(".entry .primary"))
    expect tab.is_visible("That list is too long. Enter it in parts.")
    expect tab.value("Sticker numbers") == list and score(tab) == ["0", "20", "0"]
  })
}

test "a list is added once, whatever the network does" with scenarios, test_tabs {
  play(() => {
    ann = joined("ann")
    tab = open_screen(ann, set_up_album(ann), :my_stickers)
    tab.type("Sticker numbers", "1-20")
    tab.set_network(each(:lost_request(1), :lost_reply(1), :repeat(5s)))
    tab.click("Add 20 stickers")
    wait(45s)
    expect score(tab) == ["20", "0", "0"] and tab.is_visible("Your album is complete!")
  })
}

test "on a phone, a toast is above the navigation" with scenarios, test_tabs {
  set_time_limit(120s)
  play(() => {
    ann = joined("ann")
    tab = open_screen(ann, set_up_album(ann), :my_stickers)
    tab.resize(each(320, 390, 768), 800)
    tab.type("Sticker numbers", "1")
    tab.click("Add 1 sticker")
    toast = tab.bounding_box(css(".toast"))
    expect 0.0 < toast.y and toast.y + toast.height < tab.bounding_box(css("nav")).y
  })
}

test "opening the invitation again keeps a collector's stickers" with scenarios, test_tabs {
  play(() => {
    album = set_up_album(joined("ann"))
    bo = collector("bo", album, "1x2")
    tab = open_screen(bo, album, :invitation)
    tab.click("Open this album")
    expect score(tab) == ["1", "19", "1"]
  })
}

test "an album's card shows the collector's progress" with scenarios, test_tabs {
  play(() => {
    tab = collector("bo", set_up_album(joined("ann")), "1-3, 9x7").open_tab("/")
    expect tab.is_visible("4 of 20 · 6 spares")
    expect tab.attribute(css("progress"), "value") == "4"
      and tab.attribute(css("progress"), "max") == "20"
  })
}

test "a direct call can't add a sticker outside the album, or let a stranger in" with scenarios {
  play(() => {
    ann = joined("ann")
    album = set_up_album(ann)
    adding = Server.collecting.adjust(album.id, [Change { sticker: 21, was: 0, now: 1 }])
    expect ann.send(adding) fails e and e.message.starts_with("There's no sticker 21.")
    expect type_in(joined("mal"), album, :add, "1") fails e and e.kind is :not_found
  })
}

// ## Typing during a save

// A phone's keyboard may set the box's whole text, where a real one sends a key at a time.
fn type_at_end(tab: BrowserTab, more: Str, is_by_keys: Bool = false) {
  if not is_by_keys {
    return tab.type("Sticker numbers", tab.value("Sticker numbers") + more)
  }

  tab.press_in("Sticker numbers", "ctrl+end")
  for key in more.chars {
    tab.press(if key == ' ' { "space" } else { "{key}" })
  }
}

// The stickers in the box, whatever separates them.
fn in_the_box(tab: BrowserTab) -> Text {
  sticker_list.write(sticker_list.parse(:add, tab.value("Sticker numbers"), 99))
}

fn send_slowly(tab: BrowserTab, list: Str) {
  tab.type("Sticker numbers", list)
  tab.set_network(:late_reply(3s))
  tab.click(css(".entry .primary"))
}

test "what's saved leaves the box, and what I type meanwhile stays" with scenarios, test_tabs {
  play(() => {
    Four { album, ann, bo, .. } = four("", "5-7x3")
    (client, verb, saved) = each((ann, "Add", "5-7"), (bo, "Remove", "5x2, 6x2, 7x2"))
    tab = open_screen(client, album, :my_stickers)
    tab.click(verb)
    send_slowly(tab, "5, 6")
    type_at_end(tab, ", 7", is_by_keys: each(false, true))
    wait(4s)
    expect in_the_box(tab) == "7"
    tab.click("{verb} 1 sticker")
    expect stickers_of(client, album) == saved and tab.value("Sticker numbers") == ""
  })
}

test "a refused list is still there, with what I typed meanwhile" with scenarios, test_tabs {
  play(() => {
    Four { album, ann, .. } = four("5-7", "")
    tab = open_screen(ann, album, :my_stickers)
    send_slowly(tab, "8, 31")
    type_at_end(tab, ", 9", is_by_keys: each(false, true))
    wait(4s)
    expect tab.is_visible("There's no sticker 31. This album runs from 1 to 30.")
    expect tab.value("Sticker numbers") == "8, 31, 9" and stickers_of(ann, album) == "5-7"
  })
}

test "a refused list doesn't run into what I typed meanwhile, and is quoted if I leave"
    with scenarios, test_tabs {
  play(() => {
    Four { album, ann, .. } = four("", "")
    tab = open_screen(ann, album, :my_stickers)
    send_slowly(tab, "31, 1")
    type_at_end(tab, "2")
    expect tab.is_visible("Saving…") and tab.is_disabled("Remove")
    wait(4s)
    expect tab.value("Sticker numbers") == "31, 1, 2" and tab.count(css("#notices")) == 0
    tab.click("Group")
    tab.click("My stickers")
    expect tab.has_text(css("#notices"), "31, 1, 2")
  })
}

test "a list that's refused after I've left the screen is quoted, with the reason"
    with scenarios, test_tabs {
  play(() => {
    Four { album, ann, .. } = four("", "")
    tab = open_screen(ann, album, :my_stickers)
    send_slowly(tab, "8, 9, 31")
    tab.click("Group")
    wait(10s)
    expect tab.is_visible("Hardest to find")
    expect tab.screen().contains("There's no sticker 31. This album runs from 1 to 30.")
    expect tab.has_text(css("#notices"), "8, 9, 31") and stickers_of(ann, album) == ""
  })
}

test "a list that may have been saved doesn't come back to the box" with scenarios, test_tabs {
  play(() => {
    Four { album, ann, .. } = four("", "")
    tab = open_screen(ann, album, :my_stickers)
    tab.type("Sticker numbers", "5, 6")
    tab.set_network(:lost_reply(test_server.every_time))
    tab.click("Add 2 stickers")
    type_at_end(tab, ", 7")
    if each(false, true) {
      tab.reload()
    } else {
      wait(90s)
      expect tab.is_visible(
        "This list may have been saved, so check your counts before you enter it again: 5, 6"
      )
      expect in_the_box(tab) == "7"
    }

    expect stickers_of(ann, album) == "5, 6" and not in_the_box(tab).contains("5")
  })
}

type Fault = none_at_all | late_reply | late_request | lost_reply | repeat | outage

// The album has five stickers, so a list with a 6 is refused.
data Pile { sticker: Small, is_sent: Bool, fault: Fault, pause: Pause }

table Pause    | length: Duration {
  no_time      | 0s
  a_moment     | 1s
  past_a_reply | 4s
  past_a_retry | 45s
}

type Piles = List<Pile> where 1 <= it.size <= 6

test "each number that I type is either saved once or still in the box" (
  piles: Piles,
  is_adding: Bool,
) with scenarios, test_tabs {
  set_time_limit(5m)
  play(() => {
    ann = joined("ann")
    album = set_up_album(ann, size: 5)
    type_in(ann, album, :add, "1-5x9")
    tab = open_screen(ann, album, :my_stickers)
    (verb, direction) = if is_adding { ("Add", 1) } else { ("Remove", -1) }
    tab.click(verb)
    for pile in piles {
      type_at_end(tab, " {pile.sticker}")
      if pile.is_sent {
        mode: NetworkMode = match pile.fault {
          :none_at_all => :ok
          :late_reply => :late_reply(3s)
          :late_request => :late_request(3s)
          :lost_reply => :lost_reply(1)
          :repeat => :repeat(3s)
          :outage => :offline
        }

        tab.set_network(mode, optional: true)
        tab.click(css(".entry .primary"))
      }

      wait(pile.pause.length)
    }

    tab.set_network(:ok)
    wait(1m)
    unsaved = sticker_list.parse(:add, tab.value("Sticker numbers"), 6)
    counts = ann.send(Server.collecting.slots(album.id)).map(slot => Int(slot.copies)) + [9]
    for sticker in stickers.up_to(6) {
      saved = (counts[sticker - 1] - 9) * direction
      expect saved + unsaved.count(sticker) == piles.count(pile => pile.sticker == sticker)
    }
  })
}

// ## A sticker that's listed more than once

test "a recount gives a sticker the count that's written for it, even inside a run"
    with scenarios, test_tabs {
  play(() => {
    ann = joined("ann")
    album = set_up_album(ann, size: 30)
    tab = open_screen(ann, album, :my_stickers)
    tab.click("Recount")
    for (list, total, saved, notice) in [
      ("1-20, 5x3", 22, "1-4, 5x3, 6-20", "Added 22 stickers: 20 new."),
      ("5x3, 1-20", 22, "1-4, 5x3, 6-20", "Those counts were already right."),
      ("1-20, 5x1", 20, "1-20", "Removed 2 stickers."),
      ("1-20, 5x0", 19, "1-4, 6-20", "Removed 1 sticker."),
    ] {
      tab.type("Sticker numbers", list)
      label = tab.texts(css(".entry .primary"))
      tab.click(css(".entry .primary"))
      expect stickers_of(ann, album) == saved
      expect label == ["Recount {total} stickers"] and tab.is_visible(notice)
    }
  })
}

test "in a recount the last count wins, and a sticker with none gets a copy for each mention"
    with scenarios {
  play(() => {
    ann = joined("ann")
    album = set_up_album(ann, size: 30)
    for (list, saved) in [
      ("1-3x2, 2x5", "1x2, 2x5, 3x2"),
      ("2x5, 1-3x2", "1x2, 2x2, 3x2"),
      ("7 7 7", "1x2, 2x2, 3x2, 7x3"),
      ("7 (2), 7*4, 7", "1x2, 2x2, 3x2, 7x4"),
      ("7x60, 7x60", "1x2, 2x2, 3x2, 7x60"),
    ] {
      type_in(ann, album, :set, list)
      expect stickers_of(ann, album) == saved
    }

    expect type_in(ann, album, :set, "7x100, 7x1") fails e
      and e.message == "That would be more than 99 copies of sticker 7."
    expect stickers_of(ann, album) == "1x2, 2x2, 3x2, 7x60"
  })
}

test "adding and removing add up every mention" with scenarios, test_tabs {
  play(() => {
    ann = joined("ann")
    album = set_up_album(ann, size: 30)
    tab = open_screen(ann, album, :my_stickers)
    tab.type("Sticker numbers", "1-20, 5x3")
    tab.click("Add 23 stickers")
    expect stickers_of(ann, album) == "1-4, 5x4, 6-20"
    tab.click("Remove")
    tab.type("Sticker numbers", "5, 5x2")
    tab.click("Remove 3 stickers")
    expect stickers_of(ann, album) == "1-20"
  })
}

type Small = Int where 1 <= it <= 6

// Each item is a run's two ends, and any count. With so few numbers, runs often overlap.
type Items = List<(Small, Small, Copies?)> where 1 <= it.size <= 8

test "any recount saves the last count that's written, and its button has the total" (items: Items)
    with scenarios, test_tabs {
  set_time_limit(5m)
  var parts = List<Text>(), written = Map<Int, Int>(), pile = Map<Int, Int>()
  for (a, b, count) in items {
    (first, last) = (min(a, b), max(a, b))
    if count is some(copies) {
      parts.push("{first}-{last}x{copies}")
      for sticker in first..=last { written[sticker] = copies }
    } else {
      parts.push("{first}-{last}")
      for sticker in first..=last { pile.get_or_insert(sticker, 0) += 1 }
    }
  }

  for sticker, copies in written { pile[sticker] = copies }

  play(() => {
    ann = joined("ann")
    album = set_up_album(ann, size: 6)
    type_in(ann, album, :add, "1-6x9")
    tab = open_screen(ann, album, :my_stickers)
    tab.click("Recount")
    tab.paste("Sticker numbers", parts.join(", "))
    tab.click(match pile.values().sum() {
      0 => "Recount stickers"
      total => "Recount {total.with_noun("sticker", "stickers")}"
    })

    for slot in ann.send(Server.collecting.slots(album.id)) {
      expect slot.copies == (pile.get(slot.sticker) else 9)
    }
  })
}

// ## The grid

test "the grid shows what's got, spare, needed and to be had" with scenarios, test_tabs {
  play(() => {
    album = set_up_album(joined("ann"), size: 6)
    _ = collector("cy", album, "1x2, 3x2, 4")
    bo = collector("bo", album, "1, 2x3, 6x2")
    tab = open_screen(bo, album, :my_stickers)
    expect tab.texts(css(".sheet b")) == ["1", "2", "3", "4", "5", "6"]
    expect tab.texts(css(".sheet .spare .copies")) == ["×3", "×2"]
    expect tab.texts(css(".sheet .needed")) == ["3", "4", "5"]
    expect tab.texts(css(".sheet .on-offer")) == ["3"]
    for (filter, shown) in [("Got", "1 2 6"), ("Need", "3 4 5"), ("Spares", "2 6")] {
      tab.click(test_tabs.role(:tab, filter))
      expect tab.texts(css(".sheet b")).join(" ") == shown
    }

    tab.click("Copy my list")
    expect tab.copied() == "Need: 3-5\nSpares: 2x2, 6"
  })
}

test "quick taps all count and show at once, on a slow network too" with scenarios, test_tabs {
  play(() => {
    album = set_up_album(joined("ann"))
    bo = collector("bo", album, "1")
    tab = open_screen(bo, album, :my_stickers)
    tab.click(test_tabs.role(:tab, "Need"))
    tab.set_network(:late_reply(1s))
    for owned in ["needed", "1 copy", "2 copies"] { tab.click("Sticker 5, {owned}") }
    tab.click("Tap removes")
    tab.click("Sticker 5, 3 copies")
    tab.click("Sticker 6, needed")
    wait(5s)
    expect stickers_of(bo, album) == "1, 5x2"
  })
}

test "a tap on a screen that's out of date doesn't overwrite a newer count" with scenarios {
  play(() => {
    album = set_up_album(joined("ann"))
    bo = collector("bo", album, "1x2")
    changes: List<Change> = [
      Change { sticker: 2, was: 0, now: 1 },
      Change { sticker: 1, was: 3, now: 4 },
    ]
    expect bo.send(Server.collecting.adjust(album.id, changes)) fails e
      and e.message.contains("has changed to 2")
    expect stickers_of(bo, album) == "1x2"
  })
}

// ## Holds

test "the grid marks held spares and gaps, says for whom, and leaves them out of the list"
    with scenarios, test_tabs {
  play(() => {
    Four { album, ann, .. } = four("1-2x2", "10-11x2", "12x2")
    tab = open_screen(ann, album, :my_stickers)
    id = offer(ann, album, "bo")
    wait(2s)
    expect tab.texts(css(".sheet .sticker:has(.held) b")) == ["1", "2"]
    expect tab.texts(css(".sheet .sticker:has(.on-its-way) b")) == ["10", "11"]
    expect tab.is_visible("Sticker 1, 2 copies, 1 held for bo")
    expect tab.is_visible("Sticker 10, needed, on its way from bo")
    tab.click("What's held, and for whom")
    expect tab.texts(css(".hold-list a, .hold-list small"))
      == ["Your swap with bo", "Held: 1, 2", "On the way: 10, 11"]
    tab.click("Copy my list")
    expect tab.copied() == "Need: 3-9, 12-30\nSpares: none"

    ann.send(Server.swaps.withdraw(album.id, id))
    wait(2s)
    expect tab.count(css(".sheet .mark")) == 0 and tab.count(css(".hold-list li")) == 0
  })
}

test "swaps that I was asked for hold my spares too, and my list keeps the rest"
    with scenarios, test_tabs {
  play(() => {
    Four { album, ann, bo, cy, .. } = four("1x5, 2x2", "2, 10x2", "2, 11x2")
    _ = (offer(bo, album, "ann"), offer(cy, album, "ann"))
    tab = open_screen(ann, album, :my_stickers)
    expect tab.is_visible("Sticker 1, 5 copies, 2 held for cy and bo")
    tab.click("Copy my list")
    expect tab.copied() == "Need: 3-9, 12-30\nSpares: 1x2, 2"
  })
}

fn warnings(tab: BrowserTab) -> List<Text> {
  tab.texts(css(".toast[data-kind=warning]")).map(text => text.replace("×", "").trim())
}

test "a list that fills a held gap is saved, and names the partner" with scenarios, test_tabs {
  play(() => {
    Four { album, ann, .. } = four("1-2x2", "10-11x2", "12x2")
    _ = offer(ann, album, "bo")
    tab = open_screen(ann, album, :my_stickers)
    tab.type("Sticker numbers", "1, 12")
    tab.click("Add 2 stickers")
    expect warnings(tab).is_empty()
    tab.type("Sticker numbers", "10")
    tab.click("Add 1 sticker")
    expect warnings(tab) == ["This affects your swap with bo."]
    expect stickers_of(ann, album) == "1x3, 2x2, 10, 12"
  })
}

test "a tap that leaves too few spares names each partner, and their swaps clash"
    with scenarios, test_tabs {
  play(() => {
    Four { album, ann, bo, cy, .. } = four("1x3", "10x2", "11x2")
    (to_bo, to_cy) = (offer(ann, album, "bo"), offer(ann, album, "cy"))
    tab = open_screen(ann, album, :my_swaps)
    expect tab.count(css(".offer")) == 2 and tab.count(css(".alert")) == 0
    tab.click("My stickers")
    tab.click("Tap removes")
    tab.click("Sticker 1, 3 copies, 2 held for cy and bo")
    expect warnings(tab) == ["This affects your swaps with bo and cy."]
    tab.click("My swaps")
    expect tab.texts(css(".offer .alert")) == [
      "This clashes with your open swap with bo, so they can't all go through.",
      "This clashes with your open swap with cy, so they can't all go through.",
    ]

    bo.send(Server.swaps.accept(album.id, to_bo))
    expect cy.send(Server.swaps.accept(album.id, to_cy)) fails e
      and e.message == "Nothing was swapped. ann no longer has a spare of sticker 1."
    expect stickers_of(ann, album) == "1, 10"
  })
}

test "an Undo that takes back a held spare names the partner, even on another screen"
    with scenarios, test_tabs {
  play(() => {
    Four { album, ann, bo, .. } = four("1", "10x2")
    tab = open_screen(ann, album, :my_stickers)
    tab.type("Sticker numbers", "1")
    tab.click("Add 1 sticker")
    tab.click("Group")
    _ = offer(bo, album, "ann")
    tab.click("Undo")
    expect warnings(tab) == ["This affects your swap with bo."] and stickers_of(ann, album) == "1"
  })
}

test "only a change to a sticker that's held and short names its partners" with scenarios {
  play(() => {
    Four { album, ann, .. } = four("1x4, 2x2", "2, 10x2", "1, 11x2")
    _ = (offer(ann, album, "bo"), offer(ann, album, "cy"))
    for (recount, expected) in [
      ("1x2", ""), ("2", "cy"), ("5, 2", ""), ("10", "bo"), ("10x2", ""),
    ] {
      entered = ann.send(Server.collecting.enter(album.id, :set, recount))
      expect entered.affected.join(", ") == expected
    }
  })
}

test "a tap that's refused goes back, and says why" with scenarios, test_tabs {
  play(() => {
    Four { album, ann, .. } = four("1", "")
    tab = open_screen(ann, album, :my_stickers)
    tab.set_network(:offline)
    tab.click("Sticker 1, 1 copy")
    type_in(ann, album, :set, "1x5")
    tab.set_network(:ok)
    expect becomes_true(10s, () => tab.screen().contains("has changed to 5 in the meantime"))
    expect becomes_true(10s, () => tab.is_visible("Sticker 1, 5 copies"))
  })
}
