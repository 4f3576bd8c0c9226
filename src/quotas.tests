import test_tabs
import server/scenarios
import ../share/stickers { holding }
import ./account { joined }
import ./albums
import ./main { play }
import ./rules { album_of, bos_offer, verdict }
import ./scenes { open_screen, set_up_album }
import ./trade { trade_of }

const over_quota = "nobody stores more than their quota"

test "a change can put someone in their hundredth album, but no more" {
  // Bo is already in one.
  (added, expected) = each((99, "allowed"), (100, over_quota))
  expect verdict("bo", db => {
    for number in 0..added {
      db.albums.insert("{number}", album_of("bo", invite_code: "{number}"))
      db.put_collection("{number}", "bo", holding([]))
    }
  }) == expected
}

test "a change can add someone's 10,000th small swap or 200th largest one, but no more" {
  set_time_limit(120s)
  (size, most) = each((1, 10_000), (1_000, 200))
  (earlier, expected) = each((most - 1, "allowed"), (most, over_quota))
  numbers = stickers.up_to(2 * size)
  ended = Swap {
    ..bos_offer(),
    proposer_id: "flo",
    trade: trade_of(numbers[..size], numbers[size..]),
    status: :declined,
  }

  var before = rules.sample_with_open(["last copy"])
  for number in 0..earlier { before.put_swap("cup", "{number}", ended) }

  proposed = Swap { ..bos_offer(), proposer_id: "flo", partner_id: "ed", trade: trade_of([2], [1]) }
  expect rules.verdict_from(before, "flo", db => db.put_swap("cup", "new", proposed)) == expected

  // Being asked takes none of Cy's room, and Flo can still answer.
  from_cy = Swap { ..proposed, proposer_id: "cy" }
  expect rules.verdict_from(before, "cy", db => db.put_swap("cup", "new", from_cy)) == "allowed"
  expect rules.verdict_from(before, "flo", db => rules.set_status(edit db, "last copy", :declined))
    == "allowed"
}

test "someone who is in a hundred albums has to leave one to get into another"
    with scenarios, test_tabs {
  set_time_limit(120s)
  play(() => {
    (ann, bo) = (joined("ann"), joined("bo"))
    (first, second) = (set_up_album(ann), set_up_album(ann))
    for _ in 0..99 { _ = set_up_album(bo) }
    for _ in 0..2 { _ = bo.send(Server.albums.join(first.code)) }

    refusal = "You can be in up to 100 albums. Leave or delete one first."
    expect set_up_album(bo) fails e and e.message == refusal
    tab = open_screen(bo, second, :invitation)
    tab.click("Join this album")
    expect tab.is_visible(refusal) and bo.send(Server.albums.mine()).size == 100

    bo.send(Server.albums.leave(first.id))
    tab.click("Join this album")
    expect tab.is_visible("2 collectors · organized by ann")
  })
}
