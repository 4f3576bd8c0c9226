import tasks
import server/scenarios { TestClient, kill, start, start_build, wait }
import ../share/sticker_list
import ../share/stickers { Copies, holding }
import ./account { signed_in }
import ./albums
import ./board
import ./main { play }
import ./offers
import ./partners
import ./scenes {
  Four, TestAlbum, disable, enable, four, offer, outcomes, partner_id, proposal, stickers_of,
  type_in,
}
import ./swaps
import ./trade { trade_of }

test "each swap holds one spare and one gap for each sticker that it lists" {
  holds = Holds([trade_of([1, 2], [4, 5]), trade_of([1], [6])])
  expect holds.free_part(holding([4, 2, 2])) == holding([2, 1, 2, 1, 1, 1])
}

test "holding more spares than there are leaves none free, and makes no gap" {
  holds = Holds([trade_of([1, 2, 3], [4, 5, 6]), trade_of([1], [4])])
  expect holds.free_part(holding([2, 1, 0, 0, 1, 3])) == holding([1, 1, 0, 1, 1, 3])
}

test "leaving one swap out frees only what no other holds" {
  (ours, other) = (trade_of([1, 2], [3, 4]), trade_of([1], [3]))
  expect Holds([ours, other]).without(ours).free_part(holding([2, 2])) == holding([1, 2, 1])
}

// ## On the server

// The best swap with the collector called `name`, as in "1, 2 for 10, 11", or "nothing".
fn swap_with(client: TestClient, album: TestAlbum, name: Str) -> Text {
  terms = client.send(Server.partners.best_swap(album.id, partner_id(client, album, name))).terms
  if terms.gives.is_empty() { return "nothing" }
  "{sticker_list.write_numbers(terms.gives)} for {sticker_list.write_numbers(terms.gets)}"
}

test "a second swap is built from what the first leaves free, so both go through" with scenarios {
  play(() => {
    Four { album, ann, bo, cy, .. } = four("1x2, 2x3", "10-11x2", "12-13x2")
    expect swap_with(ann, album, "bo") == "1, 2 for 10, 11"
    to_bo = offer(ann, album, "bo")
    expect swap_with(ann, album, "cy") == "2 for 12" and swap_with(cy, album, "ann") == "12 for 2"
    answers = [(bo, to_bo), (cy, offer(ann, album, "cy"))]
    for at in each([0, 1], [1, 0]) {
      answers[at].0.send(Server.swaps.accept(album.id, answers[at].1))
    }

    expect stickers_of(ann, album) == "1, 2, 10-12"
  })
}

test "a swap that was seen before a hold is refused, and is back once the hold ends"
    with scenarios {
  play(() => {
    Four { album, ann, bo, cy, .. } = four("1-2x2", "10x2", "10-11x2")
    expect swap_with(cy, album, "ann") == "10, 11 for 1, 2"
    expect swap_with(bo, album, "ann") == "10 for 1"
    (as_seen, from_bo) = (proposal(cy, album, "ann"), offer(bo, album, "ann"))
    expect cy.send(as_seen) fails e and e.message.starts_with("The best swap has changed")
    expect swap_with(cy, album, "ann") == "11 for 2"
    ann.send(Server.swaps.decline(album.id, from_bo))
    expect swap_with(cy, album, "ann") == "10, 11 for 1, 2"
  })
}

test "a held spare still counts toward rarity, and is freed when a partner leaves" with scenarios {
  play(() => {
    Four { album, ann, bo, cy, di } = four("1-2x2", "10x2", "1x2", "20x2")
    expect swap_with(cy, album, "di") == "1 for 20"
    _ = offer(cy, album, "di")
    expect swap_with(ann, album, "bo") == "2 for 10" and swap_with(bo, album, "cy") == "nothing"
    wanted = bo.send(Server.board.wanted(album.id))
    expect wanted.first_where(row => row.sticker == 1)?.spares == 2
    di.send(Server.albums.leave(album.id))
    expect swap_with(bo, album, "cy") == "10 for 1"
  })
}

test "a swap that no longer works holds its stickers until it's replaced" with scenarios {
  play(() => {
    Four { album, ann, bo, .. } = four("1-2x2", "10-11x2", "12x2")
    first = offer(ann, album, "bo")
    type_in(ann, album, :add, "10")
    expect bo.send(Server.swaps.accept(album.id, first)) fails e
      and e.message == "Nothing was swapped. ann no longer needs sticker 10."
    expect swap_with(ann, album, "cy") == "nothing" and swap_with(ann, album, "bo") == "1 for 11"
    _ = offer(ann, album, "bo")
    expect swap_with(ann, album, "cy") == "2 for 12"
  })
}

test "a swap's holds end with its week, even if the server was off then" with scenarios {
  play(() => {
    Four { album, ann, .. } = four("1x2", "10x2", "11x2")
    _ = offer(ann, album, "bo")
    if each(false, true) {
      wait(5 * 24h)
      kill()
      wait(3 * 24h)
      start([])
    } else {
      wait(167h + 59m)
      expect swap_with(ann, album, "cy") == "nothing"
      wait(1m)
    }

    wait(1m)
    expect swap_with(ann, album, "cy") == "1 for 11"
  })
}

test "a swap with a disabled collector holds its stickers until it expires" with scenarios {
  play(() => {
    Four { album, ann, .. } = four("1x2", "10x2", "11x2")
    first = offer(ann, album, "bo")
    disable("bo")
    expect swap_with(ann, album, "cy") == "nothing"
    wait(8 * 24h)
    expect swap_with(ann, album, "cy") == "1 for 11"
    enable("bo")
    bo = signed_in("bo")
    expect bo.send(Server.swaps.accept(album.id, first)) fails e and e.message.contains("expired")
    second = offer(ann, album, "bo")
    wait(6 * 24h)
    bo.send(Server.swaps.accept(album.id, second))
    expect stickers_of(ann, album) == "1, 10"
  })
}

// A swap is saved just as it was before there were holds, so these are the rows that an earlier
// release leaves if Ann offers her one spare three times.
test "older swaps that overlap hold their stickers, clash, and expire by their own dates"
    with scenarios {
  play(() => {
    Four { album, ann, bo, cy, di } = four("1x4", "10x2", "11x2", "12x2")
    _ = offer(ann, album, "di")
    wait(6 * 24h)
    (to_bo, to_cy) = (offer(ann, album, "bo"), offer(ann, album, "cy"))
    type_in(ann, album, :set, "1x2")
    kill()
    wait(2 * 24h)
    start_build(1, [])
    wait(1m)

    expect outcomes(di, album) == [:expired] and swap_with(ann, album, "di") == "nothing"
    expect ann.send(Server.offers.open(album.id))
        .map(it => "{it.partner}: {it.clashes_with.join(",")}")
      == ["cy: bo", "bo: cy"]
    cy.send(Server.swaps.accept(album.id, to_cy))
    expect bo.send(Server.swaps.accept(album.id, to_bo)) fails e
      and e.message == "Nothing was swapped. ann no longer has a spare of sticker 1."
  })
}

type Few = Int where 0 <= it <= 3

// Each row has four collectors' copies of one sticker.
type Rows = List<(Few, Few, Few, Few)> where it.size <= 12

test "if everyone proposes to everyone at once, every swap that's saved can be accepted" (
  rows: Rows,
) with scenarios {
  set_time_limit(5m)

  // These give each pair something to swap, and each spare three takers.
  lists = [0, 1, 2, 3].map(who => {
    drawn = rows.map(row => Copies([row.0, row.1, row.2, row.3][who]))
    "{27 + who}x2 {sticker_list.write(holding(drawn))}"
  })

  play(() => {
    Four { album, ann, bo, cy, di } = four(lists[0], lists[1], lists[2], lists[3])
    (clients, names) = ([ann, bo, cy, di], ["ann", "bo", "cy", "di"])
    pairs = [(0, 1), (0, 2), (0, 3), (1, 2), (1, 3), (2, 3)]
    for _ in 0..3 {
      proposals = pairs.map(((a, b)) => clients[a].new_call(proposal(clients[a], album, names[b])))
      expect tasks.map_index(pairs.size, i => proposals[i].send().status()).all(it => it < 500)
    }

    var accepted = 0
    for client in clients {
      for open in client.send(Server.offers.open(album.id)).filter(it => it.is_incoming) {
        client.send(Server.swaps.accept(album.id, open.id))
        accepted += 1
      }
    }

    expect accepted >= 2
  })
}
