import json { Json }
import server/scenarios { kill, start }
import ./account { joined }
import ./albums
import ./collecting { Change }
import ./main { play }
import ./offers
import ./scenes {
  Club, Four, TestAlbum, after_all_three, all_three_propose, before_any, clashing_offers, club,
  everyones_stickers, four, offer, partner_id, proposal, race, stickers_of, three_for_ann, type_in,
  winners,
}

test "a swap moves nothing until it's accepted, and then updates both albums, once" with scenarios {
  play(() => {
    Club { album, ann, bo, .. } = club()
    accepting = Server.swaps.accept(album.id, offer(ann, album, "bo"))
    expect stickers_of(ann, album) == "1x2, 2x3, 3x2"
    kill()
    start([])
    bo.send(accepting)
    expect bo.send(accepting) fails e and e.message == "This swap has already been accepted."
    expect stickers_of(ann, album) == "1x2, 2x2, 3-5"
    expect stickers_of(bo, album) == "2, 3, 4x2, 5, 6"
  })
}

test "if a listed sticker is no longer spare or needed, nothing moves" with scenarios {
  play(() => {
    Club { album, ann, bo, .. } = club()
    accepting = Server.swaps.accept(album.id, offer(ann, album, "bo"))
    (is_anns, recount, reason) = each(
      (true, "3", "ann no longer has a spare of sticker 3."),
      (true, "4, 5", "ann no longer needs stickers 4, 5."),
      (false, "5", "You no longer have a spare of sticker 5."),
      (false, "2", "You no longer need sticker 2."),
    )
    type_in(if is_anns { ann } else { bo }, album, :set, recount)
    earlier = (stickers_of(ann, album), stickers_of(bo, album))
    expect bo.send(accepting) fails e and e.message == "Nothing was swapped. {reason}"
    expect (stickers_of(ann, album), stickers_of(bo, album)) == earlier
  })
}

test "other changes to the albums don't stop a swap, and aren't lost by it" with scenarios {
  play(() => {
    Club { album, ann, bo, .. } = club()
    id = offer(ann, album, "bo")
    type_in(ann, album, :set, "2x2, 3x9, 8")
    bo.send(Server.swaps.accept(album.id, id))
    expect stickers_of(ann, album) == "1x2, 2, 3x8, 4, 5, 8"
  })
}

test "only the collector who was asked can answer, and only the proposer can withdraw"
    with scenarios {
  play(() => {
    Club { album, ann, bo, cy } = club()
    (id, stranger) = (offer(ann, album, "bo"), joined("mal"))
    (call, wrong_side) = each(
      (Server.swaps.accept(album.id, id), ann),
      (Server.swaps.decline(album.id, id), ann),
      (Server.swaps.withdraw(album.id, id), bo),
    )
    expect wrong_side.send(call) fails e and e.kind is :forbidden
    expect cy.send(call) fails e and e.kind is :not_found
    expect stranger.send(call) fails e and e.kind is :not_found
  })
}

test "nobody can propose terms of their own, an empty swap or one with themselves" with scenarios {
  play(() => {
    Club { album, ann, bo, .. } = club()
    (anns_id, bos_id) = (partner_id(bo, album, "ann"), partner_id(ann, album, "bo"))
    terms = Seen.of(
      each(
        Terms { gives: [1], gets: [4, 5] },
        Terms { gives: [1, 2], gets: [4, 5] },
        Terms { gives: [], gets: [] },
      )
    )
    expect ann.send(Server.swaps.propose(album.id, bos_id, terms, "")) fails e
      and e.message.starts_with("The best swap has changed")
    expect ann.send(Server.swaps.propose(album.id, anns_id, terms, "")) fails e
      and e.message == "You can't swap with yourself."
    type_in(bo, album, :add, "1-3")
    expect ann.send(Server.swaps.propose(album.id, bos_id, terms, "")) fails e
      and e.message.contains("nothing to swap")
  })
}

test "a new proposal replaces an open one only if that has become impossible" with scenarios {
  play(() => {
    Club { album, ann, bo, .. } = club()
    first = offer(ann, album, "bo")
    (proposer, partner) = each((ann, "bo"), (bo, "ann"))
    expect offer(proposer, album, partner) fails e and e.message.contains("already have a swap")
    type_in(bo, album, :set, "5")
    _ = offer(proposer, album, partner)
    type_in(bo, album, :set, "5x2")
    expect bo.send(Server.swaps.accept(album.id, first)) fails e
      and e.message.contains("has lapsed")
  })
}

// ## Several at once

fn accepting_all(album: TestAlbum, ids: [Text]) -> calls.ExportCall<List<Outcome>> {
  Server.swaps.accept_all(album.id, Set.of(ids))
}

test "accepting several leaves out those that aren't named, and goes on past a refusal"
    with scenarios {
  play(() => {
    group = three_for_ann()
    Four { album, ann, bo, .. } = group
    [bos, _, dis] = all_three_propose(group) else never
    type_in(bo, album, :add, "1")
    expect ann.send(accepting_all(album, [])).is_empty()
    expect ann.send(accepting_all(album, [dis, bos])) == [
      Outcome {
        id: bos,
        partner: "bo",
        size: 1,
        refusal: "Nothing was swapped. bo no longer needs sticker 1.",
      },
      Outcome { id: dis, partner: "di", size: 1, refusal: none },
    ]
    expect everyones_stickers(group) == ["1x2, 2x2, 3, 12", "1, 10x2", "11x2", "3, 12"]
    expect ann.send(Server.offers.open(album.id)).map(it => it.partner) == ["cy", "bo"]
  })
}

test "of two offers that want the same last spare, the older is accepted" with scenarios {
  play(() => {
    group = four("1x3", "10x2", "11x2")
    Four { album, ann, bo, cy, .. } = group
    (cys, bos) = (offer(cy, album, "ann"), offer(bo, album, "ann"))
    type_in(ann, album, :remove, "1")
    expect ann.send(accepting_all(album, [bos, cys])).map(it => (copy it.partner, copy it.refusal))
      == [("cy", none), ("bo", "Nothing was swapped. You no longer have a spare of sticker 1.")]
    expect everyones_stickers(group) == ["1, 11", "10x2", "1, 11", ""]
  })
}

test "accepting several is no way to accept your own offer, or someone else's" with scenarios {
  play(() => {
    group = three_for_ann()
    Four { album, bo, .. } = group
    ids = all_three_propose(group)
    expect bo.send(accepting_all(album, ids[..1])).map(it => it.refusal)
      == ["Only the collector you asked can answer this swap."]
    expect bo.send(accepting_all(album, ids)) fails e and e.kind is :not_found
    expect joined("mal").send(accepting_all(album, ids)) fails e and e.kind is :not_found
    expect everyones_stickers(group) == before_any
  })
}

// ## At the same moment

test "of two who accept the same last spare at once, one gets it" with scenarios {
  play(() => {
    Club { album, ann, bo, cy } = club()
    (to_bo, to_cy) = clashing_offers(ann, album)
    answers = [
      bo.new_call(Server.swaps.accept(album.id, to_bo)),
      cy.new_call(Server.swaps.accept(album.id, to_cy)),
    ]
    worked = winners(answers)
    expect worked[0] != worked[1]
    expect stickers_of(ann, album) == if worked[0] { "1x2, 2x2, 3-5" } else { "1x2, 2x3, 3, 6" }
  })
}

test "of two proposals that want the same last free spare or gap at once, one is out of date"
    with scenarios {
  play(() => {
    (anns, bos, cys) = each(("1x2", "10x2", "11x2"), ("1-2x2", "2, 10x2", "1, 10x2"))
    Four { album, ann, bo, cy, .. } = four(anns, bos, cys)
    both = [bo.new_call(proposal(bo, album, "ann")), cy.new_call(proposal(cy, album, "ann"))]
    replies = race(both)
    expect replies.count(reply => reply.status() == 200) == 1
    expect replies.count(reply => reply.contains("The best swap has changed since you saw it."))
      == 1
    expect ann.send(Server.offers.open(album.id)).size == 1
  })
}

test "of an acceptance and a withdrawal at once, one counts" with scenarios {
  play(() => {
    Club { album, ann, bo, .. } = club()
    id = offer(ann, album, "bo")
    answers = [
      bo.new_call(Server.swaps.accept(album.id, id)),
      ann.new_call(Server.swaps.withdraw(album.id, id)),
    ]
    worked = winners(answers)
    expect worked[0] != worked[1]
    expect stickers_of(ann, album) == if worked[0] { "1x2, 2x2, 3-5" } else { "1x2, 2x3, 3x2" }
  })
}

test "if two propose to each other at once, there's one swap" with scenarios {
  play(() => {
    Club { album, ann, bo, .. } = club()
    proposals = [ann.new_call(proposal(ann, album, "bo")), bo.new_call(proposal(bo, album, "ann"))]
    worked = winners(proposals)
    expect worked[0] != worked[1]
  })
}

test "of an acceptance and a tap that removes its spare at once, one counts" with scenarios {
  play(() => {
    Club { album, ann, bo, .. } = club()
    both = [
      bo.new_call(Server.swaps.accept(album.id, offer(ann, album, "bo"))),
      ann.new_call(Server.collecting.adjust(album.id, [Change { sticker: 3, was: 2, now: 1 }])),
    ]
    worked = winners(both)
    expect worked[0] != worked[1]
    expect stickers_of(ann, album) == if worked[0] { "1x2, 2x2, 3-5" } else { "1x2, 2x3, 3" }
  })
}

test "a proposal to someone who is just leaving doesn't stay open" with scenarios {
  play(() => {
    Club { album, ann, bo, .. } = club()
    both = [ann.new_call(proposal(ann, album, "bo")), bo.new_call(Server.albums.leave(album.id))]
    worked = winners(both)
    expect worked[1] and ann.send(Server.offers.open(album.id)).is_empty()
  })
}

test "a crash or a failing disk never leaves one album updated without the other" with scenarios {
  play(() => {
    Club { album, ann, bo, .. } = club()
    accepting = Server.swaps.accept(album.id, offer(ann, album, "bo"))
    same_call = bo.with_header("idempotency-key", "accepting")
    _ = simulate(() => same_call.post_call(accepting))
    expect (stickers_of(ann, album) == "1x2, 2x3, 3x2") == (stickers_of(bo, album) == "4x3, 5x2, 6")
    same_call.send(accepting)
    expect stickers_of(ann, album) == "1x2, 2x2, 3-5"
    expect stickers_of(bo, album) == "2, 3, 4x2, 5, 6"
  })
}

data Told { refusal: Text? }

Told is Json

test "an offer is only said to be accepted if it was, whoever else ends it at that moment"
    with scenarios {
  play(() => {
    group = three_for_ann()
    Four { album, ann, bo, .. } = group
    ids = all_three_propose(group)
    all_at_once = [
      ann.new_call(accepting_all(album, ids)),
      bo.new_call(Server.swaps.withdraw(album.id, ids[0])),
      ann.new_call(Server.swaps.accept(album.id, ids[1])),
    ]
    replies = race(all_at_once)
    worked = replies.map(reply => reply.status() == 200)
    expect json.decode<List<Told>>(replies[0].body).map(it => it.refusal is none)
      == [not worked[1], not worked[2], true]
    expect everyones_stickers(group)
      == if worked[1] { ["1x2, 2, 3, 11, 12", "10x2", "2, 11", "3, 12"] } else { after_all_three }
  })
}

test "a crash or a failing disk never leaves several offers half accepted" with scenarios {
  play(() => {
    group = three_for_ann()
    accepting = accepting_all(group.album, all_three_propose(group))
    same_call = group.ann.with_header("idempotency-key", "accepting")
    _ = simulate(() => same_call.post_call(accepting))
    expect [before_any, after_all_three].has(everyones_stickers(group))
    expect same_call.send(accepting).map(it => it.refusal is none) == [true, true, true]
    expect everyones_stickers(group) == after_all_three
  })
}
