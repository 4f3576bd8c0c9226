import ../share/stickers { holding }
import ./trade { trade_of }

fn offered(partner: Str, gives: [Sticker], gets: [Sticker]) -> Prospect {
  Prospect { id: partner, partner, is_incoming: true, my_side: trade_of(gives, gets) }
}

// Only swaps from before there were holds can do this, so no scene can set it up.
test "swaps that bring the same sticker clash, and the oldest crowds out the rest" {
  own = Prospect { ..offered("di", [1], [4]), is_incoming: false }
  swaps: List<Prospect> = [
    offered("ed", [1], [5]),
    offered("cy", [2], [4]),
    offered("bo", [3], [4]),
    own,
  ]
  prospects = Prospects(swaps, holding([9, 9, 9]))
  expect swaps.map(it => prospects.rivals_of(it.id).join(" ")) == ["", "bo di", "cy di", "cy bo"]
  expect swaps.map(it => prospects.is_crowded_out(it.id)) == [false, true, false, true]
}

test "an offer that's left out takes no spare from a newer one" {
  swaps: List<Prospect> = [
    offered("di", [2], [7]),
    offered("cy", [1, 2], [5, 6]),
    offered("bo", [1], [4]),
  ]
  prospects = Prospects(swaps, holding([2, 2]))
  expect swaps.map(it => prospects.rivals_of(it.id).join(" ")) == ["cy", "di bo", "cy"]
  expect swaps.map(it => prospects.is_crowded_out(it.id)) == [false, true, false]
}
