import ../share/stickers { Copies, holding }
import ./rules { bos_offer, sample_with_open, verdict, verdict_from }
import ./trade { trade_of }

test "a new swap lists no last copy, nothing that's already owned, and nobody outside the album" {
  proposed = each(
    Swap { ..bos_offer(), proposer_id: "flo", partner_id: "ed", trade: trade_of([2], [3]) },
    Swap { ..bos_offer(), trade: trade_of([3], [2]) },
    Swap { ..bos_offer(), partner_id: "ed", trade: trade_of([1], [1]) },
    Swap { ..bos_offer(), partner_id: "di" },
  )
  expect verdict(proposed.proposer_id, db => db.put_swap("cup", "new", proposed))
    == "a new swap only lists spares that the other collector needs"
}

test "a new swap takes no spare or gap that's held, whichever of the two proposes" {
  // Bo's open swap gives Cy 1 for 2. Each case has Bo's stickers, and his side of a swap with Ed.
  held = "a new swap takes no spare or gap that another holds"
  (bos, side, expected) = each<(List<Copies>, Trade, Text)>(
    ([2], trade_of([1], [4]), held),
    ([3], trade_of([1], [4]), "allowed"),
    ([2, 0, 2], trade_of([3], [2]), held),
    ([2, 0, 2], trade_of([3], [4]), "allowed"),
  )
  var before = sample_with_open(["open"])
  before.put_collection("cup", "bo", holding(bos))
  before.put_collection("cup", "ed", holding([0, 2, 0, 2]))
  proposed = each(
    Swap { ..bos_offer(), partner_id: "ed", trade: side },
    Swap { ..bos_offer(), proposer_id: "ed", partner_id: "bo", trade: side.reversed() },
  )
  expect verdict_from(before, proposed.proposer_id, db => db.put_swap("cup", "new", proposed))
    == expected
}
