import ../share/stickers { Copies, holding }
import ./rules { bos_offer, force_accept, sample_state, set_status, verdict, verdict_from }
import ./state { Swap }
import ./trade { trade_of }

const wrong_move = "accepting a swap fills both collectors' gaps from their spares"
const wrong_sum = "accepting moves just what's listed, with no last copy and nothing twice"

test "accepting moves exactly what's listed, in both albums" {
  expect verdict("cy", db => force_accept(edit db, "open", bos: [2, 0, 1])) == wrong_move
  expect verdict("cy", db => force_accept(edit db, "open", cys: [1, 3])) == wrong_sum
  expect verdict("cy", db => force_accept(edit db, "open", bos: [1, 1, 0])) == wrong_sum
}

test "accepting never takes a last copy" {
  expect verdict("flo", db => {
    set_status(edit db, "last copy", :accepted)
    db.put_collection("cup", "bo", holding([2, 1]))
    db.put_collection("cup", "flo", holding([0, 2, 1]))
  }) == wrong_move
}

test "accepting is no cover for changing a third collection" {
  expect verdict("cy", db => {
    force_accept(edit db, "open")
    db.put_collection("cup", "ann", holding([]))
  }) == "a collection only changes with its owner's consent"
}

test "one spare can't pay for two swaps that list the same stickers" {
  expect verdict("cy", db => {
    force_accept(edit db, "open")
    set_status(edit db, "from ed", :accepted)
    db.put_collection("cup", "ed", holding([1, 1]))
  }) == wrong_sum
}

test "a change may accept two of a collector's swaps, if each has a spare and a gap of its own" {
  // Cy gives 2 to both Bo and Ed. Bo gives her 1, and Ed gives her `from_ed`.
  (cys, from_ed, cys_afterward, expected) = each<(List<Copies>, Sticker, List<Copies>, Text)>(
    ([0, 3], 3, [1, 1, 1], "allowed"),
    ([0, 3], 3, [1, 2, 1], wrong_sum),
    ([0, 3], 3, [1, 1, 0], wrong_move),
    ([0, 3], 3, [1, 1, 1, 1], wrong_sum),
    ([0, 2], 3, [1, 0, 1], wrong_sum),
    ([0, 3], 1, [2, 1], wrong_sum),
  )
  var before = sample_state()
  before.put_collection("cup", "cy", holding(cys))
  before.put_collection("cup", "ed", holding([2, 0, 2]))
  eds_offer = Swap { ..bos_offer(), proposer_id: "ed", trade: trade_of([from_ed], [2]) }
  before.put_swap("cup", "from ed", eds_offer)
  expect verdict_from(before, "cy", db => {
    force_accept(edit db, "open", cys: cys_afterward)
    set_status(edit db, "from ed", :accepted)
    db.put_collection("cup", "ed", holding(if from_ed == 1 { [1, 1, 2] } else { [2, 1, 1] }))
  }) == expected
}
