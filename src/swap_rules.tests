import ../share/stickers { Copies, holding }
import ./rules { bos_offer, sample_state, sample_with_open, set_status, verdict, verdict_from }
import ./trade { trade_of }

const wrong_step = "a swap is proposed and ended by the right people, and never altered"
const wrong_move = "accepting a swap fills both collectors' gaps from their spares"
const wrong_sum = "accepting moves just what's listed, with no last copy and nothing twice"

// Marks a swap as accepted, and gives Bo and Cy these collections.
fn force_accept(edit db: State, id: Str, bos: [Copies] = [1, 1, 1], cys: [Copies] = [1, 2]) {
  set_status(edit db, id, :accepted)
  db.put_collection("cup", "bo", holding(bos))
  db.put_collection("cup", "cy", holding(cys))
}

fn allowed_for(allowed: Str, who: Str) -> Text {
  if who == allowed { "allowed" } else { wrong_step }
}

test "only its proposer can make or withdraw an offer, and only the other can answer it" {
  who = each("ann", "bo", "cy", "ed", "flo")
  eds_offer = Swap { ..bos_offer(), proposer_id: "ed", partner_id: "flo" }
  expect verdict_from(sample_with_open([]), who, db => db.put_swap("cup", "new", eds_offer))
    == allowed_for("ed", who)
  expect verdict(who, db => set_status(edit db, "open", :withdrawn)) == allowed_for("bo", who)
  expect verdict(who, db => set_status(edit db, "open", :declined)) == allowed_for("cy", who)
  expect verdict(who, db => force_accept(edit db, "open")) == allowed_for("cy", who)
}

test "a new swap lists no last copy, nothing that's already owned, and nobody outside the album" {
  proposed = each(
    Swap { ..bos_offer(), proposer_id: "flo", partner_id: "ed", trade: trade_of([2], [3]) },
    Swap { ..bos_offer(), trade: trade_of([3], [2]) },
    Swap { ..bos_offer(), partner_id: "ed", trade: trade_of([1], [1]) },
    Swap { ..bos_offer(), partner_id: "di" },
  )
  expect verdict(proposed.proposer_id, db => db.put_swap("cup", "new", proposed))
    == "a new swap only lists spares that the other collector needs"
}

test "a new swap takes no spare or gap that's held, whichever of the two proposes" {
  // Bo's open swap gives Cy 1 for 2. Each case has Bo's stickers, and his side of a swap with Ed.
  held = "a new swap takes no spare or gap that another holds"
  (bos, side, expected) = each<(List<Copies>, Trade, Text)>(
    ([2], trade_of([1], [4]), held),
    ([3], trade_of([1], [4]), "allowed"),
    ([2, 0, 2], trade_of([3], [2]), held),
    ([2, 0, 2], trade_of([3], [4]), "allowed"),
  )
  var before = sample_with_open(["open"])
  before.put_collection("cup", "bo", holding(bos))
  before.put_collection("cup", "ed", holding([0, 2, 0, 2]))
  proposed = each(
    Swap { ..bos_offer(), partner_id: "ed", trade: side },
    Swap { ..bos_offer(), proposer_id: "ed", partner_id: "bo", trade: side.reversed() },
  )
  expect verdict_from(before, proposed.proposer_id, db => db.put_swap("cup", "new", proposed))
    == expected
}

test "a swap isn't altered, erased or ended twice" {
  altered = Swap { ..bos_offer(), trade: trade_of([1], [4]), status: each(:open, :withdrawn) }
  expect verdict("bo", db => db.put_swap("cup", "open", altered)) == wrong_step
  expect verdict("bo", db => db.swaps.remove(("cup", "open"))) == wrong_step
  expect verdict("bo", db => set_status(edit db, "withdrawn", :open)) == wrong_step
  expect verdict("cy", db => force_accept(edit db, "withdrawn")) == wrong_step
}

test "while both are in the album, only they can have a swap lapse, and only if it's impossible" {
  expect verdict(each("bo", "flo"), db => set_status(edit db, "last copy", :lapsed)) == "allowed"
  expect verdict("ann", db => set_status(edit db, "last copy", :lapsed)) == wrong_step
  expect verdict(each("ann", "bo"), db => set_status(edit db, "open", :lapsed)) == wrong_step
}

const wrong_time = "a swap can be accepted for a week, and expires no sooner"

test "a swap can be accepted until its week is up, and can expire from that moment" {
  (age, acceptance, expiry) =
    each((168h - 1ms, "allowed", wrong_time), (168h, wrong_time, "allowed"))
  (before, now) = (sample_state(), Moment.epoch() + age)
  expect verdict_from(before, "cy", now: now, db => force_accept(edit db, "open")) == acceptance
  expect verdict_from(before, "", now: now, db => set_status(edit db, "open", :expired)) == expiry
  expect verdict_from(before, "", now: now, db => set_status(edit db, "withdrawn", :expired))
    == wrong_step
}

test "a swap's week can't be moved by giving it another date" {
  dated = Swap { ..bos_offer(), changed_at: Moment.epoch() + 1h }
  eds_offer = Swap { ..dated, proposer_id: "ed", partner_id: "flo" }
  expect verdict("ed", db => db.put_swap("cup", "new", eds_offer)) == wrong_time
  expect verdict("bo", db => db.put_swap("cup", "open", dated)) == wrong_step
}

test "accepting moves exactly what's listed, in both albums" {
  expect verdict("cy", db => force_accept(edit db, "open", bos: [2, 0, 1])) == wrong_move
  expect verdict("cy", db => force_accept(edit db, "open", cys: [1, 3])) == wrong_sum
  expect verdict("cy", db => force_accept(edit db, "open", bos: [1, 1, 0])) == wrong_sum
}

test "accepting never takes a last copy" {
  expect verdict("flo", db => {
    set_status(edit db, "last copy", :accepted)
    db.put_collection("cup", "bo", holding([2, 1]))
    db.put_collection("cup", "flo", holding([0, 2, 1]))
  }) == wrong_move
}

test "accepting is no cover for changing a third collection" {
  expect verdict("cy", db => {
    force_accept(edit db, "open")
    db.put_collection("cup", "ann", holding([]))
  }) == "a collection only changes with its owner's consent"
}

test "one spare can't pay for two swaps that list the same stickers" {
  expect verdict("cy", db => {
    force_accept(edit db, "open")
    set_status(edit db, "from ed", :accepted)
    db.put_collection("cup", "ed", holding([1, 1]))
  }) == wrong_sum
}

test "a change may accept two of a collector's swaps, if each has a spare and a gap of its own" {
  // Cy gives 2 to both Bo and Ed. Bo gives her 1, and Ed gives her `from_ed`.
  (cys, from_ed, cys_afterward, expected) = each<(List<Copies>, Sticker, List<Copies>, Text)>(
    ([0, 3], 3, [1, 1, 1], "allowed"),
    ([0, 3], 3, [1, 2, 1], wrong_sum),
    ([0, 3], 3, [1, 1, 0], wrong_move),
    ([0, 3], 3, [1, 1, 1, 1], wrong_sum),
    ([0, 2], 3, [1, 0, 1], wrong_sum),
    ([0, 3], 1, [2, 1], wrong_sum),
  )
  var before = sample_state()
  before.put_collection("cup", "cy", holding(cys))
  before.put_collection("cup", "ed", holding([2, 0, 2]))
  eds_offer = Swap { ..bos_offer(), proposer_id: "ed", trade: trade_of([from_ed], [2]) }
  before.put_swap("cup", "from ed", eds_offer)
  expect verdict_from(before, "cy", db => {
    force_accept(edit db, "open", cys: cys_afterward)
    set_status(edit db, "from ed", :accepted)
    db.put_collection("cup", "ed", holding(if from_ed == 1 { [1, 1, 2] } else { [2, 1, 1] }))
  }) == expected
}

test "two collectors have at most one open swap, whichever of them proposes" {
  crossed = Swap { ..bos_offer(), proposer_id: "cy", partner_id: "bo", trade: trade_of([2], [1]) }
  second = each(bos_offer(), crossed)
  expect verdict_from(
    sample_with_open(["open"]),
    second.proposer_id,
    db => db.put_swap("cup", "new", second),
  ) == "two collectors have at most one open swap"
}

test "neither collector can leave an open swap behind" {
  who = each("ed", "flo")
  expect verdict(who, db => db.collections.remove(("cup", who)))
    == "both collectors of an open swap are in its album"
}

test "a deleted album leaves no swap behind, not even one that has ended" {
  (left, expected) = each(("", "allowed"), ("withdrawn", "a swap is in an album"))
  expect verdict("ann", db => {
    db.albums.remove("cup")
    _ = db.collections.remove_range(:under("cup"))
    for key in db.swaps.all().keys() {
      if key.1 != left { db.swaps.remove(key) }
    }
  }) == expected
}
