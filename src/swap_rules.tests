import ./rules {
  bos_offer, force_accept, sample_state, sample_with_open, set_status, verdict, verdict_from,
}
import ./trade { trade_of }

const wrong_step = "a swap is proposed and ended by the right people, and never altered"

fn allowed_for(allowed: Str, who: Str) -> Text {
  if who == allowed { "allowed" } else { wrong_step }
}

test "only its proposer can make or withdraw an offer, and only the other can answer it" {
  who = each("ann", "bo", "cy", "ed", "flo")
  eds_offer = Swap { ..bos_offer(), proposer_id: "ed", partner_id: "flo" }
  expect verdict_from(sample_with_open([]), who, db => db.put_swap("cup", "new", eds_offer))
    == allowed_for("ed", who)
  expect verdict(who, db => set_status(edit db, "open", :withdrawn)) == allowed_for("bo", who)
  expect verdict(who, db => set_status(edit db, "open", :declined)) == allowed_for("cy", who)
  expect verdict(who, db => force_accept(edit db, "open")) == allowed_for("cy", who)
}

test "a swap isn't altered, erased or ended twice" {
  altered = Swap { ..bos_offer(), trade: trade_of([1], [4]), status: each(:open, :withdrawn) }
  expect verdict("bo", db => db.put_swap("cup", "open", altered)) == wrong_step
  expect verdict("bo", db => db.swaps.remove(("cup", "open"))) == wrong_step
  expect verdict("bo", db => set_status(edit db, "withdrawn", :open)) == wrong_step
  expect verdict("cy", db => force_accept(edit db, "withdrawn")) == wrong_step
}

test "while both are in the album, only they can have a swap lapse, and only if it's impossible" {
  expect verdict(each("bo", "flo"), db => set_status(edit db, "last copy", :lapsed)) == "allowed"
  expect verdict("ann", db => set_status(edit db, "last copy", :lapsed)) == wrong_step
  expect verdict(each("ann", "bo"), db => set_status(edit db, "open", :lapsed)) == wrong_step
}

const wrong_time = "a swap can be accepted for a week, and expires no sooner"

test "a swap can be accepted until its week is up, and can expire from that moment" {
  (age, acceptance, expiry) =
    each((168h - 1ms, "allowed", wrong_time), (168h, wrong_time, "allowed"))
  (before, now) = (sample_state(), Moment.epoch() + age)
  expect verdict_from(before, "cy", now: now, db => force_accept(edit db, "open")) == acceptance
  expect verdict_from(before, "", now: now, db => set_status(edit db, "open", :expired)) == expiry
  expect verdict_from(before, "", now: now, db => set_status(edit db, "withdrawn", :expired))
    == wrong_step
}

test "a swap's week can't be moved by giving it another date" {
  dated = Swap { ..bos_offer(), changed_at: Moment.epoch() + 1h }
  eds_offer = Swap { ..dated, proposer_id: "ed", partner_id: "flo" }
  expect verdict("ed", db => db.put_swap("cup", "new", eds_offer)) == wrong_time
  expect verdict("bo", db => db.put_swap("cup", "open", dated)) == wrong_step
}

test "two collectors have at most one open swap, whichever of them proposes" {
  crossed = Swap { ..bos_offer(), proposer_id: "cy", partner_id: "bo", trade: trade_of([2], [1]) }
  second = each(bos_offer(), crossed)
  expect verdict_from(
    sample_with_open(["open"]),
    second.proposer_id,
    db => db.put_swap("cup", "new", second),
  ) == "two collectors have at most one open swap"
}

test "neither collector can leave an open swap behind" {
  who = each("ed", "flo")
  expect verdict(who, db => db.collections.remove(("cup", who)))
    == "both collectors of an open swap are in its album"
}

test "a deleted album leaves no swap behind, not even one that has ended" {
  (left, expected) = each(("", "allowed"), ("withdrawn", "a swap is in an album"))
  expect verdict("ann", db => {
    db.albums.remove("cup")
    _ = db.collections.remove_range(:under("cup"))
    for key in db.swaps.all().keys() {
      if key.1 != left { db.swaps.remove(key) }
    }
  }) == expected
}
