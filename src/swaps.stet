// Proposing a swap, and answering one. What a swap lists never changes, so answers go by its id.
import calls { CallError, Seen }
import server/backend { Tx, User }
import ../share/stickers { Sticker, max_sticker }
import ./acceptance_lemmas { accepts_one, accepts_some }
import ./access { Viewer }
import ./account
import ./disabled { is_disabled }
import ./matching { best_trade }
import ./obstacles
import ./open_swaps
import ./other_swaps
import ./proposal_rules
import ./quotas
import ./rules
import ./state { AlbumKey, Note, State, Status, Swap }
import ./trade { Trade }
import ./valid_state { is_valid }

// The stickers that a collector was looking at when they proposed a swap.
pub data Terms { gives: List<Sticker>, gets: List<Sticker> }

pub fn terms_of(trade: Trade) -> Terms {
  claim result.lists(trade)

  Terms { gives: trade.gives.keys().sorted(), gets: trade.gets.keys().sorted() }
}

pub spec fn Terms.lists(self, trade: Trade) -> Bool {
  every sticker: Sticker {
    @gives.has(sticker) == trade.gives.has(sticker)
      and @gets.has(sticker) == trade.gets.has(sticker)
  }
}

// The server builds the swap itself, and only compares it with `seen`. Returns the swap's id.
export mutation propose(
  user: User,
  edit db: State,
  edit tx: Tx,
  album_id: Text,
  partner_id: Text,
  seen: Seen<Terms>,
  message: Note,
) -> Text {
  // What's saved is an offer to that partner, of just the stickers that the proposer saw.
  claim if succeeds {
    db.open_swap_at((album_id, result)) is some(swap)
      and swap.proposer_id == user.id
      and swap.partner_id == partner_id
      and swap.message == message
      and seen.value.lists(swap.trade)
  }

  claim identical(db.collections, (old db).collections)

  viewer = access.viewer(db, user, album_id)
  check_both_enabled(db, tx, viewer, partner_id, "this swap can't be proposed")
  trade = trade_as_seen(db, viewer, partner_id, seen)
  spec offered = trade
  if viewer.open_swap_id_with(db, partner_id) is some(earlier_id) {
    make_way(edit db, viewer, earlier_id, tx.now)
  }

  // The two now have no open swap, so the new one will be their only one.
  prove if is_valid(old db) {
    every key: AlbumKey {
      if key.0 == album_id and db.open_swap_at(key) is some(swap) {
        not (swap.involves(user.id) and swap.involves(partner_id))
      }
    }
  }

  id = tx.new_id()
  db.add_swap(album_id, id, Swap {
    proposer_id: user.id,
    partner_id,
    trade,
    message,
    status: :open,
    changed_at: tx.now,
  })

  proof other_swaps.own_swap_is_not_counted(old db, db, album_id, user.id, partner_id)
  proof other_swaps.own_swap_is_not_counted(old db, db, album_id, partner_id, user.id)
  prove proposal_rules.is_best_in(db, album_id, user.id, partner_id, offered)
  quotas.check_proposals(db, user.id)
  id
}

fn check_both_enabled(db: State, tx: Tx, viewer: Viewer, other_id: Str, consequence: Str) {
  viewer.check_in_album(db, other_id)  // A refusal mustn't tell anything about an outsider.
  disabled.check_enabled(db, tx.members, other_id, consequence)

  // Staff may have disabled the caller while this call was waiting its turn.
  disabled.check_enabled(db, tx.members, viewer.id, consequence)
}

fn trade_as_seen(db: State, viewer: Viewer, partner_id: Str, seen: Seen<Terms>) -> Trade {
  claim if succeeds {
    proposal_rules.is_best_in(db, viewer.album_id, viewer.id, partner_id, result)
  }

  claim if succeeds { seen.value.lists(result) }

  (mine, theirs) = viewer.free_pair(db, partner_id)
  best = best_trade(mine, theirs, viewer.supply(db))
  if best.gives.is_empty() {
    seen.check_unchanged(
      terms_of(best),
      message: "The best swap has changed since you saw it. You two have nothing to swap right now.",
    )
    fail calls.invalid("You two have nothing to swap right now.")
  }

  seen.check_unchanged(
    terms_of(best),
    message: "The best swap has changed since you saw it. Look it over, and propose it again.",
  )
  best
}

// A new proposal only replaces one that no longer works.
fn make_way(edit db: State, viewer: Viewer, earlier_id: Str, now: Moment) {
  earlier = open_swaps.with_id(db, viewer, earlier_id)
  if earlier.works(viewer.own_collection(db), viewer.collection_of(db, earlier.partner_id)) {
    fail calls.invalid("You two already have a swap that's waiting for an answer.")
  }

  end(edit db, viewer, earlier_id, viewer.swap(db, earlier_id), :lapsed, now)
}

// A mutation is one transaction, so both albums are saved or neither is.
export mutation accept(user: User, edit db: State, edit tx: Tx, album_id: Text, id: Text) {
  // `State.rules` would pass a server that refused everything, so each answer says when it works.
  claim if is_valid(old db) {
    succeeds == can_accept(old db, old tx, user.id, (album_id, id))
  }

  claim if succeeds { has_status(db, (album_id, id), :accepted) } else { identical(db, old db) }

  // The proofs of `State.rules` and of `accept_all` go by these.
  claim if succeeds { accepts_one(old db, db, tx, user.id, (album_id, id)) }
  claim accepts_some(old db, db, tx, user.id) and identical(tx, old tx)

  proof acceptance_lemmas.none_at_first(db, tx, user.id)
  viewer = access.viewer(db, user, album_id)
  swap = viewer.swap_to_answer(db, id)
  if tx.now >= swap.expires_at() { fail calls.invalid(access.has_expired) }
  check_both_enabled(db, tx, viewer, swap.proposer_id, "nothing was swapped")
  (mine, theirs) = (viewer.own_collection(db), viewer.collection_of(db, swap.proposer_id))
  my_side = swap.trade.reversed()
  if not my_side.is_possible(mine, theirs) {
    reasons = obstacles.explain(my_side, mine, theirs, account.name_of(db, swap.proposer_id))
    fail calls.invalid("Nothing was swapped. {reasons.join(" ")}")
  }

  db.put_collection(album_id, user.id, my_side.applied_to(mine))
  db.put_collection(album_id, swap.proposer_id, swap.trade.applied_to(theirs))
  end(edit db, viewer, id, swap, :accepted, tx.now)

  prove acceptance_lemmas.keeps_the_rest(old db, db)
  prove acceptance_lemmas.is_rightly_accepted(old db, db, tx, user.id, (album_id, id))
  prove acceptance_lemmas.changes_by_just(old db, db, (album_id, user.id), my_side)
  prove acceptance_lemmas.changes_by_just(old db, db, (album_id, swap.proposer_id), swap.trade)
  proof acceptance_lemmas.one_more(old db, old db, db, tx, user.id, (album_id, id))
}

// What became of one offer. It was accepted if it has no `refusal`.
pub data Outcome { key id: Text, partner: Text, size: SideSize, refusal: Text? }

// A side lists each sticker at most once.
pub type SideSize = Int where 1 <= it <= max_sticker

// Accepts each of these swaps that `accept` would, oldest first, and says what became of them all.
export mutation accept_all(
  user: User,
  edit db: State,
  edit tx: Tx,
  album_id: Text,
  ids: Set<Text>,
) -> List<Outcome> {
  // No swap is touched unless it's listed.
  claim every key: AlbumKey {
    (key.0 == album_id and ids.has(key.1)) or identical(db.swaps.row(key), (old db).swaps.row(key))
  }

  // The caller is told the truth about each one.
  claim if succeeds { result.map(outcome => outcome.id) == ids.keys().sorted() }
  claim if succeeds {
    every outcome in result { outcome.is_true_of(old db, db, album_id) }
  }

  // A refusal stops nothing else, since no swap that could be accepted is left behind.
  claim if is_valid(old db) {
    succeeds
      == ((old db).collections.row((album_id, user.id)) is not none
        and every id in ids { is_swap_of(old db, (album_id, id), user.id) })
  }

  claim if succeeds and is_valid(old db) {
    every id in ids { not can_accept(db, old tx, user.id, (album_id, id)) }
  }

  // The proof of `State.rules` goes by this.
  claim accepts_some(old db, db, tx, user.id) and identical(tx, old tx)

  proof acceptance_lemmas.none_at_first(db, tx, user.id)
  viewer = access.viewer(db, user, album_id)
  oldest_first = ids.keys().sorted()
  var outcomes = List<Outcome>()
  for done, id in oldest_first {
    invariant accepts_some(old db, db, tx, user.id) and identical(tx, old tx)
    invariant every key: AlbumKey {
      (key.0 == album_id and oldest_first[..done].has(key.1))
        or identical(db.swaps.row(key), (old db).swaps.row(key))
    }

    invariant outcomes.map(outcome => outcome.id) == oldest_first[..done]
    invariant every outcome in outcomes { outcome.is_true_of(old db, db, album_id) }
    invariant every earlier in oldest_first[..done] {
      is_swap_of(old db, (album_id, earlier), user.id)
    }

    invariant if is_valid(old db) {
      every earlier in oldest_first[..done] { not can_accept(db, tx, user.id, (album_id, earlier)) }
    }

    spec so_far = db

    // No confirmation lists someone else's swap, so that refuses the whole call.
    swap = viewer.swap(db, id)
    partner = account.name_of(db, swap.other_than(user.id))
    var refusal: Text? = none
    accept(user, edit db, edit tx, album_id, id) catch CallError(why) { refusal = why.message }
    if refusal is none {
      proof acceptance_lemmas.one_more(old db, so_far, db, tx, user.id, (album_id, id))
    }

    outcomes.push(Outcome { id, partner, size: SideSize(swap.trade.gets.size), refusal })
  }

  outcomes
}

export mutation decline(user: User, edit db: State, edit tx: Tx, album_id: Text, id: Text) {
  claim if is_valid(old db) {
    succeeds == ((old db).open_swap_at((album_id, id))?.partner_id == user.id)
  }

  claim if succeeds { has_status(db, (album_id, id), :declined) }
  claim identical(db.collections, (old db).collections)

  viewer = access.viewer(db, user, album_id)
  swap = viewer.swap_to_answer(db, id)
  end(edit db, viewer, id, swap, :declined, tx.now)
}

export mutation withdraw(user: User, edit db: State, edit tx: Tx, album_id: Text, id: Text) {
  claim if is_valid(old db) {
    succeeds == ((old db).open_swap_at((album_id, id))?.proposer_id == user.id)
  }

  claim if succeeds { has_status(db, (album_id, id), :withdrawn) }
  claim identical(db.collections, (old db).collections)

  viewer = access.viewer(db, user, album_id)
  swap = viewer.swap_to_withdraw(db, id)
  end(edit db, viewer, id, swap, :withdrawn, tx.now)
}

fn end(edit db: State, viewer: Viewer, id: Str, swap: Swap, status: Status, now: Moment) {
  db.put_swap(viewer.album_id, id, Swap { ..swap, status, changed_at: now })
}

// ## What the claims mean

spec fn can_accept(db: State, tx: Tx, user_id: Str, key: AlbumKey) -> Bool {
  db.open_swap_at(key) is some(swap)
    and swap.partner_id == user_id
    and tx.now < swap.changed_at + 168h
    and not is_disabled(tx.members, swap.proposer_id)
    and not is_disabled(tx.members, swap.partner_id)
    and can_be_made(db, key.0, swap)
}

spec fn can_be_made(db: State, album_id: Str, swap: Swap) -> Bool {
  (proposer, partner) = ((album_id, swap.proposer_id), (album_id, swap.partner_id))
  every sticker in swap.trade.gives {
    db.copies_at(proposer, sticker) > 1 and db.copies_at(partner, sticker) == 0
  }
    and every sticker in swap.trade.gets {
      db.copies_at(partner, sticker) > 1 and db.copies_at(proposer, sticker) == 0
    }
}

spec fn has_status(db: State, key: AlbumKey, status: Status) -> Bool {
  db.swaps.row(key) is some(row) and rules.inside(row).status == status
}

spec fn is_swap_of(db: State, key: AlbumKey, user_id: Str) -> Bool {
  db.swaps.row(key) is some(row) and rules.inside(row).involves(user_id)
}

spec fn Outcome.is_true_of(self, before: State, after: State, album_id: Str) -> Bool {
  key = (album_id, @id)
  if @refusal is not none {
    return identical(after.swaps.row(key), before.swaps.row(key))
  }

  before.open_swap_at(key) is some(swap)
    and has_status(after, key, :accepted)
    and @partner == (before.names.row(swap.proposer_id) else "")
    and @size == swap.trade.gets.size
}
