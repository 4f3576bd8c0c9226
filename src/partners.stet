// The swap that a collector has open, or could best make, with each of the others.
import json { Json }
import server/backend { User }
import ../share/stickers { Collection, is_rare }
import ./access { Viewer }
import ./account
import ./holds { Holds }
import ./matching { Supply, best_trade }
import ./offers { Offer }
import ./open_swaps { OpenSwap }
import ./sides { Sides, rate, sides_of }
import ./state { State }
import ./swap_rules
import ./swaps { Terms, terms_of }
import ./trade { Trade }

// ## Every partner

// Whose turn it is to answer the open swap between two collectors. It's nobody's if that swap no
// longer works.
pub type Turn = yours | theirs | nobodys

// `size`, `rare_count` and `preview` are of the swap that this partner's screen shows. That's the
// open one while it works, and otherwise the best new one.
pub data Partner {
  key id: Text,
  name: Text,
  size: Size,
  rare_count: Int,  // how many of the viewer's new stickers would be the group's only spare
  could_give: Int,
  could_get: Int,
  held_count: Int = 0,  // how many more could pass between the two, but for a hold
  preview: Sides,
  turn: Turn? = none,
}

const preview_size = 5

// The largest swap comes first, and then the one that brings the most rare stickers.
export query list(user: User, db: State, album_id: Text) -> List<Partner> {
  viewer = access.viewer(db, user, album_id)
  (mine, group) = (viewer.own_collection(db), viewer.group(db))
  supply = Supply(group.values())
  by_partner = Map.of(open_swaps.all(db, viewer), swap => (copy swap.partner_id, copy swap))

  // These are counted once, since a collector may have a swap with each of the others.
  my_holds = Holds(by_partner.map((_, swap) => swap.my_side))

  var found = List<Partner>()
  for id, theirs in group {
    if id == viewer.id { continue }
    ours = by_partner.get(id)
    my_free = match ours {
      some(swap) => (copy my_holds).without(swap.my_side).free_part(mine)
      none => my_holds.free_part(mine)
    }

    their_free = viewer.free_stickers(db, id, viewer.id)
    turn = ours.map(swap => turn_in(swap, mine, theirs))
    sides = match ours {
      some(swap) if turn != :nobodys => swap.sides(supply)
      else => sides_of(best_trade(my_free, their_free, supply), supply)
    }

    partner = compare(id, account.name_of(db, id), my_free, their_free, sides)
    could_pass = mine.spares_for(theirs).size + theirs.spares_for(mine).size
    held_count = could_pass - partner.could_give - partner.could_get
    found.push(Partner { ..partner, held_count, turn })
  }

  found.sorted_by(partner => (-partner.size, -partner.rare_count, partner.name[..]))
}

fn turn_in(swap: OpenSwap, mine: Collection, theirs: Collection) -> Turn {
  if not swap.works(mine, theirs) { return :nobodys }
  if swap.is_incoming { :yours } else { :theirs }
}

fn compare(id: Str, name: Str, mine: Collection, theirs: Collection, take sides: Sides) -> Partner {
  (size, rare_count) = (sides.gets.size, sides.gets.count(it => is_rare(it.group_spares)))
  sides.gives.truncate(preview_size)
  sides.gets.truncate(preview_size)
  (could_give, could_get) = (mine.spares_for(theirs).size, theirs.spares_for(mine).size)
  Partner { id, name, size, rare_count, could_give, could_get, preview: sides }
}

// ## One partner

// `left_over` has what one side could also give, if the other had more to give in return.
pub data Match {
  partner: Text,
  terms: Terms,
  sides: Sides,
  left_over: Sides,
  held: List<Held>,
  open_offer: Offer?,
}

// Tabs that were opened before a release still read the reply by its older names.
pub Match is Json { left_over as "left_out" }

export query best_swap(user: User, db: State, album_id: Text, partner_id: Text) -> Match {
  // The page draws `sides`, and proposes `terms`.
  claim if succeeds {
    any trade: Trade {
      result.terms.lists(trade)
        and result.sides.shows(trade)
        and swap_rules.is_best_in(db, album_id, user.id, partner_id, trade)
    }
  }

  viewer = access.viewer(db, user, album_id)
  (mine, theirs) = viewer.free_pair(db, partner_id)
  (supply, working) = (viewer.supply(db), offers.working_swaps(db, viewer))
  best = best_trade(mine, theirs, supply)
  prove swap_rules.is_best_in(db, album_id, user.id, partner_id, best)
  Match {
    partner: account.name_of(db, partner_id),
    terms: terms_of(best),
    sides: sides_of(best, supply),
    open_offer: viewer.open_swap_id_with(db, partner_id)
      .map(id => offers.describe(db, viewer, id, supply, working)),
    held: held_between(db, viewer, partner_id, mine, theirs, supply),
    left_over: Sides {
      gives: rate(mine.spares_for(theirs).filter(sticker => not best.gives.has(sticker)), supply),
      gets: rate(theirs.spares_for(mine).filter(sticker => not best.gets.has(sticker)), supply),
    },
  }
}

// Stickers that could pass between two collectors, but for a hold. `partner` is whom the viewer's
// own swap holds them for. It's none for those that only someone else's swaps hold.
pub data Held { partner: Text?, sides: Sides }

fn held_between(
  db: State,
  viewer: Viewer,
  partner_id: Str,
  my_free: Collection,
  their_free: Collection,
  supply: Supply,
) -> List<Held> {
  (mine, theirs) = (viewer.own_collection(db), viewer.collection_of(db, partner_id))
  var gives = mine.spares_for(theirs), gets = theirs.spares_for(mine)

  // No hold stops what's in a working swap of their own.
  my_swaps = open_swaps.all(db, viewer)
  if my_swaps.first_where(it => it.partner_id == partner_id) is some(ours)
      and ours.works(mine, theirs) {
    gives.retain(it => not ours.my_side.gives.has(it))
    gets.retain(it => not ours.my_side.gets.has(it))
  }

  my_held_spares = gives.filter(it => not my_free.can_spare(it))
  my_held_gaps = gets.filter(it => not my_free.needs(it))
  var found = List<Held>()
  for swap in my_swaps {
    if swap.partner_id == partner_id { continue }
    found.push(Held {
      partner: swap.partner,
      sides: Sides {
        gives: rate(my_held_spares.filter(it => swap.my_side.gives.has(it)), supply),
        gets: rate(my_held_gaps.filter(it => swap.my_side.gets.has(it)), supply),
      },
    })
  }

  found.push(Held {
    partner: none,
    sides: Sides {
      gives: rate(gives.filter(it => my_free.can_spare(it) and not their_free.needs(it)), supply),
      gets: rate(gets.filter(it => my_free.needs(it) and not their_free.can_spare(it)), supply),
    },
  })

  found.filter(held => not held.sides.gives.is_empty() or not held.sides.gets.is_empty())
}
