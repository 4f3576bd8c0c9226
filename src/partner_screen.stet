// One partner's screen: the best swap with them, and the stickers that aren't in it.
import json { Json }
import ../share/stickers { Collection }
import ./access { Viewer }
import ./account
import ./matching { Supply, best_trade }
import ./offers { Offer }
import ./open_swaps
import ./proposal_rules
import ./sides { Sides, rate, sides_of }
import ./state { State }
import ./swaps { Terms, terms_of }
import ./trade { Trade }

// `left_over` has what one side could also give, if the other had more to give in return.
pub data Match {
  partner: Text,
  terms: Terms,
  sides: Sides,
  left_over: Sides,
  held: List<Held>,
  open_offer: Offer?,
}

// Tabs that were opened before a release still read the reply by its older names.
pub Match is Json { left_over as "left_out" }

// The page draws `sides`, and proposes `terms`, so both have to be of the best swap.
pub spec fn Match.has_the_best(
  self,
  db: State,
  album_id: Str,
  my_id: Str,
  partner_id: Str,
) -> Bool {
  any trade: Trade {
    @terms.lists(trade)
      and @sides.shows(trade)
      and proposal_rules.is_best_in(db, album_id, my_id, partner_id, trade)
  }
}

pub fn match_with(db: State, viewer: Viewer, partner_id: Str) -> Match {
  claim if succeeds {
    result.has_the_best(db, viewer.album_id, viewer.id, partner_id)
  }

  (my_free, their_free) = viewer.free_pair(db, partner_id)
  supply = viewer.supply(db)
  best = best_trade(my_free, their_free, supply)
  prove proposal_rules.is_best_in(db, viewer.album_id, viewer.id, partner_id, best)
  Match {
    partner: account.name_of(db, partner_id),
    terms: terms_of(best),
    sides: sides_of(best, supply),
    left_over: Sides {
      gives: rate(my_free.spares_for(their_free).filter(it => not best.gives.has(it)), supply),
      gets: rate(their_free.spares_for(my_free).filter(it => not best.gets.has(it)), supply),
    },
    held: held_between(db, viewer, partner_id, my_free, their_free, supply),
    open_offer: viewer.open_swap_id_with(db, partner_id)
      .map(id => offers.describe(db, viewer, id, supply, offers.working_swaps(db, viewer))),
  }
}

// Stickers that could pass between two collectors, but for a hold. `partner` is whom the viewer's
// own swap holds them for. It's none for those that only someone else's swaps hold.
pub data Held { partner: Text?, sides: Sides }

fn held_between(
  db: State,
  viewer: Viewer,
  partner_id: Str,
  my_free: Collection,
  their_free: Collection,
  supply: Supply,
) -> List<Held> {
  (mine, theirs) = (viewer.own_collection(db), viewer.collection_of(db, partner_id))
  var gives = mine.spares_for(theirs), gets = theirs.spares_for(mine)

  // No hold stops what's in a working swap of their own.
  my_swaps = open_swaps.all(db, viewer)
  if my_swaps.first_where(it => it.partner_id == partner_id) is some(ours)
      and ours.works(mine, theirs) {
    gives.retain(it => not ours.my_side.gives.has(it))
    gets.retain(it => not ours.my_side.gets.has(it))
  }

  my_held_spares = gives.filter(it => not my_free.can_spare(it))
  my_held_gaps = gets.filter(it => not my_free.needs(it))
  var found = List<Held>()
  for swap in my_swaps {
    if swap.partner_id == partner_id { continue }
    found.push(Held {
      partner: swap.partner,
      sides: Sides {
        gives: rate(my_held_spares.filter(it => swap.my_side.gives.has(it)), supply),
        gets: rate(my_held_gaps.filter(it => swap.my_side.gets.has(it)), supply),
      },
    })
  }

  found.push(Held {
    partner: none,
    sides: Sides {
      gives: rate(gives.filter(it => my_free.can_spare(it) and not their_free.needs(it)), supply),
      gets: rate(gets.filter(it => my_free.needs(it) and not their_free.can_spare(it)), supply),
    },
  })

  found.filter(held => not held.sides.gives.is_empty() or not held.sides.gets.is_empty())
}
