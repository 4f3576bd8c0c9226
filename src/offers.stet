// The swaps that a collector has proposed or been asked for, as they're shown to that collector.
import json { Json }
import server/backend { User }
import ./access { Viewer }
import ./clashes { WorkingSwaps }
import ./matching { Supply }
import ./obstacles
import ./open_swaps
import ./sides { Sides }
import ./state { State }
import ./swaps { Terms, terms_of }

// An open swap, with all that its card shows.
pub data Offer {
  key id: Text,
  partner_id: Text,
  partner: Text,
  is_incoming: Bool,
  sides: Sides,
  message: Text,
  proposed_at: Moment,
  expires_at: Moment,
  works: Bool,
  obstacles: List<Text>,     // why it doesn't work
  clashes_with: List<Text>,  // the partners in the viewer's other swaps that it clashes with
  is_crowded_out: Bool,      // whether "Accept all" would leave it out, or spoil it
}

// Tabs that were opened before a release still read the reply by its older names.
pub Offer is Json { clashes_with as "rivals" }

export query open(user: User, db: State, album_id: Text) -> List<Offer> {
  viewer = access.viewer(db, user, album_id)
  (supply, working) = (viewer.supply(db), working_swaps(db, viewer))
  viewer.open_swap_ids(db).map(id => describe(db, viewer, id, supply, working))
}

pub fn working_swaps(db: State, viewer: Viewer) -> WorkingSwaps {
  mine = viewer.own_collection(db)
  var swaps = open_swaps.all(db, viewer)
  swaps.retain(swap => swap.works(mine, viewer.collection_of(db, swap.partner_id)))
  WorkingSwaps(swaps, mine)
}

pub fn describe(
  db: State,
  viewer: Viewer,
  id: Str,
  supply: Supply,
  working: WorkingSwaps,
) -> Offer {
  // A swap is accepted by its id, so what's shown with that id has to be what it would move.
  claim if succeeds and db.open_swap_at((viewer.album_id, result.id)) is some(saved) {
    result.sides.shows(
      if viewer.id == saved.proposer_id { saved.trade } else { saved.trade.reversed() }
    )
  }

  claim if succeeds { result.works == result.obstacles.is_empty() }

  swap = open_swaps.with_id(db, viewer, id)
  (mine, theirs) = (viewer.own_collection(db), viewer.collection_of(db, swap.partner_id))
  Offer {
    id,
    partner_id: swap.partner_id,
    partner: swap.partner,
    is_incoming: swap.is_incoming,
    sides: swap.sides(supply),
    message: swap.message,
    proposed_at: swap.proposed_at,
    expires_at: swap.expires_at,
    works: swap.works(mine, theirs),
    obstacles: obstacles.explain(swap.my_side, mine, theirs, swap.partner),
    clashes_with: working.clashes_with(id),
    is_crowded_out: working.is_crowded_out(id),
  }
}

// ## What they hold

// An open swap holds a spare of each sticker that it gives, and the gap for each that it gets.
pub data Hold { key partner_id: Text, partner: Text, terms: Terms }

export query holds(user: User, db: State, album_id: Text) -> List<Hold> {
  viewer = access.viewer(db, user, album_id)
  open_swaps.all(db, viewer).map(swap => Hold {
    partner_id: swap.partner_id,
    partner: swap.partner,
    terms: terms_of(swap.my_side),
  })
}
