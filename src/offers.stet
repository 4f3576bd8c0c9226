// The swaps that a collector has proposed or been asked for, as they're shown to that collector.
import json { Json }
import server/backend { User }
import ./access { Viewer }
import ./account
import ./clashes { Prospect, Prospects }
import ./matching { Supply }
import ./obstacles
import ./partners { Sides, sides_of }
import ./state { State }
import ./swaps { Terms, terms_of }

// A swap that's waiting for an answer. It can be accepted if it has no `obstacles`.
pub data Offer {
  key id: Text,
  partner_id: Text,
  partner: Text,
  is_incoming: Bool,
  sides: Sides,
  message: Text,
  proposed_at: Moment,
  expires_at: Moment,
  obstacles: List<Text>,
  clashes_with: List<Text>,  // the partners in the viewer's other swaps that it clashes with
  is_crowded_out: Bool,      // whether "Accept all" would leave it out, or spoil it
}

// Tabs that were opened before a release still read the reply by its older names.
pub Offer is Json { clashes_with as "rivals" }

export query open(user: User, db: State, album_id: Text) -> List<Offer> {
  viewer = access.viewer(db, user, album_id)
  (supply, prospects) = (viewer.supply(db), prospects_of(db, viewer))
  viewer.open_swap_ids(db).map(id => describe(db, viewer, id, supply, prospects))
}

pub fn describe(db: State, viewer: Viewer, id: Str, supply: Supply, prospects: Prospects) -> Offer {
  // A swap is accepted by its id, so what's shown with that id has to be what it would move.
  claim if succeeds and db.open_swap_at((viewer.album_id, result.id)) is some(saved) {
    result.sides.shows(
      if viewer.id == saved.proposer_id { saved.trade } else { saved.trade.reversed() }
    )
  }

  swap = viewer.swap(db, id)
  (partner_id, my_side) = (swap.other_than(viewer.id), swap.trade_for(viewer.id))
  (mine, theirs) = (viewer.own_collection(db), viewer.collection_of(db, partner_id))
  partner = account.name_of(db, partner_id)
  Offer {
    id,
    partner_id,
    partner,
    is_incoming: swap.partner_id == viewer.id,
    sides: sides_of(my_side, supply).by_number(),  // as people pull them from a pile
    message: swap.message,
    proposed_at: swap.changed_at,
    expires_at: swap.expires_at(),
    obstacles: obstacles.explain(my_side, mine, theirs, partner),
    clashes_with: prospects.clashes_of(id),
    is_crowded_out: prospects.is_crowded_out(id),
  }
}

// ## What they hold

// An open swap holds a spare of each sticker that it gives, and the gap for each that it gets.
pub data Hold { key partner_id: Text, partner: Text, terms: Terms }

export query holds(user: User, db: State, album_id: Text) -> List<Hold> {
  viewer = access.viewer(db, user, album_id)
  viewer.open_swaps(db).map(swap => {
    partner_id = swap.other_than(viewer.id)
    Hold {
      partner_id,
      partner: account.name_of(db, partner_id),
      terms: terms_of(swap.trade_for(viewer.id)),
    }
  })
}

// ## Swaps that clash

pub fn prospects_of(db: State, viewer: Viewer) -> Prospects {
  var working = List<Prospect>()
  for id in viewer.open_swap_ids(db) {
    swap = viewer.swap(db, id)
    if not viewer.can_go_ahead(db, swap) { continue }
    working.push(Prospect {
      id,
      partner: account.name_of(db, swap.other_than(viewer.id)),
      is_incoming: swap.partner_id == viewer.id,
      my_side: swap.trade_for(viewer.id),
    })
  }

  Prospects(working, viewer.own_collection(db))
}
