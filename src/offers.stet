// The swaps that a collector has proposed or been asked for, as they're shown to that collector.
import server/backend { User }
import ../share/stickers { Collection, Sticker }
import ./access { Viewer }
import ./account
import ./matching { Supply }
import ./obstacles
import ./partners { Sides, sides_of }
import ./state { State }
import ./swaps { Terms, terms_of }
import ./trade { Trade }

// A swap that's waiting for an answer. It can be accepted if it has no `obstacles`.
pub data Offer {
  key id: Text,
  partner_id: Text,
  partner: Text,
  is_incoming: Bool,
  sides: Sides,
  message: Text,
  proposed_at: Moment,
  expires_at: Moment,
  obstacles: List<Text>,
  rivals: List<Text>,
}

export query open(user: User, db: State, album_id: Text) -> List<Offer> {
  viewer = access.viewer(db, user, album_id)
  (supply, prospects) = (viewer.supply(db), prospects_of(db, viewer))
  viewer.open_swap_ids(db).map(id => describe(db, viewer, id, supply, prospects))
}

pub fn describe(
  db: State,
  viewer: Viewer,
  id: Str,
  supply: Supply,
  prospects: [Prospect],
) -> Offer {
  // A swap is accepted by its id, so what's shown with that id has to be what it would move.
  claim if succeeds and db.open_swap_at((viewer.album_id, result.id)) is some(saved) {
    result.sides.shows(
      if viewer.id == saved.proposer_id { saved.trade } else { saved.trade.reversed() }
    )
  }

  swap = viewer.swap(db, id)
  (partner_id, my_side) = (swap.other_than(viewer.id), swap.trade_for(viewer.id))
  (mine, theirs) = (viewer.own_collection(db), viewer.collection_of(db, partner_id))
  partner = account.name_of(db, partner_id)
  Offer {
    id,
    partner_id,
    partner,
    is_incoming: swap.partner_id == viewer.id,
    sides: sides_of(my_side, supply).by_number(),  // as people pull them from a pile
    message: swap.message,
    proposed_at: swap.changed_at,
    expires_at: swap.expires_at(),
    obstacles: obstacles.explain(my_side, mine, theirs, partner),
    rivals: rivals_of(prospects, mine, partner_id, my_side),
  }
}

// ## What they hold

// An open swap holds a spare of each sticker that it gives, and the gap for each that it gets.
pub data Hold { key partner_id: Text, partner: Text, terms: Terms }

export query holds(user: User, db: State, album_id: Text) -> List<Hold> {
  viewer = access.viewer(db, user, album_id)
  viewer.open_swaps(db).map(swap => {
    partner_id = swap.other_than(viewer.id)
    Hold {
      partner_id,
      partner: account.name_of(db, partner_id),
      terms: terms_of(swap.trade_for(viewer.id)),
    }
  })
}

// ## Swaps that clash

// An open swap of the viewer's that could still be made.
pub type Prospect { partner_id: Text, partner: Text, my_side: Trade }

pub fn prospects_of(db: State, viewer: Viewer) -> List<Prospect> {
  viewer.open_swaps(db).filter(swap => viewer.can_go_ahead(db, swap)).map(swap => {
    partner_id = swap.other_than(viewer.id)
    Prospect {
      partner_id,
      partner: account.name_of(db, partner_id),
      my_side: swap.trade_for(viewer.id),
    }
  })
}

// One swap can spoil another if a count has been lowered, or they're from before there were holds.
// This names the people whose open swap with the viewer would be spoiled by this trade.
fn rivals_of(
  prospects: [Prospect],
  mine: Collection,
  partner_id: Str,
  my_side: Trade,
) -> List<Text> {
  claim if prospects.all(it => it.my_side.suits(mine))
      and prospects.any(it => it.partner_id == partner_id and it.my_side == my_side) {
    result
      == prospects
        .filter(it => it.partner_id != partner_id and compete(prospects, mine, my_side, it.my_side))
        .map(it => it.partner)
  }

  if not my_side.suits(mine) { return [] }
  afterward = my_side.applied_to(mine)

  var names = List<Text>()
  for other in prospects {
    if other.partner_id == partner_id { continue }
    if not other.my_side.suits(afterward) { names.push(other.partner) }
  }

  names
}

// Whether both give a sticker that all the swaps together give more of than is spare, or both bring
// the same one.
spec fn compete(prospects: [Prospect], mine: Collection, side: Trade, other: Trade) -> Bool {
  any sticker: Sticker {
    (side.gets.has(sticker) and other.gets.has(sticker))
      or (side.gives.has(sticker)
        and other.gives.has(sticker)
        and prospects.count(it => it.my_side.gives.has(sticker)) > mine.count(sticker) - 1)
  }
}
