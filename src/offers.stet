// The swaps that a collector has proposed or been asked for, as they're shown to that collector.
import server/backend { User }
import ./access { Viewer }
import ./account
import ./matching { Supply }
import ./obstacles
import ./partners { Sides, sides_of }
import ./state { State }
import ./trade { Trade }

// A swap that's waiting for an answer. It can be accepted if it has no `obstacles`.
pub data Offer {
  key id: Text,
  partner_id: Text,
  partner: Text,
  is_incoming: Bool,
  sides: Sides,
  message: Text,
  proposed_at: Moment,
  obstacles: List<Text>,
  rivals: List<Text>,
}

export query open(user: User, db: State, album_id: Text) -> List<Offer> {
  viewer = access.viewer(db, user, album_id)
  supply = viewer.supply(db)
  viewer.open_swap_ids(db).map(id => describe(db, viewer, id, supply))
}

pub fn describe(db: State, viewer: Viewer, id: Str, supply: Supply) -> Offer {
  swap = viewer.swap(db, id)
  (partner_id, my_side) = (swap.other_than(viewer.id), swap.trade_for(viewer.id))
  (mine, theirs) = (viewer.own_collection(db), viewer.collection_of(db, partner_id))
  partner = account.name_of(db, partner_id)
  Offer {
    id,
    partner_id,
    partner,
    is_incoming: swap.partner_id == viewer.id,
    sides: sides_of(my_side, supply),
    message: swap.message,
    proposed_at: swap.changed_at,
    obstacles: obstacles.explain(my_side, mine, theirs, partner),
    rivals: rivals_of(db, viewer, partner_id, my_side),
  }
}

// Nothing is reserved, so one swap can spoil another. This names the people whose open swap with
// the viewer would be spoiled by this trade with `partner_id`.
pub fn rivals_of(db: State, viewer: Viewer, partner_id: Str, my_side: Trade) -> List<Text> {
  mine = viewer.own_collection(db)
  if not my_side.suits(mine) { return [] }
  afterward = my_side.applied_to(mine)

  var names = List<Text>()
  for swap in viewer.open_swaps(db) {
    other_id = swap.other_than(viewer.id)
    if other_id == partner_id or not viewer.can_go_ahead(db, swap) { continue }
    if not swap.trade_for(viewer.id).suits(afterward) { names.push(account.name_of(db, other_id)) }
  }

  names
}
