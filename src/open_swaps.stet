// An open swap as one of its two collectors sees it. A saved `Swap` is as its proposer does.
import ../share/stickers { Collection }
import ./access { Viewer }
import ./account
import ./matching { Supply }
import ./sides { Sides, sides_of }
import ./state { State }
import ./trade { Trade }

// `partner` is the other collector, whichever of the two proposed.
pub data OpenSwap {
  id: Text,
  partner_id: Text,
  partner: Text,
  is_incoming: Bool,  // whether the viewer is the one who has to answer
  my_side: Trade,
  message: Text,
  proposed_at: Moment,
  expires_at: Moment,
}

// The newest comes first.
pub fn all(db: State, viewer: Viewer) -> List<OpenSwap> {
  viewer.open_swap_ids(db).map(id => with_id(db, viewer, id))
}

// Fails if the swap isn't the viewer's, or has ended.
pub fn with_id(db: State, viewer: Viewer, id: Str) -> OpenSwap {
  swap = viewer.open_swap(db, id)
  partner_id = swap.other_than(viewer.id)
  OpenSwap {
    id,
    partner_id,
    partner: account.name_of(db, partner_id),
    is_incoming: swap.partner_id == viewer.id,
    my_side: swap.trade_for(viewer.id),
    message: swap.message,
    proposed_at: swap.changed_at,
    expires_at: swap.expires_at(),
  }
}

// Whether its stickers are all still spare and needed, in the two collectors' whole collections.
// This isn't a field, since it's slow to read those for every swap, and a tap has no need of it.
pub fn OpenSwap.works(self, mine: Collection, theirs: Collection) -> Bool {
  @my_side.is_possible(mine, theirs)
}

// These are in order of number, as people pull them from a pile.
pub fn OpenSwap.sides(self, supply: Supply) -> Sides { sides_of(@my_side, supply).by_number() }
