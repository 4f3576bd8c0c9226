// The swap that a collector has open, or could best make, with each of the others.
import json { Json }
import server/backend { User }
import ../share/stickers { Collection, is_rare }
import ./access { Viewer }
import ./account
import ./holds { Holds }
import ./matching { Supply, best_trade }
import ./open_swaps { OpenSwap }
import ./partner_screen { Match }
import ./sides { Sides, sides_of }
import ./state { State }

// How far an open swap has got.
pub type Stage = waiting_for_you | waiting_for_them | no_longer_works

// A partner's card. `size`, `rare_count` and `preview` are of the swap that their screen shows.
// That's the open one while it works, and otherwise the best new one.
pub data Partner {
  key id: Text,
  name: Text,
  size: Size,
  rare_count: Int,  // how many of the viewer's new stickers would be rare ones
  could_give: Int,
  could_get: Int,
  held_count: Int,  // how many more could pass between the two, but for a hold
  preview: Sides,
  open_swap: Stage?,
}

// Tabs that were opened before a release still read the reply by its older names.
pub Partner is Json { open_swap as "turn" }

pub Stage is Json {
  waiting_for_you as "yours"
  waiting_for_them as "theirs"
  no_longer_works as "nobodys"
}

// The largest swap comes first, and then the one that brings the most rare stickers.
export query list(user: User, db: State, album_id: Text) -> List<Partner> {
  viewer = access.viewer(db, user, album_id)
  group = viewer.group(db)
  (me, supply) = (Position(db, viewer), Supply(group.values()))
  var cards = List<Partner>()
  for id, theirs in group {
    if id != viewer.id { cards.push(card_for(db, viewer, me, id, theirs, supply)) }
  }

  cards.sorted_by(card => (-card.size, -card.rare_count, card.name[..]))
}

const preview_size = 5

fn card_for(
  db: State,
  viewer: Viewer,
  me: Position,
  id: Str,
  theirs: Collection,
  supply: Supply,
) -> Partner {
  (my_free, their_free) = (me.free_for(id), viewer.free_stickers(db, id, viewer.id))
  ours = me.swaps.get(id)
  stage = ours.map(swap => stage_of(swap, me.collection, theirs))
  shown = match ours {
    some(swap) if stage != :no_longer_works => swap.sides(supply)
    else => sides_of(best_trade(my_free, their_free, supply), supply)
  }

  could_give = my_free.spares_for(their_free).size
  could_get = their_free.spares_for(my_free).size
  could_pass = me.collection.spares_for(theirs).size + theirs.spares_for(me.collection).size
  Partner {
    id,
    name: account.name_of(db, id),
    size: shown.gets.size,
    rare_count: shown.gets.count(it => is_rare(it.group_spares)),
    could_give,
    could_get,
    held_count: could_pass - could_give - could_get,
    preview: shown.first(preview_size),
    open_swap: stage,
  }
}

fn stage_of(swap: OpenSwap, mine: Collection, theirs: Collection) -> Stage {
  if not swap.works(mine, theirs) { return :no_longer_works }
  if swap.is_incoming { :waiting_for_you } else { :waiting_for_them }
}

// The viewer's stickers, their open swaps by partner, and what those hold. `Viewer.free_stickers`
// would count the holds again for each card, and there may be a swap with each of the others.
type Position { collection: Collection, swaps: Map<Text, OpenSwap>, holds: Holds }

fn Position.new(db: State, viewer: Viewer) -> Position {
  swaps = open_swaps.all(db, viewer)
  Position {
    collection: viewer.own_collection(db),
    swaps: Map.of(swaps, it => (copy it.partner_id, copy it)),
    holds: Holds(swaps.map(it => it.my_side)),
  }
}

// The two collectors' own swap isn't counted against them.
fn Position.free_for(self, partner_id: Str) -> Collection {
  ours = @swaps.get(partner_id) else return @holds.free_part(@collection)
  (copy @holds).without(ours.my_side).free_part(@collection)
}

// What a card opens. partner_screen.stet works it out, and it's here since a call's address has its
// file's name.
export query best_swap(user: User, db: State, album_id: Text, partner_id: Text) -> Match {
  claim if succeeds { result.has_the_best(db, album_id, user.id, partner_id) }

  partner_screen.match_with(db, access.viewer(db, user, album_id), partner_id)
}
