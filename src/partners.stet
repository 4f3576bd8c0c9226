// The best swap that a collector could make with each of the others.
import server/backend { User }
import ../share/stickers { Collection, Sticker }
import ./access
import ./account
import ./holds { Holds }
import ./matching { Supply, best_trade }
import ./offers { Offer }
import ./state { State }
import ./swap_rules
import ./swaps { Terms, terms_of }
import ./trade { Trade }

pub data RatedSticker { key number: Sticker, group_spares: Int }

// A trade as it's shown.
pub data Sides { gives: List<RatedSticker>, gets: List<RatedSticker> }

pub spec fn Sides.shows(self, trade: Trade) -> Bool {
  every sticker: Sticker {
    @gives.any(it => it.number == sticker) == trade.gives.has(sticker)
      and @gets.any(it => it.number == sticker) == trade.gets.has(sticker)
  }
}

// The hardest stickers to find come first.
pub fn sides_of(trade: Trade, supply: Supply) -> Sides {
  claim result.shows(trade)

  Sides { gives: rate(trade.gives.keys(), supply), gets: rate(trade.gets.keys(), supply) }
}

pub fn Sides.by_number(self) -> Sides {
  Sides { gives: @gives.sorted_by(it => it.number), gets: @gets.sorted_by(it => it.number) }
}

fn rate(numbers: [Sticker], supply: Supply) -> List<RatedSticker> {
  supply.rarest_first(numbers)
    .map(number => RatedSticker { number, group_spares: supply.spares_of(number) })
}

// ## Every partner

// Whose turn it is to answer the open swap between two collectors.
pub type Turn = yours | theirs

pub data Partner {
  key id: Text,
  name: Text,
  size: Size,
  rare_count: Int,  // how many of the viewer's new stickers would be the group's only spare
  could_give: Int,
  could_get: Int,
  preview: Sides,
  turn: Turn? = none,
}

const preview_size = 5

// The largest swap comes first, and then the one that brings the most rare stickers.
export query list(user: User, db: State, album_id: Text) -> List<Partner> {
  viewer = access.viewer(db, user, album_id)
  (mine, group) = (viewer.own_collection(db), viewer.group(db))
  supply = Supply(group.values())
  open_swaps = Map.of(viewer.open_swaps(db), swap => (swap.other_than(viewer.id), copy swap))

  // These are counted once, since a collector may have a swap with each of the others.
  my_holds = Holds(open_swaps.map((_, swap) => swap.trade_for(viewer.id)))

  var found = List<Partner>()
  for id, _ in group {
    if id == viewer.id { continue }
    ours = open_swaps.get(id)
    my_free = match ours {
      some(swap) => my_holds.without(swap.trade_for(viewer.id)).free_part(mine)
      none => my_holds.free_part(mine)
    }

    their_free = viewer.free_stickers(db, id, viewer.id)
    partner = compare(id, account.name_of(db, id), my_free, their_free, supply)
    turn = ours.map(swap => if swap.partner_id == viewer.id { Turn.yours } else { Turn.theirs })
    found.push(Partner { ..partner, turn })
  }

  found.sorted_by(partner => (-partner.size, -partner.rare_count, partner.name[..]))
}

fn compare(id: Str, name: Str, mine: Collection, theirs: Collection, supply: Supply) -> Partner {
  var sides = sides_of(best_trade(mine, theirs, supply), supply)
  (size, rare_count) = (sides.gets.size, sides.gets.count(sticker => sticker.group_spares == 1))
  sides.gives.truncate(preview_size)
  sides.gets.truncate(preview_size)
  (could_give, could_get) = (mine.spares_for(theirs).size, theirs.spares_for(mine).size)
  Partner { id, name, size, rare_count, could_give, could_get, preview: sides }
}

// ## One partner

// `left_out` has what one side could also give, if the other had more to give in return.
pub data Match { partner: Text, terms: Terms, sides: Sides, left_out: Sides, open_offer: Offer? }

export query best_swap(user: User, db: State, album_id: Text, partner_id: Text) -> Match {
  // The page draws `sides`, and proposes `terms`.
  claim if succeeds {
    any trade: Trade {
      result.terms.lists(trade)
        and result.sides.shows(trade)
        and swap_rules.is_best_in(db, album_id, user.id, partner_id, trade)
    }
  }

  viewer = access.viewer(db, user, album_id)
  (mine, theirs) = viewer.free_pair(db, partner_id)
  (supply, prospects) = (viewer.supply(db), offers.prospects_of(db, viewer))
  best = best_trade(mine, theirs, supply)
  prove swap_rules.is_best_in(db, album_id, user.id, partner_id, best)
  Match {
    partner: account.name_of(db, partner_id),
    terms: terms_of(best),
    sides: sides_of(best, supply),
    open_offer: viewer.open_swap_id_with(db, partner_id)
      .map(id => offers.describe(db, viewer, id, supply, prospects)),
    left_out: Sides {
      gives: rate(mine.spares_for(theirs).filter(sticker => not best.gives.has(sticker)), supply),
      gets: rate(theirs.spares_for(mine).filter(sticker => not best.gets.has(sticker)), supply),
    },
  }
}
