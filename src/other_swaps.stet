// Which saved swaps count against a collector, as the claims about holds mean it.
import ./holds { Stock }
import ./state { AlbumKey, State }
import ./trade { Trade }

// What a collector has to go on, for a swap with `partner_id`.
pub spec fn stock_of(db: State, album_id: Str, collector_id: Str, partner_id: Str) -> Stock? {
  collection = try db.collection_at((album_id, collector_id))
  keys = db.open_keys_of(album_id, collector_id)
  Stock { collection, sides: sides_at(db, keys, collector_id, partner_id) }
}

// The collector's own side of each of these swaps, apart from one with `partner_id`.
pub spec fn sides_at(db: State, keys: [AlbumKey], collector_id: Str, partner_id: Str) -> [Trade] {
  keys
    .filter(key => is_without(db, key, partner_id))
    .filter_map(key => side_at(db, key, collector_id))
}

spec fn is_without(db: State, key: AlbumKey, partner_id: Str) -> Bool {
  db.open_swap_at(key) is some(swap) and not swap.involves(partner_id)
}

spec fn side_at(db: State, key: AlbumKey, collector_id: Str) -> Trade? {
  swap = try db.open_swap_at(key)
  if swap.proposer_id == collector_id { swap.trade } else { swap.trade.reversed() }
}

// Adding or ending two collectors' own swap changes nothing that they have to go on.
pub proof fn own_swap_is_not_counted(
  before: State,
  after: State,
  album_id: Str,
  collector_id: Str,
  partner_id: Str,
) {
  require identical(after.collections, before.collections)
  require every key: AlbumKey {
    identical(after.open_swap_at(key), before.open_swap_at(key))
      or not (is_without(before, key, partner_id) or is_without(after, key, partner_id))
  }

  claim identical(
    stock_of(after, album_id, collector_id, partner_id),
    stock_of(before, album_id, collector_id, partner_id),
  )

  were =
    before.open_keys_of(album_id, collector_id).filter(key => is_without(before, key, partner_id))
  are = after.open_keys_of(album_id, collector_id).filter(key => is_without(after, key, partner_id))
  prove every key in were { are.has(key) }
  prove every key in are { were.has(key) }
  same_members_sorted(were, are, (a, b) => a < b)
  prove every key in are {
    identical(side_at(after, key, collector_id), side_at(before, key, collector_id))
  }
}
