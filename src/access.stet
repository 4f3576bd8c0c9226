// Who may see and do what. Queries and mutations get their rows from here, and don't test the user
// themselves.
import calls
import server/backend { User }
import server/private_rows { Reader }
import ../share/stickers { Collection }
import ./holds { Holds }
import ./matching { Supply }
import ./other_swaps
import ./rules { inside }
import ./state { Album, AlbumKey, State, Swap }
import ./swap_rules
import ./trade { Trade }

// One of an album's collectors, with the right to read that album's private rows. Only this module
// can make one.
pub check Viewer {
  reader: Reader,
  pub readonly id: Text,
  pub readonly album_id: Text,
  pub readonly album: Album,
} where reader.owner == album_id

const not_in_album = "You aren't in this album, or it has been deleted."

// An outsider gets the same answer whether or not the album exists.
pub fn viewer(db: State, user: User, album_id: Str) -> Viewer {
  claim succeeds == (db.albums.has(album_id) and db.collections.has((album_id, user.id)))
  claim if succeeds { result.reader.owner == album_id and result.id == user.id }
  claim if succeeds { db.albums.row(album_id) == result.album }

  album = db.albums.get(album_id) else fail calls.not_found(not_in_album)
  if not db.collections.has((album_id, user.id)) { fail calls.not_found(not_in_album) }
  Viewer { reader: private_rows.read_as(album_id), id: user.id, album_id, album }
}

pub fn Viewer.is_organizer(self) -> Bool { @album.organizer_id == @id }

pub fn organizer(db: State, user: User, album_id: Str) -> Viewer {
  found = viewer(db, user, album_id)
  if not found.is_organizer() { fail calls.forbidden("Only the organizer can do that.") }
  found
}

// ## Albums

// The newest album comes first.
pub fn own_album_ids(db: State, user: User) -> List<Text> {
  db.collections.all_with_key(it => it.collector, user.id).reversed().keys().map(key => key.0)
}

// Whoever has an album's link may see what it is, and join it. Returns its id too.
pub fn invited_to(db: State, code: Str) -> (Text, Album) {
  db.albums.find(it => it.invite_code, code)
    else fail calls.not_found("This invitation doesn't work. Ask the organizer for a new link.")
}

pub fn Viewer.invite_code(self) -> Text? {
  if @is_organizer() { @album.invite_code } else { none }
}

// ## Collections

const has_left = "That collector is no longer in this album."

pub fn Viewer.check_in_album(self, db: State, collector_id: Str) {
  if not db.collections.has((@album_id, collector_id)) { fail calls.not_found(has_left) }
}

pub fn Viewer.collection_of(self, db: State, collector_id: Str) -> Collection {
  stored = db.collections.get((@album_id, collector_id)) else fail calls.not_found(has_left)

  stored.read(@reader) else panic("a collection is saved under the album that owns it")
}

pub fn Viewer.own_collection(self, db: State) -> Collection { @collection_of(db, @id) }

// Everyone's collection, by their id.
pub fn Viewer.group(self, db: State) -> Map<Text, Collection> {
  claim if succeeds {
    every id: Text { identical(result.get(id), db.collection_at((@album_id, id))) }
  }

  claim if succeeds { identical(result.values(), db.group_in(@album_id)) }

  keys = db.collection_keys(@album_id)
  var found = Map<Text, Collection>()
  for done, key in keys {
    invariant every id: Text {
      found.get(id) is none or identical(found.get(id), db.collection_at((@album_id, id)))
    }

    invariant identical(found.keys(), keys[..done].map(it => it.1))
    invariant identical(found.values(), db.group_in(@album_id)[..done])
    invariant every earlier in keys[..done] { found.has(earlier.1) }

    found[key.1] = @collection_of(db, key.1)
  }

  found
}

pub fn Viewer.supply(self, db: State) -> Supply { Supply(@group(db).values()) }

// ## Swaps

// A swap is between its two collectors. Not even the organizer can read it.
pub fn Viewer.swap(self, db: State, id: Str) -> Swap {
  claim if succeeds { result.proposer_id == @id or result.partner_id == @id }

  if @anyones_swap(db, id) is some(swap) and swap.involves(@id) { return swap }
  fail calls.not_found("That isn't one of your swaps.")
}

fn Viewer.anyones_swap(self, db: State, id: Str) -> Swap? {
  stored = try db.swaps.get((@album_id, id))
  stored.read(@reader)
}

// The newest comes first.
pub fn Viewer.open_swap_ids(self, db: State) -> List<Text> {
  claim every id: Text {
    result.has(id) == (db.open_swap_at((@album_id, id)) is some(swap) and swap.involves(@id))
  }

  db.open_swap_keys(@album_id, @id).reversed().map(key => key.1)
}

// The one that ended last comes first.
pub fn Viewer.ended_swap_ids(self, db: State, limit: Int) -> List<Text> {
  ended = db.swaps.all_by(it => it.ended).under((@album_id, @id))
  ended.reversed().limit(limit).keys().map(key => key.1)
}

pub fn Viewer.ended_swap_count(self, db: State) -> Size {
  db.swaps.all_by(it => it.ended).under((@album_id, @id)).count()
}

// Two collectors have at most one open swap.
pub fn Viewer.open_swap_id_with(self, db: State, partner_id: Str) -> Text? {
  claim if succeeds and result is none and partner_id != @id {
    every key: AlbumKey {
      if key.0 == @album_id and db.open_swap_at(key) is some(swap) {
        not (swap.involves(@id) and swap.involves(partner_id))
      }
    }
  }

  @open_swap_ids(db).first_where(id => @swap(db, id).other_than(@id) == partner_id)
}

pub fn Viewer.swap_to_answer(self, db: State, id: Str) -> Swap {
  swap = @open_swap(db, id)
  if swap.partner_id != @id {
    fail calls.forbidden("Only the collector you asked can answer this swap.")
  }

  swap
}

pub fn Viewer.swap_to_withdraw(self, db: State, id: Str) -> Swap {
  swap = @open_swap(db, id)
  if swap.proposer_id != @id {
    fail calls.forbidden("Only the collector who proposed this swap can withdraw it.")
  }

  swap
}

pub const has_expired = "This swap has expired, since it wasn't answered within a week."

pub fn Viewer.open_swap(self, db: State, id: Str) -> Swap {
  swap = @swap(db, id)
  match swap.status {
    :open => swap
    :lapsed => fail calls.invalid("This swap has lapsed, since it could no longer be made.")
    :expired => fail calls.invalid(has_expired)
    else => fail calls.invalid("This swap has already been {swap.status.name}.")
  }
}

// ## Holds

// The viewer's free stickers and the partner's, for a swap between the two.
pub fn Viewer.free_pair(self, db: State, partner_id: Str) -> (Collection, Collection) {
  if partner_id == @id { fail calls.invalid("You can't swap with yourself.") }
  (@free_stickers(db, @id, partner_id), @free_stickers(db, partner_id, @id))
}

// This reads swaps that the viewer may not see, and only gives out what they leave free. The two
// collectors' own swap isn't counted against them.
pub fn Viewer.free_stickers(self, db: State, collector_id: Str, partner_id: Str) -> Collection {
  claim if succeeds {
    other_swaps.stock_of(db, @album_id, collector_id, partner_id) is some(stock)
      and stock.leaves_free(result)
  }

  keys = db.open_swap_keys(@album_id, collector_id)
  var sides = List<Trade>()
  for done, key in keys {
    invariant identical(sides, other_swaps.sides_at(db, keys[..done], collector_id, partner_id))

    swap = @anyones_swap(db, key.1) else panic("a swap is saved under the album that owns it")
    if not swap.involves(partner_id) { sides.push(swap.trade_for(collector_id)) }
  }

  Holds(sides).free_part(@collection_of(db, collector_id))
}

// ## Leaving

// Erases a collector's stickers, and has their open swaps lapse. It's here because it reads swaps
// that the viewer may not see.
pub fn Viewer.take_out(self, edit db: State, collector_id: Str, now: Moment) {
  @check_in_album(db, collector_id)
  if collector_id == @album.organizer_id {
    fail calls.invalid("Make someone else the organizer before you leave.")
  }

  db.collections.remove((@album_id, collector_id))
  spec start = db
  open_keys = db.open_swap_keys(@album_id, collector_id)
  for done, (_, id) in open_keys {
    invariant only_lapses_swaps_of(start, db, @album_id, collector_id)
    invariant every key in open_keys[..done] {
      db.swaps.row(key)?.owner != @album_id or db.open_swap_at(key) is none
    }

    if @anyones_swap(db, id) is some(swap)
        and swap.status == :open
        and swap.involves(collector_id) {
      db.put_swap(@album_id, id, Swap { ..swap, status: :lapsed, changed_at: now })
    }
  }
}

// ## What the claims mean

// Nothing differs between the two, except that some of this collector's open swaps have lapsed.
spec fn only_lapses_swaps_of(
  before: State,
  after: State,
  album_id: Str,
  collector_id: Str,
) -> Bool {
  identical(after.albums, before.albums)
    and identical(after.collections, before.collections)
    and every key: AlbumKey {
      identical(after.swaps.row(key), before.swaps.row(key))
        or (before.swaps.row(key) is some(was)
          and after.swaps.row(key) is some(row)
          and key.0 == album_id
          and row.owner == album_id
          and inside(was).involves(collector_id)
          and has_lapsed(inside(was), inside(row)))
    }
}

spec fn has_lapsed(earlier: Swap, later: Swap) -> Bool {
  earlier.status == :open and later.status == :lapsed and swap_rules.has_same_terms(earlier, later)
}
