// A collector's record of their own stickers.
import calls
import server/backend { User }
import ../share/sticker_list { Entry, Run }
import ../share/stickers { Collection, Copies, Sticker }
import ./access { Viewer }
import ./holds { Holds }
import ./open_swaps
import ./state { AlbumKey, State }

// A sticker's place in a collector's album, and how easy it is to find.
pub data Slot { key sticker: Sticker, copies: Copies, group_spares: Int }

// Returns a slot for every sticker in the album, in order.
export query slots(user: User, db: State, album_id: Text) -> List<Slot> {
  viewer = access.viewer(db, user, album_id)
  (mine, supply) = (viewer.own_collection(db), viewer.supply(db))
  stickers.up_to(viewer.album.size).map(sticker => Slot {
    sticker,
    copies: mine.count(sticker),
    group_spares: supply.spares_of(sticker),
  })
}

// There's room to list every sticker of the largest album, each with its count.
pub type ListText = Text where it.size <= 30_000, "That list is too long. Enter it in parts."

// One sticker's count, as the collector saw it and as they want it.
pub data Change { sticker: Sticker, was: Copies, now: Copies }

// The page offers to undo `changes`. `affected` names the partners whose swaps they get in the way
// of.
pub data Entered { changes: List<Change>, affected: List<Text> }

export mutation enter(
  user: User,
  edit db: State,
  album_id: Text,
  entry: Entry,
  list: ListText,
) -> Entered {
  spec key = (album_id, user.id)
  claim if succeeds { changes_only(old db, db, key) }

  // Each sticker that the list names changes by the amount that it names, and no other does.
  claim if succeeds
      and db.albums.row(album_id) is some(album)
      and sticker_list.runs_in(list, album.size) returns runs {
    every sticker: Sticker {
      db.copies_at(key, sticker)
        == count_asked_for(entry, runs, sticker, (old db).copies_at(key, sticker))
    }
  }

  // The reply, which Undo is made from, accounts for every difference.
  claim if succeeds { differs_by(old db, db, key, result.changes) }

  viewer = access.viewer(db, user, album_id)
  listed = sticker_list.parse(entry, list, viewer.album.size) catch error {
    fail bad_list(error.message)
  }

  if listed.copies.is_empty() { fail bad_list("Type at least one sticker's number.") }

  changes = changes_for(entry, listed, viewer.own_collection(db))
  affected = save(edit db, viewer, changes)
  Entered { changes, affected }
}

fn changes_for(entry: Entry, listed: Collection, mine: Collection) -> List<Change> {
  claim if succeeds {
    every sticker: Sticker {
      mine.count(sticker) + net_change(result, sticker)
        == count_entered(entry, listed, sticker, mine.count(sticker))
    }
  }

  var changes = List<Change>()
  for sticker, copies in listed.copies {
    was = mine.count(sticker)
    now = count_after(entry, sticker, was, copies)
    if now != was { changes.push(Change { sticker, was, now }) }
  }

  changes
}

fn count_after(entry: Entry, sticker: Sticker, owned: Copies, listed: Copies) -> Copies {
  match entry {
    :add => Copies.of(owned + listed) else fail bad_list(sticker_list.too_many(sticker).message)
    :remove => Copies.of(owned - listed) else fail bad_list(
      "You have {owned.with_noun("copy", "copies")} of sticker {sticker}, so you can't remove {listed}."
    )
    :set => listed
  }
}

fn bad_list(message: Str) -> calls.CallError { calls.invalid(message, field: "list") }

// This is for a tap on one sticker, and for undoing a list. Returns the partners that it affects.
export mutation adjust(
  user: User,
  edit db: State,
  album_id: Text,
  changes: List<Change>,
) -> List<Text> {
  spec key = (album_id, user.id)
  claim if succeeds { changes_only(old db, db, key) }
  claim if succeeds { differs_by(old db, db, key, changes) }

  // Each change started from the count that it says, so no newer count was overwritten.
  claim if succeeds {
    every at, change in changes {
      change.was
        == (old db).copies_at(key, change.sticker) + net_change(changes[..at], change.sticker)
    }
  }

  viewer = access.viewer(db, user, album_id)
  save(edit db, viewer, changes)
}

// A hold never stops a change. This returns the partners whose holds it upsets.
fn save(edit db: State, viewer: Viewer, changes: [Change]) -> List<Text> {
  mine = viewer.own_collection(db)
  changed = with_changes(mine, changes, viewer.album.size)
  affected = partners_affected(db, viewer, mine, changed)
  db.put_collection(viewer.album_id, viewer.id, changed)
  affected
}

fn partners_affected(db: State, viewer: Viewer, was: Collection, now: Collection) -> List<Text> {
  swaps = open_swaps.all(db, viewer)
  all_holds = Holds(swaps.map(it => it.my_side))
  swaps.filter(it => all_holds.are_upset_for(it.my_side, was, now)).map(it => it.partner).sorted()
}

// Each change says what it starts from, so that a screen that's out of date can't undo a swap.
fn with_changes(mine: Collection, changes: [Change], album_size: Sticker) -> Collection {
  claim if succeeds {
    every sticker: Sticker {
      sticker <= album_size or result.count(sticker) == mine.count(sticker)
    }
  }

  claim if succeeds {
    every sticker: Sticker {
      result.count(sticker) == mine.count(sticker) + net_change(changes, sticker)
    }
  }

  claim if succeeds {
    every at, change in changes {
      change.was == mine.count(change.sticker) + net_change(changes[..at], change.sticker)
    }
  }

  var changed = copy mine
  for change in changes {
    sticker = change.sticker
    if sticker > album_size {
      fail calls.invalid(sticker_list.not_in_album(sticker, album_size).message)
    }

    if changed.count(sticker) != change.was {
      fail calls.invalid(
        "Your count of sticker {sticker} has changed to {changed.count(sticker)} in the meantime, so nothing was saved."
      )
    }

    if change.now == 0 {
      changed.copies.swap_remove(sticker)
    } else {
      changed.copies[sticker] = change.now
    }
  }

  changed
}

// ## What the claims mean

spec fn count_asked_for(entry: Entry, runs: [Run], sticker: Sticker, owned: Int) -> Int {
  if sticker_list.mentions_of(runs, sticker) == 0 { return owned }
  match entry {
    :add => owned + sticker_list.total_of(runs, sticker)
    :remove => owned - sticker_list.total_of(runs, sticker)
    :set => sticker_list.recount_of(runs, sticker)
  }
}

spec fn count_entered(entry: Entry, listed: Collection, sticker: Sticker, owned: Int) -> Int {
  copies = listed.copies.get(sticker) else return owned
  match entry {
    :add => owned + copies
    :remove => owned - copies
    :set => copies
  }
}

spec fn differs_by(before: State, after: State, key: AlbumKey, changes: [Change]) -> Bool {
  every sticker: Sticker {
    after.copies_at(key, sticker) == before.copies_at(key, sticker) + net_change(changes, sticker)
  }
}

spec fn net_change(changes: [Change], sticker: Sticker) -> Int {
  changes.sum(change => if change.sticker == sticker { change.now - change.was } else { 0 })
}

spec fn changes_only(before: State, after: State, key: AlbumKey) -> Bool {
  after.collections.differs_only_at(before.collections, key)
    and identical(after, State { ..before, collections: after.collections })
}
