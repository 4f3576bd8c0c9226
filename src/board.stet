// The whole group at a glance: how far each collector has got, and which stickers are hard to find.
import fields
import server/backend { User }
import ../share/stickers { Collection, Progress, Sticker }
import ./access
import ./account
import ./matching { Supply }
import ./state { State }

pub data Standing { key id: Text, name: Text, is_you: Bool, is_organizer: Bool, progress: Progress }

pub Standing is fields.Fields

// The fullest album comes first.
export query standings(user: User, db: State, album_id: Text) -> List<Standing> {
  viewer = access.viewer(db, user, album_id)
  everyone = viewer.group(db).map((id, collection) => Standing {
    id,
    name: account.name_of(db, id),
    is_you: id == viewer.id,
    is_organizer: id == viewer.album.organizer_id,
    progress: collection.progress(viewer.album.size),
  })

  everyone.sorted_by(standing => standing.progress.needed)
}

pub type Holding = need | got | spare

pub data Wanted { sticker: Sticker, spares: Int, needed_by: Int, yours: Holding, holders: Text }

pub Wanted is fields.Fields

// Every sticker that someone needs. The fewest spares come first, and then the most needed.
export query wanted(user: User, db: State, album_id: Text) -> List<Wanted> {
  viewer = access.viewer(db, user, album_id)
  (mine, group) = (viewer.own_collection(db), viewer.group(db))
  supply = Supply(group.values())
  rows = stickers.up_to(viewer.album.size).map(sticker => Wanted {
    sticker,
    spares: supply.spares_of(sticker),
    needed_by: group.count((_, collection) => collection.needs(sticker)),
    yours: holding_of(mine.count(sticker)),
    holders: holders_of(db, group, sticker),
  })

  rows.filter(row => row.needed_by > 0).sorted_by(row => (row.spares, -row.needed_by))
}

table holding_of(copies: Int) -> Holding {
  0    => :need
  1    => :got
  else => :spare
}

const max_names = 3

// Names the first few who have a spare.
fn holders_of(db: State, group: Map<Text, Collection>, sticker: Sticker) -> Text {
  ids = group.filter_map((id, collection) => if collection.can_spare(sticker) {
    some(copy id)
  } else {
    none
  })

  names = ids[..min(ids.size, max_names)].map(id => account.name_of(db, id)).join(", ")
  if ids.size > max_names { "{names} and {ids.size - max_names} more" } else { names }
}
