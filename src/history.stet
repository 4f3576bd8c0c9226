// The swaps of a collector's that have ended.
import fields
import extra/data_table { Query, ServerPage }
import server/backend { User }
import ../share/sticker_list { write_numbers }
import ./access { Viewer }
import ./account
import ./state { State, Status, Swap }

pub data PastSwap {
  id: Text,
  partner: Text,
  outcome: Status,
  ended_at: Moment,
  gives: Text,
  gets: Text,
  message: Text,
}

pub PastSwap is fields.Fields

// The one that ended last comes first.
export query page(user: User, db: State, album_id: Text, query: Query) -> ServerPage<PastSwap> {
  viewer = access.viewer(db, user, album_id)
  ids = query.page_of(viewer.ended_swap_ids(db, query.offset() + query.limit()))
  ServerPage {
    rows: ids.rows.map(id => describe(db, viewer, id)),
    total: viewer.ended_swap_count(db),
    query: ids.query,
  }
}

fn describe(db: State, viewer: Viewer, id: Str) -> PastSwap {
  swap = viewer.swap(db, id)
  my_side = swap.trade_for(viewer.id)
  PastSwap {
    id,
    partner: account.name_of(db, swap.other_than(viewer.id)),
    outcome: swap.status,
    ended_at: swap.changed_at,
    gives: write_numbers(my_side.gives.keys()),
    gets: write_numbers(my_side.gets.keys()),
    message: swap.message,
  }
}
