// How much one account may store, so that it can't fill the server and stop everyone else saving.
// The limits are far above what a collector needs. They only apply as a row is added, so someone
// who is already over one keeps all that they have.
import calls
import ./rules { inside }
import ./state { State, Swap }

const max_albums = 100

// This is in stickers on one side of a swap, so it fits 10,000 small swaps or 200 of the largest.
const room_for_proposals = 200_000

// A small swap still has its message and its ids to store.
pub fn room_taken_by(swap: Swap) -> Size { max(swap.trade.gives.size, 20) }

fn albums_fit(db: State, collector_id: Str) -> Bool {
  db.collections.count_by(it => it.collector, collector_id) <= max_albums
}

fn proposals_fit(db: State, proposer_id: Str) -> Bool {
  db.swaps.sum_by(it => it.proposer, proposer_id) <= room_for_proposals
}

// Call this and the next after adding the row. A mutation that fails saves nothing.
pub fn check_albums(db: State, collector_id: Str) {
  if not albums_fit(db, collector_id) {
    fail calls.invalid("You can be in up to {max_albums} albums. Leave or delete one first.")
  }
}

pub fn check_proposals(db: State, proposer_id: Str) {
  if not proposals_fit(db, proposer_id) {
    fail calls.invalid(
      "You've proposed as many swaps as this site keeps for one person. You can still accept swaps."
    )
  }
}

// `State.rules` applies this to every change. An album counts through its organizer's collection.
pub fn new_rows_fit(before: State, after: State) -> Bool {
  after.collections.all_changes(before.collections, (key, old_row, _) => {
    old_row is not none or albums_fit(after, key.1)
  })
    and after.swaps.all_changes(before.swaps, (_, old_row, new_row) => {
      (none, some(row)) = (old_row, new_row) else return true
      proposals_fit(after, inside(row).proposer_id)
    })
}
