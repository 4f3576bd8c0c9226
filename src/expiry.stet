// A swap that nobody answers ends after a week, so that it can't tie stickers up.
import server/jobs
import server/saved_state { Tx }
import ./rules { inside }
import ./state { AlbumKey, State, Swap, database }

// Runs until the server stops, and begins with any swaps whose week ran out while it was off.
pub fn expire_when_due() {
  jobs.when_due(database, db => db.swaps.times(it => it.expires), expire)
}

// This can run late, so accepting tests the time for itself.
pub fn expire(edit db: State, edit tx: Tx, key: AlbumKey) {
  // `State.rules` would pass a step that expired nothing.
  claim if (old db).open_swap_at(key) is some(was) and tx.now >= was.changed_at + 168h {
    db.swaps.row(key) is some(row) and inside(row).status == :expired
  }

  swap = inside(db.swaps.get(key) else panic("a swap that's due is there"))
  if swap.status != :open or tx.now < swap.expires_at() { return }
  db.put_swap(key.0, key.1, Swap { ..swap, status: :expired, changed_at: swap.expires_at() })
}
