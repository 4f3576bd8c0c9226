// A disabled account can't sign in, but its offers and links are still in other people's hands.
import calls
import server/members { Members }
import ./account
import ./rules { inside }
import ./state { State }

pub fn is_disabled(accounts: Members, id: Str) -> Bool { accounts.get(id)?.disabled == true }

pub fn check_enabled(db: State, accounts: Members, id: Str, consequence: Str) {
  if is_disabled(accounts, id) {
    fail calls.invalid("{account.name_of(db, id)}'s account is disabled, so {consequence}.")
  }
}

// `State.rules` applies this and the next to every change. A swap may still end in any other way.
pub fn swaps_with_nobody(before: State, after: State, accounts: Members) -> Bool {
  after.swaps.all_changes(before.swaps, (_, _, new_row) => {
    row = new_row else return true
    swap = inside(row)
    if swap.status is not (:open | :accepted) { return true }
    not is_disabled(accounts, swap.proposer_id) and not is_disabled(accounts, swap.partner_id)
  })
}

pub fn lets_nobody_in(before: State, after: State, accounts: Members) -> Bool {
  after.collections.all_changes(before.collections, (key, old_row, _) => {
    (none, some(album)) = (old_row, before.albums.get(key.0)) else return true
    not is_disabled(accounts, album.organizer_id)
  })
}
