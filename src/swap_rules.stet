// The rules about a swap's life: who may start and end it, and when. proposal_rules.stet says what
// a new swap may list, and acceptance_rules.stet what accepting one does. `State.rules` applies all
// three to every change.
import ./rules { inside }
import ./state { State, Swap }

// A swap is proposed, and then ends once, at the hands of the right person. What it lists is fixed.
pub fn steps_are_allowed(before: State, after: State, user_id: Str) -> Bool {
  after.swaps.all_changes(before.swaps, (key, old_row, new_row) => {
    album_id = key.0
    row = new_row else return not after.albums.has(album_id)
    swap = inside(row)
    if row.owner != album_id { return false }
    earlier_row = old_row else return swap.status == :open and swap.proposer_id == user_id
    earlier = inside(earlier_row)
    earlier.status == :open
      and has_same_terms(earlier, swap)
      and may_end(after, album_id, swap, user_id)
  })
}

pub fn has_same_terms(earlier: Swap, later: Swap) -> Bool {
  earlier.proposer_id == later.proposer_id
    and earlier.partner_id == later.partner_id
    and earlier.trade == later.trade
    and earlier.message == later.message
}

fn may_end(db: State, album_id: Str, ended: Swap, user_id: Str) -> Bool {
  match ended.status {
    :open => false
    :accepted | :declined => user_id == ended.partner_id
    :withdrawn => user_id == ended.proposer_id
    :lapsed => has_lost_a_collector(db, album_id, ended)
      or (ended.involves(user_id) and not is_possible(db, album_id, ended))
    :expired => true  // `weeks_are_kept` says when.
  }
}

fn has_lost_a_collector(db: State, album_id: Str, swap: Swap) -> Bool {
  not db.collections.has((album_id, swap.proposer_id))
    or not db.collections.has((album_id, swap.partner_id))
}

pub fn is_possible(db: State, album_id: Str, swap: Swap) -> Bool {
  db.collections.get((album_id, swap.proposer_id)) is some(proposers)
    and db.collections.get((album_id, swap.partner_id)) is some(partners)
    and swap.trade.is_possible(inside(proposers), inside(partners))
}

// A swap's week runs from the change that proposes it. This doesn't call `Swap.expires_at`, so that
// a mistake in that would break the rule.
pub fn weeks_are_kept(before: State, after: State, now: Moment) -> Bool {
  after.swaps.all_changes(before.swaps, (_, old_row, new_row) => {
    row = new_row else return true
    earlier_row = old_row else return inside(row).changed_at == now
    is_week_up = now >= inside(earlier_row).changed_at + 168h
    match inside(row).status {
      :accepted => not is_week_up
      :expired => is_week_up
      else => true
    }
  })
}
