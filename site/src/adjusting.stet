// Saving a tap, offering to undo a typed list, and saying which swaps a change of counts affects.
import locale
import widgets/toasts
import ../../src/collecting { Change }

pub action adjust(album_id: Text, changes: List<Change>) {
  overlap if running

  affected = await Server.collecting.adjust(album_id, changes)
  warn_of(affected)
}

pub fn warn_of(partners: [Text]) {
  if partners.is_empty() { return }
  noun = if partners.size == 1 { "swap" } else { "swaps" }
  toasts.show(
    "This affects your {noun} with {locale.list(partners)}.",
    kind: :warning,
    duration: 10s,
  )
}

// Says what a list did. Only the last one can be undone.
pub action offer_undo(album_id: Text, changes: List<Change>) {
  restart if running

  if changes.is_empty() { return toasts.show("Those counts were already right.") }
  if await toasts.show_with_button(summarize(changes), "Undo", kind: :success) {
    undoing = changes.map(change => Change { ..change, was: change.now, now: change.was })
    adjust(album_id, undoing)
  }
}

fn summarize(changes: [Change]) -> Text {
  added = changes.sum(change => Int(change.now) - change.was)
  if changes.all(change => change.now > change.was) {
    "Added {added.with_noun("sticker", "stickers")}: {changes.count(change => change.was == 0)} new."
  } else if changes.all(change => change.now < change.was) {
    "Removed {(-added).with_noun("sticker", "stickers")}."
  } else {
    "Changed {changes.size} counts."
  }
}
