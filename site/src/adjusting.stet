// Saving a tap or an Undo, and saying which swaps a change of counts affects.
import locale
import widgets/toasts
import ../../src/collecting { Change }

pub action adjust(album_id: Text, changes: List<Change>) {
  overlap if running

  affected = await Server.collecting.adjust(album_id, changes)
  warn_of(affected)
}

pub fn warn_of(partners: [Text]) {
  if partners.is_empty() { return }
  noun = if partners.size == 1 { "swap" } else { "swaps" }
  toasts.show(
    "This affects your {noun} with {locale.list(partners)}.",
    kind: :warning,
    duration: 10s,
  )
}
