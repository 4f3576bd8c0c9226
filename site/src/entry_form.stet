// Where a collector types in their stickers.
import widgets/toasts
import ../../share/sticker_list { Entry }
import ../../share/stickers { Sticker }
import ../../src/collecting { Change }
import ./adjusting

table verb(entry: Entry) -> Str {
  :add    => "Add"
  :remove => "Remove"
  :set    => "Recount"
}

table explanation(entry: Entry) -> Str {
  :add    => "These are added to what you have."
  :remove => "These are taken off what you have."
  :set    => "Each one that you list gets exactly this count."
}

pub view EntryForm(album_id: Text, album_size: Sticker) {
  var entry = Entry.add
  var list = ""

  <form
    class="card entry"
    on.submit={
      entered = await Server.collecting.enter(album_id, @entry, form)
      @list = ""
      offer_undo(album_id, entered.changes)
      adjusting.warn_of(entered.affected)
    }
  >
    <div class="row">
      <h2>"Type in stickers"</h2>
      <div class="segmented end" role="group" aria-label="What to do with them">
        for choice in Entry.all {
          <button type="button" aria-pressed={choice == @entry} on.click={@entry = choice}>
            {verb(choice)}
          </button>
        }
      </div>
    </div>
    <div>
      <textarea
        name="list"
        aria-label="Sticker numbers"
        placeholder="7, 12-15, 20x3"
        spellcheck="false"
        value={edit @list}
      ></textarea>
    </div>
    <div class="row">
      <small class="muted">
        "12-15 is a run, and 20x3 is three copies." <br/> {explanation(@entry)}
      </small>
      <button class="primary end">"{verb(@entry)} {describe(@entry, @list, album_size)}"</button>
    </div>
  </form>
}

// The button counts along, so that the collector can compare it with the pile in their hand.
fn describe(entry: Entry, list: Str, album_size: Sticker) -> Text {
  listed = sticker_list.parse(entry, list, album_size) catch _ { return "stickers" }
  total = listed.copies.values().sum(copies => Int(copies))
  if total == 0 { "stickers" } else { total.with_noun("sticker", "stickers") }
}

action offer_undo(album_id: Text, changes: List<Change>) {
  restart if running

  if changes.is_empty() { return toasts.show("Those counts were already right.") }
  if await toasts.show_with_button(summarize(changes), "Undo", kind: :success) {
    undoing = changes.map(change => Change { ..change, was: change.now, now: change.was })
    adjusting.adjust(album_id, undoing)
  }
}

fn summarize(changes: [Change]) -> Text {
  added = changes.sum(change => Int(change.now) - change.was)
  if changes.all(change => change.now > change.was) {
    "Added {added.with_noun("sticker", "stickers")}: {changes.count(change => change.was == 0)} new."
  } else if changes.all(change => change.now < change.was) {
    "Removed {(-added).with_noun("sticker", "stickers")}."
  } else {
    "Changed {changes.size} counts."
  }
}
