// Where a collector types in their stickers.
import form_state
import ../../share/sticker_list { Entry }
import ../../share/stickers { Sticker }
import ../../src/collecting { ListText }
import ./adjusting

table verb(entry: Entry) -> Str {
  :add    => "Add"
  :remove => "Remove"
  :set    => "Recount"
}

table explanation(entry: Entry) -> Str {
  :add    => "These are added to what you have."
  :remove => "These are taken off what you have."
  :set    => "Each one that you list gets exactly this count."
}

// A list that's `refused` wasn't saved. One that's `in_doubt` may have been, so it mustn't go back
// in the box, where it could be counted twice.
type Problem = refused(reason: Text) | in_doubt(list: Text)

fn Problem.message(self) -> Text {
  match self {
    :refused(reason) => reason
    :in_doubt(list) =>
      "This list may have been saved, so check your counts before you enter it again: {list}"
  }
}

pub view EntryForm(album_id: Text, album_size: Sticker) {
  var entry = Entry.add
  var list = ""
  var problem: Problem? = none

  // A list leaves the box as it's sent, so that nothing that's typed meanwhile can send it again.
  fn send(list: ListText) {
    // `save` would skip this list too, but by then it would have left the box, and be lost.
    if save.running { return }
    (@list, @problem) = ("", none)
    save(list)
  }

  // The form mustn't wait for this, or it would hold back that typing, and drop it at a refusal.
  action save(sent: ListText) {
    skip if running  // Every action that waits needs such a line, though `send` has seen to it.

    entered = await Server.collecting.enter(album_id, @entry, sent) catch error {
      if error.kind is :uncertain {
        @problem = :in_doubt(sent)
      } else {
        @problem = :refused(error.message)

        // Unlike an assignment, this counts as typing, which the page quotes if the screen is left.
        await form_state.enter("entry", "list", joined(sent, @list))
      }

      return
    }

    adjusting.offer_undo(album_id, entered.changes)
    adjusting.warn_of(entered.affected)
  }

  <form id="entry" class="card entry" on.submit={send(form)}>
    <div class="row">
      <h2>"Type in stickers"</h2>
      <div class="segmented end" role="group" aria-label="What to do with them">
        for choice in Entry.all {
          <button
            type="button"
            aria-pressed={choice == @entry}
            disabled={save.running}
            on.click={@entry = choice}
          >
            {verb(choice)}
          </button>
        }
      </div>
    </div>
    <div>
      <textarea
        name="list"
        aria-label="Sticker numbers"
        aria-invalid={@problem is not none}
        aria-describedby={if @problem is not none { "list-problem" }}
        placeholder="7, 12-15, 20x3"
        spellcheck="false"
        value={edit @list}
      ></textarea>
      if @problem is some(problem) {
        <small id="list-problem" class="field-error" role="alert">{problem.message()}</small>
      }
    </div>
    <div class="row">
      <small class="muted">
        "12-15 is a run, and 20x3 is three copies." <br/> {explanation(@entry)}
      </small>
      <button class="primary end" aria-busy={save.running}>
        if save.running {
          "Saving…"
        } else {
          "{verb(@entry)} {describe(@entry, @list, album_size)}"
        }
      </button>
    </div>
  </form>
}

// The comma keeps the last number of one from running into the first of the other.
fn joined(list: Str, more: Str) -> Text {
  if more.is_blank() or more.trim().starts_with(",") { "{list}{more}" } else { "{list}, {more}" }
}

// The button counts along, so that the collector can compare it with the pile in their hand.
fn describe(entry: Entry, list: Str, album_size: Sticker) -> Text {
  listed = sticker_list.parse(entry, list, album_size) catch _ { return "stickers" }
  total = listed.copies.values().sum(copies => Int(copies))
  if total == 0 { "stickers" } else { total.with_noun("sticker", "stickers") }
}
