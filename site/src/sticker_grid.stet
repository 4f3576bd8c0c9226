// Every slot in a collector's album. A tap adds a copy, or takes one away.
import icons { Icon }
import widgets/tabs
import ../../share/sticker_list
import ../../share/stickers { Collection, Copies, Sticker }
import ../../src/collecting { Change, Slot }
import ./layout { copy_to_share }

table Filter | label: Str | when_empty: Str {
  every      | "All"      | ""
  got        | "Got"      | "You haven't entered any stickers yet."
  needed     | "Need"     | "You have every one of them!"
  spare      | "Spares"   | "You have no spares. Any copy after your first is one."
}

fn Filter.shows(self, copies: Copies) -> Bool {
  match self {
    :every => true
    :got => copies > 0
    :needed => copies == 0
    :spare => copies > 1
  }
}

// What a tap does to a count.
type Step = Int where -1 <= it <= 1

pub view StickerGrid(album_id: Text, slots: List<Slot>) {
  var filter = Filter.every
  var step: Step = 1

  // A tapped sticker stays until the filter changes, or the next would slide under the finger.
  var tapped = Set<Sticker>()

  live unsaved = Server.collecting.adjust.pending
    .filter(call => call.args.album_id == album_id)
    .flat_map(call => call.args.changes)
  live shown = with_changes(slots, @unsaved)
    .filter(slot => @filter.shows(slot.copies) or @tapped.has(slot.sticker))

  fn tap(slot: Slot) {
    now = Copies.of(slot.copies + @step) else return
    @tapped.add(slot.sticker)
    Server.collecting.adjust(album_id, [Change { sticker: slot.sticker, was: slot.copies, now }])
  }

  <div class="card stack">
    <div class="row">
      <tabs.Tabs
        id="stickers"
        aria-label="Which stickers"
        items={Filter.all}
        selected={@filter}
        on.select={
          @filter = value
          @tapped.clear()
        }
      >
        view label(choice) { {choice.label} }
      </tabs.Tabs>
      <div class="segmented end" role="group" aria-label="What a tap does">
        <button aria-pressed={@step == 1} on.click={@step = 1}>
          <Icon name={icons.plus}/>"Tap adds"
        </button>
        <button aria-pressed={@step == -1} on.click={@step = -1}>
          <Icon name={icons.minus}/>"Tap removes"
        </button>
      </div>
      <button class="ghost" on.click={await copy_to_share(swap_list(slots))}>
        <Icon name={icons.clipboard}/>"Copy my list"
      </button>
    </div>
    <Legend/>
    <tabs.Panel id="stickers">
      if @shown.is_empty() { <p class="empty">{@filter.when_empty}</p> }
      <div class="sheet">
        for slot in @shown {
          <SlotButton slot={slot} on.click={tap(slot)}/>
        }
      </div>
    </tabs.Panel>
  </div>
}

view SlotButton(slot: Slot, ...button) {
  Slot { sticker, copies, group_spares } = slot
  held = if copies == 0 { "needed" } else { copies.with_noun("copy", "copies") }

  <button
    class="plain sticker"
    class.needed={copies == 0}
    class.on-offer={copies == 0 and group_spares > 0}
    class.spare={copies > 1}
    aria-label="Sticker {sticker}, {held}"
    data-tip="{group_spares.with_noun("spare", "spares")} in the group"
    ...
  >
    <b>"{sticker}"</b>
    if copies > 1 { <span class="copies">"×{copies}"</span> }
  </button>
}

view Legend() {
  <ul class="row legend" aria-label="What the colors mean">
    <li><span class="sticker"></span>"Got it"</li>
    <li><span class="sticker spare"></span>"Got spares"</li>
    <li><span class="sticker needed"></span>"Need it"</li>
    <li><span class="sticker needed on-offer"></span>"Need it, and someone has a spare"</li>
  </ul>
}

fn with_changes(take slots: List<Slot>, changes: [Change]) -> List<Slot> {
  for change in changes {
    if change.sticker <= slots.size { slots[change.sticker - 1].copies = change.now }
  }

  slots
}

fn swap_list(slots: [Slot]) -> Text {
  needed =
    sticker_list.write_numbers(slots.filter(slot => slot.copies == 0).map(slot => slot.sticker))
  spares = sticker_list.write(Collection {
    copies: Map.of(slots, slot => (slot.sticker, Copies(max(0, slot.copies - 1)))),
  })

  "Need: {or_none(needed)}\nSpares: {or_none(spares)}"
}

fn or_none(list: Str) -> Text {
  if list.is_empty() { "none" } else { list }
}
