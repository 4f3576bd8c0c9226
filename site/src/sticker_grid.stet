// Every slot in a collector's album. A tap adds a copy, or takes one away.
import icons { Icon }
import locale
import widgets/tabs
import ../../share/sticker_list
import ../../share/stickers { Collection, Copies, Sticker }
import ../../src/collecting { Change, Slot }
import ../../src/offers { Hold }
import ./adjusting
import ./layout { copy_to_share }

table Filter | label: Str | when_empty: Str {
  every      | "All"      | ""
  got        | "Got"      | "You haven't entered any stickers yet."
  needed     | "Need"     | "You have every one of them!"
  spare      | "Spares"   | "You have no spares. Any copy after your first is one."
}

fn Filter.shows(self, copies: Copies) -> Bool {
  match self {
    :every => true
    :got => copies > 0
    :needed => copies == 0
    :spare => copies > 1
  }
}

// What a tap does to a count.
type Step = Int where -1 <= it <= 1

// The partners that each sticker's spares are held for, and that its gap is to be filled by.
data Marks { spares: Map<Sticker, List<Text>> = Map(), gaps: Map<Sticker, List<Text>> = Map() }

fn marks_of(holds: [Hold]) -> Marks {
  var marks = Marks {}
  for hold in holds {
    for sticker in hold.terms.gives { marks.spares.get_or_insert(sticker, []).push(hold.partner) }
    for sticker in hold.terms.gets { marks.gaps.get_or_insert(sticker, []).push(hold.partner) }
  }

  marks
}

// A slot is only marked while it still has the spare or the gap that's held.
fn Marks.partners_for(self, slot: Slot) -> List<Text> {
  match slot.copies {
    0 => @gaps.get(slot.sticker) else []
    1 => []
    else => @spares.get(slot.sticker) else []
  }
}

pub view StickerGrid(album_id: Text, slots: List<Slot>, holds: List<Hold>) {
  var filter = Filter.every
  var step: Step = 1

  // A tapped sticker stays until the filter changes, or the next would slide under the finger.
  var tapped = Set<Sticker>()

  live marks = marks_of(holds)
  live unsaved = Server.collecting.adjust.pending
    .filter(call => call.args.album_id == album_id)
    .flat_map(call => call.args.changes)
  live shown = with_changes(slots, @unsaved)
    .filter(slot => @filter.shows(slot.copies) or @tapped.has(slot.sticker))

  fn tap(slot: Slot) {
    now = Copies.of(slot.copies + @step) else return
    @tapped.add(slot.sticker)
    adjusting.adjust(album_id, [Change { sticker: slot.sticker, was: slot.copies, now }])
  }

  <div class="card stack">
    <div class="row">
      <tabs.Tabs
        id="stickers"
        aria-label="Which stickers"
        items={Filter.all}
        selected={@filter}
        on.select={
          @filter = value
          @tapped.clear()
        }
      >
        view label(choice) { {choice.label} }
      </tabs.Tabs>
      <div class="segmented end" role="group" aria-label="What a tap does">
        <button aria-pressed={@step == 1} on.click={@step = 1}>
          <Icon name={icons.plus}/>"Tap adds"
        </button>
        <button aria-pressed={@step == -1} on.click={@step = -1}>
          <Icon name={icons.minus}/>"Tap removes"
        </button>
      </div>
      <button class="ghost" on.click={await copy_to_share(swap_list(slots, @marks))}>
        <Icon name={icons.clipboard}/>"Copy my list"
      </button>
    </div>
    <Legend/>
    <HoldList album_id={album_id} holds={holds}/>
    <tabs.Panel id="stickers">
      if @shown.is_empty() { <p class="empty">{@filter.when_empty}</p> }
      <div class="sheet">
        for slot in @shown {
          <SlotButton slot={slot} partners={@marks.partners_for(slot)} on.click={tap(slot)}/>
        }
      </div>
    </tabs.Panel>
  </div>
}

view SlotButton(slot: Slot, partners: List<Text>, ...button) {
  Slot { sticker, copies, group_spares } = slot
  owned = if copies == 0 { "needed" } else { copies.with_noun("copy", "copies") }
  hold = if partners.is_empty() {
    ""
  } else if copies == 0 {
    ", on its way from {locale.list(partners)}"
  } else {
    ", {partners.size} held for {locale.list(partners)}"
  }

  <button
    class="plain sticker"
    class.needed={copies == 0}
    class.on-offer={copies == 0 and group_spares > 0}
    class.spare={copies > 1}
    aria-label="Sticker {sticker}, {owned}{hold}"
    data-tip="{group_spares.with_noun("spare", "spares")} in the group{hold}"
    ...
  >
    <b>"{sticker}"</b>
    if copies > 1 { <span class="copies">"×{copies}"</span> }
    if not partners.is_empty() { <Mark is_spare={copies > 0}/> }
  </button>
}

view Mark(is_spare: Bool) {
  <span class="mark" class.held={is_spare} class.on-its-way={not is_spare}>
    <Icon name={if is_spare { icons.lock } else { icons.truck }}/>
  </span>
}

view Legend() {
  <ul class="row legend" aria-label="What the colors and marks mean">
    <li><span class="sticker"></span>"Got it"</li>
    <li><span class="sticker spare"></span>"Got spares"</li>
    <li><span class="sticker needed"></span>"Need it"</li>
    <li><span class="sticker needed on-offer"></span>"Need it, and someone has a spare"</li>
    <li><Mark is_spare={true}/>"Held for a swap"</li>
    <li><Mark is_spare={false}/>"On its way"</li>
  </ul>
}

// A finger can't rest on a sticker for its tooltip, since a tap changes the count. This is drawn
// even with no holds, or the first would move the grid under that finger.
view HoldList(album_id: Text, holds: List<Hold>) {
  <details class="hold-list">
    <summary>"What's held, and for whom"</summary>
    if holds.is_empty() {
      <p class="muted">"Nothing is held, since you have no open swaps."</p>
    }
    <ul class="list">
      for hold in holds {
        <li>
          <div>
            <a href="/albums/{album_id}/swaps">"Your swap with {hold.partner}"</a>
            <small>"Held: {sticker_list.write_numbers(hold.terms.gives)}"</small>
            <small>"On the way: {sticker_list.write_numbers(hold.terms.gets)}"</small>
          </div>
        </li>
      }
    </ul>
  </details>
}

fn with_changes(take slots: List<Slot>, changes: [Change]) -> List<Slot> {
  for change in changes {
    if change.sticker <= slots.size { slots[change.sticker - 1].copies = change.now }
  }

  slots
}

// This has only the free gaps and the free spares.
fn swap_list(slots: [Slot], marks: Marks) -> Text {
  gaps = slots.filter(slot => slot.copies == 0 and marks.partners_for(slot).is_empty())
  needed = sticker_list.write_numbers(gaps.map(slot => slot.sticker))
  spares = sticker_list.write(Collection {
    copies: Map.of(
      slots,
      slot => (slot.sticker, Copies(max(0, slot.copies - 1 - marks.partners_for(slot).size))),
    ),
  })

  "Need: {or_none(needed)}\nSpares: {or_none(spares)}"
}

fn or_none(list: Str) -> Text {
  if list.is_empty() { "none" } else { list }
}
