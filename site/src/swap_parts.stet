// How a swap's stickers are drawn.
import icons { Icon }
import locale
import ../../share/stickers { is_rare }
import ../../src/sides { RatedSticker, Sides }

// `size` is how many the whole swap has on each side, since `sides` may have only the first few.
pub view SwapSides(sides: Sides, size: Size) {
  <div class="sides">
    <div class="gives">
      <h3>"You give"</h3>
      <StickerRow stickers={sides.gives} more={size - sides.gives.size} are_mine={true}/>
    </div>
    <Icon name={icons.arrow_left_right}/>
    <div class="gets">
      <h3>"You get"</h3>
      <StickerRow stickers={sides.gets} more={size - sides.gets.size} are_mine={false}/>
    </div>
  </div>
}

pub view StickerRow(stickers: List<RatedSticker>, are_mine: Bool, more: Int = 0) {
  <ul class="sticker-row">
    for sticker in stickers {
      <li>
        <span class="sticker" class.spare={are_mine} class.rare={is_rare(sticker.group_spares)}>
          <b>"{sticker.number}"</b>
        </span>
        <small>{sticker.group_spares.with_noun("spare", "spares")}</small>
      </li>
    }
    if more > 0 { <li class="more">"+{more}"</li> }
  </ul>
}

pub view SwapSize(size: Int) { <strong class="swap-size">"{size} for {size}"</strong> }

pub view ClashWarning(partners: List<Text>) {
  if partners.is_empty() { return }

  noun = if partners.size == 1 { "swap" } else { "swaps" }

  <p class="alert warning">
    "This clashes with your open {noun} with {locale.list(partners)}, so they can't all go through."
  </p>
}

pub fn why_no_swap(could_give: Int, could_get: Int, has_held: Bool) -> Text {
  reason = if could_give > 0 {
    "They need {could_give} of your spares, but have none that you need."
  } else if could_get > 0 {
    "You need {could_get} of their spares, but have none that they need."
  } else {
    "Neither of you has a spare that the other needs."
  }

  if has_held { "{reason} That's not counting what's held for other swaps." } else { reason }
}
