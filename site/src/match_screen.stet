// The whole of the best swap with one collector.
import avatar { Avatar }
import ../../src/partners { Match }
import ./album_layout { AlbumLayout }
import ./swap_parts { StickerRow, SwapSides, SwapSize, why_no_swap }

view MatchScreen(
  album_id: Text,
  partner_id: Text,
) at "/albums/{album_id}/partners/{partner_id}" in AlbumLayout {
  live best = await Server.partners.best_swap(album_id, partner_id)
  live size = @best.sides.gets.size

  <title>"Swap with {@best.partner}"</title>
  <article class="card stack">
    <div class="who">
      <Avatar name={@best.partner}/>
      <h2>"Your best swap with {@best.partner}"</h2>
      if @size > 0 { <SwapSize size={@size}/> }
    </div>
    if @size == 0 {
      <p class="empty">{why_no_swap(@best.left_out.gives.size, @best.left_out.gets.size)}</p>
    } else {
      <SwapSides sides={@best.sides} size={@size}/>
    }
  </article>
  if @size > 0 { <LeftOut best={@best}/> }
}

// At most one side has anything left over.
view LeftOut(best: Match) {
  are_mine = not best.left_out.gives.is_empty()
  rest = if are_mine { best.left_out.gives } else { best.left_out.gets }

  if rest.is_empty() { return }

  <div class="stack left-out">
    <hgroup>
      <h2>"Left for another time"</h2>
      <p>
        if are_mine {
          "{best.partner} needs these too, but has nothing more for you."
        } else {
          "You need these too, but have nothing more for {best.partner}."
        }
        " The hardest to find went in first."
      </p>
    </hgroup>
    <StickerRow stickers={rest} are_mine={are_mine}/>
  </div>
}
