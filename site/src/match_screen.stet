// The whole of the best swap with one collector, and the form that proposes it.
import avatar { Avatar }
import calls
import icons { Icon }
import ../../src/partner_screen { Held, Match }
import ../../src/partners
import ../../src/swaps
import ./album_layout { AlbumLayout }
import ./layout { Field }
import ./offer_card { OfferCard }
import ./swap_parts { StickerRow, SwapSides, SwapSize, why_no_swap }

view MatchScreen(
  album_id: Text,
  partner_id: Text,
) at "/albums/{album_id}/partners/{partner_id}" in AlbumLayout {
  live best = await Server.partners.best_swap(album_id, partner_id)

  <title>"Swap with {@best.partner}"</title>
  if @best.open_offer is some(offer) and offer.works {
    <OfferCard key={offer.id} album_id={album_id} offer={offer}/>
  } else if @best.sides.gets.is_empty() {
    <div class="card empty">
      <Icon name={icons.handshake}/>
      <h2>"Nothing to swap with {@best.partner} right now"</h2>
      <p>
        {why_no_swap(
          @best.left_over.gives.size,
          @best.left_over.gets.size,
          not @best.held.is_empty(),
        )}
      </p>
      <a class="button" href="/albums/{album_id}/partners">"See who you can swap with"</a>
    </div>
  } else {
    <Proposal album_id={album_id} partner_id={partner_id} best={@best}/>
    <LeftOver best={@best}/>
  }
  if not @best.held.is_empty() { <HeldBack partner={@best.partner} held={@best.held}/> }
}

view Proposal(album_id: Text, partner_id: Text, best: Match) {
  live size: Size = best.sides.gets.size
  live decision = calls.deciding_on(best.terms)

  <div class="card stack">
    <div class="who">
      <Avatar name={best.partner}/>
      <h2>"Your best swap with {best.partner}"</h2>
      <SwapSize size={@size}/>
    </div>
    <SwapSides sides={best.sides} size={@size}/>
    if best.open_offer is not none {
      <p class="alert">
        "This will replace your earlier swap with {best.partner}, which no longer works."
      </p>
    }
    <form
      class="proposal"
      on.submit={_ = await Server.swaps.propose(album_id, partner_id, @decision.seen, form)}
    >
      <Field
        label="Message (optional)"
        name="message"
        placeholder="Where and when to hand them over"
        autocomplete="off"
      />
      <button class="primary"><Icon name={icons.send}/>"Propose this swap"</button>
    </form>
  </div>
}

// At most one side has anything left over.
view LeftOver(best: Match) {
  are_mine = not best.left_over.gives.is_empty()
  rest = if are_mine { best.left_over.gives } else { best.left_over.gets }

  if rest.is_empty() { return }

  <div class="stack left-over">
    <hgroup>
      <h2>"Left for another time"</h2>
      <p>
        if are_mine {
          "{best.partner} needs these too, but has nothing more for you."
        } else {
          "You need these too, but have nothing more for {best.partner}."
        }
        " The hardest to find went in first."
      </p>
    </hgroup>
    <StickerRow stickers={rest} are_mine={are_mine}/>
  </div>
}

view HeldBack(partner: Text, held: List<Held>) {
  <div class="stack held-back">
    <hgroup>
      <h2>"Held for now"</h2>
      <p>"These could pass between you and {partner}, if no open swap held them."</p>
    </hgroup>
    for at, group in held key at {
      reason = group.partner.map(name => "your swap with {name}") else "another swap"

      if not group.sides.gives.is_empty() {
        <h3>"From you, held for {reason}"</h3>
        <StickerRow stickers={group.sides.gives} are_mine={true}/>
      }
      if not group.sides.gets.is_empty() {
        <h3>"To you, held for {reason}"</h3>
        <StickerRow stickers={group.sides.gets} are_mine={false}/>
      }
    }
  </div>
}
