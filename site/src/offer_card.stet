// A swap that's waiting for an answer, with the buttons that end it.
import avatar { Avatar }
import icons { Icon }
import locale
import router
import widgets/dialog
import widgets/relative_time { RelativeTime }
import widgets/toasts
import ../../src/offers { Offer }
import ../../src/swaps
import ./swap_parts { ClashWarning, SwapSides, SwapSize }

// style.css hides the stickers after these in a card that's folded, on a phone.
const shown_when_folded = 10

// A card that `can_fold` is kept short on a phone, so that the next one's buttons are within reach.
pub view OfferCard(album_id: Text, offer: Offer, can_fold: Bool = false) {
  var is_unfolded = false

  live size: Size = offer.sides.gets.size
  live is_long = can_fold and @size > shown_when_folded

  <div
    class="card stack offer"
    class.impossible={not offer.works}
    class.folded={@is_long and not @is_unfolded}
  >
    <div class="who">
      <Avatar name={offer.partner}/>
      <hgroup>
        <h2>
          if offer.is_incoming {
            "{offer.partner} offers you a swap"
          } else {
            "Waiting for {offer.partner}"
          }
        </h2>
        <small class="muted">
          "Proposed " <RelativeTime at={offer.proposed_at} is_past={true}/>
        </small>
        <small class="muted expiry">
          "Expires " <span>{locale.date_time(offer.expires_at)}</span>
        </small>
      </hgroup>
      <SwapSize size={@size}/>
    </div>
    if not offer.message.is_blank() { <blockquote>{offer.message}</blockquote> }
    if not offer.works {
      <p class="alert danger">"This swap no longer works. {offer.obstacles.join(" ")}"</p>
    }
    <SwapSides sides={offer.sides} size={@size}/>
    <ClashWarning partners={offer.clashes_with}/>
    <div class="row actions">
      if offer.is_incoming {
        <button
          aria-label="Decline {offer.partner}'s swap"
          on.click={await decline(album_id, offer)}
        >
          "Decline"
        </button>
      } else {
        <button
          aria-label="Withdraw your offer to {offer.partner}"
          on.click={await withdraw(album_id, offer)}
        >
          "Withdraw"
        </button>
      }
      if not offer.works {
        <a class="button primary" href="/albums/{album_id}/partners/{offer.partner_id}">
          "Look for a new swap"
        </a>
      } else if offer.is_incoming {
        <button
          class="primary"
          aria-label="Accept {offer.partner}'s swap"
          on.click={await accept(album_id, offer)}
        >
          <Icon name={icons.check}/>"Accept"
        </button>
      }
    </div>
    if @is_long {
      <button
        class="unfold"
        aria-expanded={@is_unfolded}
        on.click={@is_unfolded = not @is_unfolded}
      >
        if @is_unfolded { "Show fewer" } else { "Show all {@size} for {@size}" }
      </button>
    }
  </div>
}

fn accept(album_id: Text, offer: Offer) {
  size = offer.sides.gets.size
  question = "Swap {size} for {size} with {offer.partner}?"
  detail = "Both albums are updated at once, and this can't be undone."
  if not await dialog.confirm(question, detail: detail, accept: "Swap") { return }
  await Server.swaps.accept(album_id, offer.id)
  toasts.show("Swapped! You have {size.with_noun("new sticker", "new stickers")}.", kind: :success)
  router.push("/albums/{album_id}/swaps")  // That screen lists what to hand over.
}

fn decline(album_id: Text, offer: Offer) {
  await Server.swaps.decline(album_id, offer.id)
  toasts.show("You declined {offer.partner}'s swap.")
}

fn withdraw(album_id: Text, offer: Offer) {
  await Server.swaps.withdraw(album_id, offer.id)
  toasts.show("You withdrew your offer to {offer.partner}.")
}
