// Accepting every offer at once: the button, its confirmation, and what came of it.
import icons { Icon }
import page
import widgets/dialog
import ../../src/offers { Offer }
import ../../src/swaps { Outcome }
import ./swap_parts { SwapSize }

data Receipt { key id: Text, outcomes: List<Outcome> }

// `waiting` has the newest first. Draw this even if that's empty, so that its reports stay.
pub view AcceptAll(album_id: Text, waiting: List<Offer>) {
  // The offers in the open confirmation. They're a copy, so that no later change adds or drops one.
  var listed: List<Offer>? = none
  var receipts: List<Receipt> = []

  live covered = waiting.filter(it => it.is_incoming and it.obstacles.is_empty()).reversed()

  fn accept(confirmed: [Offer]) {
    outcomes = await Server.swaps.accept_all(album_id, Set.of(confirmed.map(it => it.id)))
    @listed = none
    @receipts.push(Receipt { id: page.uuid(), outcomes })
  }

  if @covered.size >= 2 {
    <div class="row">
      <p>"{@covered.size} offers to accept"</p>
      <button class="primary end" on.click={@listed = @covered}>
        <Icon name={icons.check_check}/>"Accept all"
      </button>
    </div>
  }
  if @listed is some(listed) {
    <Confirmation listed={listed} on.confirm={await accept(listed)} on.cancel={@listed = none}/>
  }
  for receipt in reverse @receipts {
    <Report outcomes={receipt.outcomes} on.dismiss={@receipts.retain(it => it.id != receipt.id)}/>
  }
}

view Confirmation(listed: List<Offer>, on.confirm, on.cancel) {
  live total = listed.flat_map(it => it.sides.gets).size

  <dialog.AlertDialog class="accept-all" aria-labelledby="accept-all" on.close={on.cancel()}>
    <form on.submit={await on.confirm()}>
      // The focus starts here, or a long list would open scrolled down to its buttons.
      <h2 id="accept-all" tabindex="-1" autofocus>"Accept these {listed.size} offers?"</h2>
      <ul class="list">
        for offer in listed {
          <li><b>{offer.partner}</b><SwapSize size={offer.sides.gets.size}/></li>
        }
      </ul>
      <p>
        <b>"That's {@total} for {@total} in all."</b>
        " Your album and theirs are updated at once, and this can't be undone."
      </p>
      <footer>
        <button type="button" on.click={on.cancel()}>"Cancel"</button>
        <button class="primary">"Swap"</button>
      </footer>
    </form>
  </dialog.AlertDialog>
}

view Report(outcomes: List<Outcome>, on.dismiss) {
  var id = page.uuid()

  live accepted = outcomes.filter(it => it.refusal is none)
  live new_stickers = @accepted.sum(it => it.size)

  // On a phone, the album's heading would leave too little room to read it.
  task show { Window.scroll_into_view("report-{@id}") }

  <div id="report-{@id}" class="card stack report" role="status">
    <div class="who">
      <h2 tabindex="-1" autofocus>
        if @accepted.is_empty() {
          "You have no new stickers."
        } else {
          "Swapped! You have {@new_stickers.with_noun("new sticker", "new stickers")}."
        }
      </h2>
      <button on.click={on.dismiss()}>"Dismiss"</button>
    </div>

    // These come first, so that a long list of accepted ones can't hide them.
    if @accepted.size < outcomes.size { <h3>"Not accepted this time"</h3> }
    for outcome in outcomes {
      refusal = outcome.refusal else continue

      <div class="alert warning"><div><b>{outcome.partner}</b><p>{refusal}</p></div></div>
    }
    if not @accepted.is_empty() {
      <div class="accepted">
        <h3>"Accepted"</h3>
        <ul class="list">
          for outcome in @accepted {
            <li><b>{outcome.partner}</b><SwapSize size={outcome.size}/></li>
          }
        </ul>
      </div>
    }
  </div>
}
