// Accepting every offer at once: the button, its confirmation, and what came of it.
import icons { Icon }
import locale
import page
import widgets/dialog
import ../../src/offers { Offer }
import ../../src/swaps { Outcome }
import ./swap_parts { SwapSize }

// `spoiled` has the collector's own offers that accepting the `listed` ones would spoil.
data Plan { listed: List<Offer>, spoiled: List<Offer> }
data Receipt { key id: Text, outcomes: List<Outcome> }

// `waiting` has the newest first. Draw this even if that's empty, so that its reports stay.
pub view AcceptAll(album_id: Text, waiting: List<Offer>) {
  // What the open confirmation shows. It's a copy, so that no later change adds or drops an offer.
  var plan: Plan? = none
  var receipts: List<Receipt> = []

  live covered = waiting.filter(it => it.is_incoming and it.works).reversed()
  live spoiled = waiting.filter(it => not it.is_incoming and it.is_crowded_out).reversed()

  fn accept(confirmed: [Offer]) {
    outcomes = await Server.swaps.accept_all(album_id, Set.of(confirmed.map(it => it.id)))
    @plan = none
    @receipts.push(Receipt { id: page.uuid(), outcomes })
  }

  if @covered.size >= 2 {
    <div class="row">
      <p>"{@covered.size} offers to accept"</p>
      <button class="primary end" on.click={@plan = Plan { listed: @covered, spoiled: @spoiled }}>
        <Icon name={icons.check_check}/>"Accept all"
      </button>
    </div>
  }
  if @plan is some(plan) {
    <Confirmation plan={plan} on.confirm={await accept(plan.listed)} on.cancel={@plan = none}/>
  }
  for receipt in reverse @receipts {
    <Report outcomes={receipt.outcomes} on.dismiss={@receipts.retain(it => it.id != receipt.id)}/>
  }
}

view Confirmation(plan: Plan, on.confirm, on.cancel) {
  live crowded_out = plan.listed.filter(it => it.is_crowded_out)
  live total = plan.listed.filter(it => not it.is_crowded_out).flat_map(it => it.sides.gets).size

  <dialog.AlertDialog class="accept-all" aria-labelledby="accept-all" on.close={on.cancel()}>
    <form on.submit={await on.confirm()}>
      // The focus starts here, or a long list would open scrolled down to its buttons.
      <h2 id="accept-all" tabindex="-1" autofocus>"Accept these {plan.listed.size} offers?"</h2>
      <ul class="list">
        for offer in plan.listed {
          <li class.crowded-out={offer.is_crowded_out}>
            <b>{offer.partner}</b><SwapSize size={offer.sides.gets.size}/>
          </li>
        }
      </ul>
      if not @crowded_out.is_empty() {
        <p class="alert warning">
          "The {name_offers("from", @crowded_out)} would be left out, because of a clash."
        </p>
      }
      if not plan.spoiled.is_empty() {
        <p class="alert warning">"This would spoil your own {name_offers("to", plan.spoiled)}."</p>
      }
      <p>
        <b>"That's {@total} for {@total} in all."</b>
        " Your album and theirs are updated at once, and this can't be undone."
      </p>
      <footer>
        <button type="button" on.click={on.cancel()}>"Cancel"</button>
        <button class="primary">"Swap"</button>
      </footer>
    </form>
  </dialog.AlertDialog>
}

// As in "offer from Bo", or "offers to Cy and Di".
fn name_offers(preposition: Str, named: [Offer]) -> Text {
  noun = if named.size == 1 { "offer" } else { "offers" }
  "{noun} {preposition} {locale.list(named.map(it => it.partner))}"
}

view Report(outcomes: List<Outcome>, on.dismiss) {
  var id = page.uuid()

  live accepted = outcomes.filter(it => it.refusal is none)
  live new_stickers = @accepted.sum(it => it.size)

  // On a phone, the album's heading would leave too little room to read it.
  task show { Window.scroll_into_view("report-{@id}") }

  <div id="report-{@id}" class="card stack report" role="status">
    <div class="who">
      <h2 tabindex="-1" autofocus>
        if @accepted.is_empty() {
          "You have no new stickers."
        } else {
          "Swapped! You have {@new_stickers.with_noun("new sticker", "new stickers")}."
        }
      </h2>
      <button on.click={on.dismiss()}>"Dismiss"</button>
    </div>

    // These come first, so that a long list of accepted ones can't hide them.
    if @accepted.size < outcomes.size { <h3>"Not accepted this time"</h3> }
    for outcome in outcomes {
      refusal = outcome.refusal else continue

      <div class="alert warning"><div><b>{outcome.partner}</b><p>{refusal}</p></div></div>
    }
    if not @accepted.is_empty() {
      <div class="accepted">
        <h3>"Accepted"</h3>
        <ul class="list">
          for outcome in @accepted {
            <li><b>{outcome.partner}</b><SwapSize size={outcome.size}/></li>
          }
        </ul>
      </div>
    }
  </div>
}
