// A collector's own swaps.
import icons { Icon }
import extra/data_table { Query }
import ../../src/history
import ../../src/offers
import ./accept_all { AcceptAll }
import ./album_layout { AlbumLayout }
import ./history_table { HistoryTable, usual_page_size }
import ./offer_card { OfferCard }

view OffersScreen(
  album_id: Text,
  edit page: Int = 1,
  edit page_size: Int = usual_page_size,
) at "/albums/{album_id}/swaps" in AlbumLayout {
  live waiting = await Server.offers.open(album_id)
  live past = await Server.history.page(album_id, Query { page: @page, page_size: @page_size })

  <title>"My swaps"</title>
  <AcceptAll album_id={album_id} waiting={@waiting}/>
  if @waiting.is_empty() {
    <div class="card empty">
      <Icon name={icons.handshake}/>
      <h2>"No swaps are waiting for an answer"</h2>
      <a class="button" href="/albums/{album_id}/partners">"See who you can swap with"</a>
    </div>
  }

  // Those that this collector has to answer come first.
  for offer in @waiting.sorted_by(it => not it.is_incoming) {
    <OfferCard album_id={album_id} offer={offer} can_fold={@waiting.size > 1}/>
  }
  if @past.total > 0 {
    <HistoryTable past={@past} on.query={(@page, @page_size) = (value.page, value.page_size)}/>
  }
}
