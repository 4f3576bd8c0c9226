// The frame around an album's screens.
import browser
import icons { Icon }
import router
import ../../src/account
import ../../src/albums { Summary }
import ./album_parts { Cover }
import ./layout { AccountButtons, Brand, Layout, copy_to_share }

pub view AlbumLayout(album_id: Text, children: view()) at "/albums/{album_id}" in Layout {
  live name = await Server.account.my_name()
  live album = await Server.albums.summary(album_id)

  task live { await Server.follow_changes() }

  <div class="shell">
    <header><Brand/><AlbumNav album={@album}/><AccountButtons name={@name}/></header>
    <main class="flow">
      <AlbumHeading album={@album}/>
      children()
    </main>
  </div>
}

view AlbumNav(album: Summary) {
  live section = router.segments().get(2) else ""

  <nav aria-label="This album">
    <a href="/albums/{album.id}" aria-current={if @section == "" { "page" }}>
      <Icon name={icons.layout_grid}/>"My stickers"
    </a>
    <a href="/albums/{album.id}/partners" aria-current={if @section == "partners" { "page" }}>
      <Icon name={icons.search}/>"Find a swap"
    </a>
    <a href="/albums/{album.id}/swaps" aria-current={if @section == "swaps" { "page" }}>
      <Icon name={icons.arrow_left_right}/>"My swaps"
      if album.swaps_to_answer > 0 { <span class="count">"{album.swaps_to_answer}"</span> }
    </a>
    <a href="/albums/{album.id}/group" aria-current={if @section == "group" { "page" }}>
      <Icon name={icons.users}/>"Group"
    </a>
    <a href="/albums/{album.id}/settings" aria-current={if @section == "settings" { "page" }}>
      <Icon name={icons.settings}/>"Settings"
    </a>
  </nav>
}

view AlbumHeading(album: Summary) {
  live details = album.details

  <header class="album-heading">
    <Cover title={@details.title} size={@details.size}/>
    <hgroup>
      <h1>{@details.title}</h1>
      <p>
        "{album.collector_count.with_noun("collector", "collectors")} · organized by {album.organizer}"
      </p>
      if not @details.note.is_blank() { <p>{@details.note}</p> }
    </hgroup>
    if album.invite_code is some(code) {
      <button on.click={await copy_to_share("{browser.window.location.origin}/join/{code}")}>
        <Icon name={icons.link}/>"Copy invitation link"
      </button>
    }
  </header>
}
