// The albums that someone is in, and the form that sets up another.
import icons { Icon }
import router
import widgets/dialog
import ../../src/albums { Summary }
import ./album_parts { Cover, ProgressBar }
import ./layout { Field, MemberLayout }

view HomeScreen() at "/" in MemberLayout {
  live mine = await Server.albums.mine()
  var is_adding = false

  <title>"Your albums"</title>
  <header>
    <h1>"Your albums"</h1>
    <button class="primary" on.click={@is_adding = true}>
      <Icon name={icons.plus}/>"New album"
    </button>
  </header>
  if @mine.is_empty() {
    <div class="empty">
      <Icon name={icons.book_open}/>
      <h2>"You aren't collecting anything yet"</h2>
      <p>
        "To join your friends, open the link that their organizer sends you. Or set up a new album, and invite them."
      </p>
    </div>
  }
  <div class="shelf">
    for album in @mine { <AlbumCard album={album}/> }
  </div>
  if @is_adding { <NewAlbumDialog on.close={@is_adding = false}/> }
}

view AlbumCard(album: Summary) {
  live details = album.details

  <a class="card album-card" href="/albums/{album.id}">
    <Cover title={@details.title} size={@details.size}/>
    <div class="stack">
      <h2>{@details.title}</h2>
      <p class="muted">
        "{album.collector_count.with_noun("collector", "collectors")} · organized by {album.organizer}"
      </p>
      <ProgressBar progress={album.progress}/>
      <p>
        "{album.progress.got} of {@details.size} · {album.progress.spares.with_noun("spare", "spares")}"
      </p>
      if album.swaps_to_answer > 0 {
        <span class="status warning">
          "{album.swaps_to_answer.with_noun("swap", "swaps")} to answer"
        </span>
      }
    </div>
  </a>
}

view NewAlbumDialog(on.close) {
  <dialog.Dialog aria-label="Set up an album" on.close={on.close()}>
    <form
      on.submit={
        id = await Server.albums.create(form)
        router.push("/albums/{id}")
      }
    >
      <h2>"Set up an album"</h2>
      <p class="muted">"You'll be its organizer, and get a link to invite the others."</p>
      <Field label="Title" name="title" placeholder="World Cup, class 5B" required autofocus/>
      <Field label="Number of stickers" name="size" inputmode="numeric" required/>
      <Field
        label="Note to the group (optional)"
        name="note"
        placeholder="We swap on Fridays at lunch"
      />
      <footer>
        <button type="button" on.click={on.close()}>"Cancel"</button>
        <button class="primary">"Set up album"</button>
      </footer>
    </form>
  </dialog.Dialog>
}
