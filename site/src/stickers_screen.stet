// A collector's own stickers.
import ../../share/stickers { Progress }
import ../../src/albums
import ../../src/collecting
import ../../src/offers
import ./album_layout { AlbumLayout }
import ./album_parts { ProgressBar }
import ./entry_form { EntryForm }
import ./sticker_grid { StickerGrid }

view StickersScreen(album_id: Text) at "/albums/{album_id}" in AlbumLayout {
  live album = await Server.albums.summary(album_id)
  live slots = await Server.collecting.slots(album_id)
  live holds = await Server.offers.holds(album_id)

  <title>"My stickers"</title>
  <div class="desk">
    <Scoreboard progress={@album.progress}/>
    <EntryForm album_id={album_id} album_size={@album.details.size}/>
  </div>
  <StickerGrid album_id={album_id} slots={@slots} holds={@holds}/>
}

view Scoreboard(progress: Progress) {
  <div class="card stack scoreboard">
    <h2>
      if progress.needed == 0 {
        "Your album is complete!"
      } else {
        "{progress.percent()}% complete"
      }
    </h2>
    <ProgressBar progress={progress}/>
    <dl>
      <div><dt>"Got"</dt><dd>"{progress.got}"</dd></div>
      <div><dt>"Need"</dt><dd>"{progress.needed}"</dd></div>
      <div><dt>"Spares"</dt><dd>"{progress.spares}"</dd></div>
    </dl>
  </div>
}
