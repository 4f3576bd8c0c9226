// The organizer's controls. Anyone else can only leave the album here.
import avatar { Avatar }
import calls
import editing { Draft }
import icons { Icon }
import router
import widgets/dialog
import widgets/menus
import widgets/toasts
import ../../src/albums { Summary }
import ../../src/board { Standing }
import ../../src/organizing
import ./album_layout { AlbumLayout }
import ./layout { Field }

view SettingsScreen(album_id: Text) at "/albums/{album_id}/settings" in AlbumLayout {
  live album = await Server.albums.summary(album_id)
  live everyone = await Server.board.standings(album_id)

  <title>"Settings"</title>
  if @album.is_organizer {
    <div class="columns settings">
      <div class="stack"><DetailsForm album={@album}/><DeleteCard album={@album}/></div>
      <CollectorsCard
        album_id={album_id}
        others={@everyone.filter(it => not it.is_you).sorted_by(it => it.name[..])}
      />
    </div>
  } else {
    <LeaveCard album={@album}/>
  }
}

view DetailsForm(album: Summary) {
  var draft = Draft.of(album.details)

  <form
    class="card"
    edits={edit @draft}
    key={album.id}
    on.submit={
      await Server.organizing.update(album.id, form)
      toasts.show("Saved.", kind: :success)
    }
  >
    <h2>"About this album"</h2>
    <Field label="Title" value={edit @draft.title} required/>
    <Field label="Number of stickers" inputmode="numeric" value={edit @draft.size} required/>
    <div><label>"Note to the group" <textarea value={edit @draft.note}></textarea></label></div>
    <button class="primary">"Save"</button>
  </form>
}

view CollectorsCard(album_id: Text, others: List<Standing>) {
  fn replace_link() {
    await Server.organizing.replace_link(album_id)
    toasts.show("The old link no longer works. Copy the new one at the top.", kind: :success)
  }

  <div class="card stack">
    <h2>"Who's in"</h2>
    if others.is_empty() { <p>"Nobody else has joined yet."</p> }
    <ul class="list" tabindex="-1">
      for collector in others {
        <CollectorRow album_id={album_id} collector={collector}/>
      }
    </ul>
    <p class="muted">
      "Anyone who has the invitation link can join. If it has spread too far, replace it."
    </p>
    <div><button on.click={await replace_link()}>"Replace the link"</button></div>
  </div>
}

view CollectorRow(album_id: Text, collector: Standing) {
  fn hand_over() {
    detail = "You'll stay as a collector, and only they can hand it back."
    if await dialog.confirm(
      "Make {collector.name} the organizer?",
      detail: detail,
      accept: "Hand over",
    ) {
      await Server.organizing.hand_over(album_id, collector.id)
    }
  }

  fn remove() {
    detail = "Their list of stickers is erased, their open swaps lapse, and the invitation link is replaced."
    if await dialog.confirm(
      "Remove {collector.name}?",
      detail: detail,
      accept: "Remove",
      is_destructive: true,
    ) {
      await Server.organizing.remove_collector(album_id, collector.id)
    }
  }

  <li>
    <Avatar name={collector.name}/>
    <div>{collector.name} <small>"{collector.progress.percent()}% complete"</small></div>
    <menus.Menu class="ghost icon" aria-label="Options for {collector.name}">
      view label() { <Icon name={icons.ellipsis}/> }
      <menus.MenuItem on.click={await hand_over()}>"Make organizer"</menus.MenuItem>
      <menus.MenuItem on.click={await remove()}>"Remove from album"</menus.MenuItem>
    </menus.Menu>
  </li>
}

view DeleteCard(album: Summary) {
  live decision = calls.deciding_on(album.collector_count)

  fn delete() {
    detail = "This erases the stickers and swaps of {album.collector_count.with_noun("collector", "collectors")}, for good."
    if await dialog.confirm(
      "Delete {album.details.title}?",
      detail: detail,
      accept: "Delete",
      is_destructive: true,
    ) {
      await Server.organizing.delete(album.id, @decision.seen)
      router.replace("/")
    }
  }

  <div class="card stack">
    <h2>"Finished with it?"</h2>
    <p class="muted">"Deleting the album erases everyone's stickers and swaps."</p>
    <div><button class="danger" on.click={await delete()}>"Delete this album"</button></div>
  </div>
}

view LeaveCard(album: Summary) {
  fn leave() {
    detail = "To come back, you'd need the invitation link, and you'd type your stickers in again."
    if await dialog.confirm(
      "Leave {album.details.title}?",
      detail: detail,
      accept: "Leave",
      is_destructive: true,
    ) {
      await Server.albums.leave(album.id)
      router.replace("/")
    }
  }

  <div class="card stack">
    <h2>"Finished with it?"</h2>
    <p class="muted">
      "If you leave, your list of stickers is erased and your open swaps lapse. For any other change, ask {album.organizer}."
    </p>
    <div><button class="danger" on.click={await leave()}>"Leave this album"</button></div>
  </div>
}
