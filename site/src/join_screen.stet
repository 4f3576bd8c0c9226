// Where an invitation's link leads.
import router
import ../../src/albums
import ./album_parts { Cover }
import ./layout { MemberLayout }

view JoinScreen(code: Text) at "/join/{code}" in MemberLayout {
  live invitation = await Server.albums.invitation(code)

  <title>"Join {@invitation.title}"</title>
  <div class="card stack invitation">
    <Cover title={@invitation.title} size={@invitation.size}/>
    <p>"{@invitation.organizer} invites you to swap stickers for"</p>
    <h1>{@invitation.title}</h1>
    <p class="muted">
      "{@invitation.size.with_noun("sticker", "stickers")} · {@invitation.collector_count.with_noun("collector", "collectors")}"
    </p>
    <button
      class="primary"
      on.click={
        id = await Server.albums.join(code)
        router.replace("/albums/{id}")
      }
    >
      if @invitation.has_joined { "Open this album" } else { "Join this album" }
    </button>
    <small class="muted">"Its collectors see your name and which stickers you have."</small>
  </div>
}
