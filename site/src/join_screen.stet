// Where an invitation's link leads.
import router
import ../../share/joining { name_taken }
import ../../src/account
import ../../src/albums
import ./account_screen { NameForm }
import ./album_parts { Cover }
import ./layout { MemberLayout }

view JoinScreen(code: Text) at "/join/{code}" in MemberLayout {
  live invitation = await Server.albums.invitation(code)
  live name = await Server.account.my_name()
  var name_refusal: Text? = none

  fn join() {
    id = await Server.albums.join(code) catch error {
      if error.code != name_taken { fail error }
      @name_refusal = error.message
      return
    }

    router.replace("/albums/{id}")
  }

  <title>"Join {@invitation.title}"</title>
  <div class="card stack invitation">
    <Cover title={@invitation.title} size={@invitation.size}/>
    <p>"{@invitation.organizer} invites you to swap stickers for"</p>
    <h1>{@invitation.title}</h1>
    <p class="muted">
      "{@invitation.size.with_noun("sticker", "stickers")} · {@invitation.collector_count.with_noun("collector", "collectors")}"
    </p>
    if @name_refusal is some(refusal) {
      <p class="alert danger" role="alert">{refusal}</p>
      <NameForm name={@name} on.rename={@name_refusal = none}/>
    }
    <button class="primary" on.click={await join()}>
      if @invitation.has_joined { "Open this album" } else { "Join this album" }
    </button>
    <small class="muted">"Its collectors see your name and which stickers you have."</small>
  </div>
}
