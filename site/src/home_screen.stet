// The first screen, where someone sets up an album.
import ../../src/account
import ../../src/albums
import ./layout { Field, Layout }

view HomeScreen() at "/" in Layout {
  live name = await Server.account.my_name()

  <header>
    <h1><a href="/account">{@name}</a></h1>
    <button on.click={Server.sign_out("/")}>"Sign out"</button>
  </header>
  <form
    class="card"
    on.submit={
      _ = await Server.albums.create(form)
      form.reset()
    }
  >
    <Field label="Title" name="title" required/>
    <Field label="Number of stickers" name="size" inputmode="numeric" required/>
    <button class="primary">"Set up album"</button>
  </form>
}
