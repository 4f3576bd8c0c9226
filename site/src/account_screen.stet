// A user's own account.
import editing { Draft }
import widgets/toasts
import ../../src/account { UserName }
import ./layout { Field, MemberLayout }

view AccountScreen() at "/account" in MemberLayout {
  live name = await Server.account.my_name()
  live is_staff = await Server.account.is_staff()
  var is_changed = false

  <title>"Your account"</title>
  <nav class="row">
    <a href="/">"Back"</a>
    if @is_staff { <a href="/people">"People"</a> }
  </nav>
  <h1>"Your account"</h1>
  <NameForm name={@name}/>
  <form
    class="card"
    on.submit={
      @is_changed = false
      await Server.account.change_password(form)
      form.reset()
      @is_changed = true
    }
  >
    <Field
      label="Current password"
      name="old_password"
      type="password"
      required
      autocomplete="current-password"
    />
    <Field
      label="New password"
      name="new_password"
      type="password"
      required
      autocomplete="new-password"
    />
    <button class="primary">"Change password"</button>
    <p role="status">
      if @is_changed { "Your password has been changed." }
    </p>
  </form>
}

pub view NameForm(name: UserName, on.rename) {
  var draft = Draft.of(name)

  <form
    class="card"
    edits={edit @draft}
    key={1}
    on.submit={
      await Server.account.rename(form)
      toasts.show("Your name has been changed.", kind: :success)
      await on.rename()
    }
  >
    <Field
      label="The name that other collectors see"
      value={edit @draft}
      required
      autocomplete="nickname"
    />
    <button>"Change name"</button>
  </form>
}
