// A user's own account.
import widgets/toasts
import ../../src/account
import ./layout { Field, Shell }

view AccountScreen() at "/account" in Shell {
  live me = await Server.account.me()
  var is_changed = false

  <title>"Your account"</title>
  <header>
    <hgroup><h1>"Your account"</h1><p>"{@me.name} · {@me.role.label}"</p></hgroup>
  </header>
  if @me.may_give_name { <NameForm/> }
  <form
    class="card short-form"
    on.submit={
      @is_changed = false
      await Server.account.change_password(form)
      form.reset()
      @is_changed = true
    }
  >
    <Field
      label="Current password"
      name="old_password"
      type="password"
      required
      autocomplete="current-password"
    />
    <Field
      label="New password"
      name="new_password"
      type="password"
      required
      autocomplete="new-password"
    />
    <footer><button class="primary">"Change password"</button></footer>
    <p role="status">
      if @is_changed { "Your password has been changed." }
    </p>
  </form>
}

view NameForm() {
  <form
    class="card short-form"
    on.submit={
      await Server.account.give_name(form)
      toasts.show("Your signatures now show your name.", kind: :success)
    }
  >
    <Field label="Your name" name="name" required autocomplete="name"/>
    <p class="muted">
      "It will show on everything that you sign, and have signed. You can only give it once."
    </p>
    <footer><button class="primary">"Use this name for good"</button></footer>
  </form>
}
