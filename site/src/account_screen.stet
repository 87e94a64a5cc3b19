// A user's own account.
import editing { Draft }
import widgets/toasts
import ../../src/account { Me }
import ./layout { Field, Shell }

view AccountScreen() at "/account" in Shell {
  live me = await Server.account.me()

  <title>"Your account"</title>
  <h1>"Your account"</h1>
  <NameForm me={@me}/>
  <PasswordForm/>
}

view NameForm(me: Me) {
  var draft = Draft.of(me.name)

  <form
    class="card short-form"
    edits={edit @draft}
    key={1}
    on.submit={
      await Server.account.set_name(form)
      toasts.show("Your name is saved.", kind: :success)
    }
  >
    <Field
      label="Your name"
      hint="Anything that you've already entered keeps the name that you had then."
      value={edit @draft}
      autocomplete="name"
    />
    <button class="primary">"Change name"</button>
  </form>
}

view PasswordForm() {
  var is_changed = false

  <form
    class="card short-form"
    on.submit={
      @is_changed = false
      await Server.account.change_password(form)
      form.reset()
      @is_changed = true
    }
  >
    <Field
      label="Current password"
      name="old_password"
      type="password"
      required
      autocomplete="current-password"
    />
    <Field
      label="New password"
      name="new_password"
      type="password"
      required
      autocomplete="new-password"
    />
    <button class="primary">"Change password"</button>
    <p role="status">
      if @is_changed { "Your password has been changed." }
    </p>
  </form>
}
