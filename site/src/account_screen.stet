// A user's own account.
import widgets/toasts
import ../../src/account
import ./layout { Field, Shell }

view AccountScreen() at "/account" in Shell {
  live me = await Server.account.me()

  <title>"Your account"</title>
  <h1>"Your account"</h1>
  <NameForm name={@me.name}/>
  <PasswordForm/>
}

view NameForm(name: Str) {
  <form
    class="card short-form"
    on.submit={
      // allow(unchecked-edit): nobody else can change a signed-in person's name
      await Server.account.set_name(form)
      form.reset()
      toasts.show("Your name is saved.", kind: :success)
    }
  >
    <Field
      label="Your name"
      hint="Anything that you've already entered keeps the name that you had then."
      name="name"
      value={name}
      autocomplete="name"
    />
    <button class="primary">"Change name"</button>
  </form>
}

view PasswordForm() {
  var is_changed = false

  <form
    class="card short-form"
    on.submit={
      @is_changed = false
      await Server.account.change_password(form)
      form.reset()
      @is_changed = true
    }
  >
    <Field
      label="Current password"
      name="old_password"
      type="password"
      required
      autocomplete="current-password"
    />
    <Field
      label="New password"
      name="new_password"
      type="password"
      required
      autocomplete="new-password"
    />
    <button class="primary">"Change password"</button>
    <p role="status">
      if @is_changed { "Your password has been changed." }
    </p>
  </form>
}
