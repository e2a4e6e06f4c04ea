// A user's own account.
import editing { Draft }
import widgets/toasts
import ../../src/account
import ../../src/email_switch
import ./layout { Field, Shell }

view AccountScreen() at "/account" in Shell {
  live name = await Server.account.my_name()
  live has_emails_on = await Server.email_switch.is_on()

  <title>"Settings"</title>
  <h1>"Settings"</h1>
  <div class="columns">
    <section><h2>"Name"</h2><NameForm name={@name}/></section>
    <section><h2>"Password"</h2><PasswordForm/></section>
    <section><h2>"Emails"</h2><EmailSwitch is_on={@has_emails_on}/></section>
  </div>
}

view NameForm(name: account.UserName) {
  var draft = Draft.of(name)

  <form
    edits={edit @draft}
    key={1}
    on.submit={
      await Server.account.rename(form)
      toasts.show("Your name has been changed.", kind: :success)
    }
  >
    <Field
      label="What other players call you"
      value={edit @draft}
      required
      autocomplete="nickname"
    />
    <button>"Change name"</button>
  </form>
}

view PasswordForm() {
  <form
    on.submit={
      await Server.account.change_password(form)
      form.reset()
      toasts.show("Your password has been changed.", kind: :success)
    }
  >
    <Field
      label="Current password"
      name="old_password"
      type="password"
      required
      autocomplete="current-password"
    />
    <Field
      label="New password"
      name="new_password"
      type="password"
      required
      autocomplete="new-password"
    />
    <button>"Change password"</button>
  </form>
}

view EmailSwitch(is_on: Bool) {
  live is_shown_on = Server.email_switch.set.pending.last()?.args.is_on else is_on

  <label>
    <input
      type="checkbox"
      role="switch"
      checked={@is_shown_on}
      on.change={Server.email_switch.set(checked)}
    />
    "Email me about my games"
  </label>
  <p class="muted">
    "You'll hear when it's your move, when time is running out, and when a game ends. Password resets are mailed either way."
  </p>
}
