// A user's own account.
import ../../src/account
import ./layout { Field, Shell }

view AccountScreen() at "/account" in Shell {
  live me = await Server.account.me()
  var is_changed = false

  <title>"Your account"</title>
  <h1>"Your account"</h1>
  <form
    class="card password"
    on.submit={
      @is_changed = false
      await Server.account.change_password(form)
      form.reset()
      @is_changed = true
    }
  >
    <Field
      label="Current password"
      name="old_password"
      type="password"
      required
      autocomplete="current-password"
    />
    <Field
      label="New password"
      name="new_password"
      type="password"
      required
      autocomplete="new-password"
    />
    <button class="primary">"Change password"</button>
    <p role="status">
      if @is_changed { "Your password has been changed." }
    </p>
  </form>
  <MorningMail is_on={@me.gets_morning_mail}/>
}

view MorningMail(is_on: Bool) {
  live shown = Server.account.set_morning_mail.pending.last()?.args.is_on else is_on

  <section class="card stack morning-mail">
    <h2>"Morning mail"</h2>
    <label>
      <input type="checkbox" checked={@shown} on.change={Server.account.set_morning_mail(checked)}/>
      "Send me morning mail"
    </label>
    <p class="muted">
      "It comes at 08:00 in Singapore, when something is waiting for you or there's news of your recommendations. Even with it off, a chair can chase you for a rating."
    </p>
  </section>
}
