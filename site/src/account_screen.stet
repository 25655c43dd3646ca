// A user's own account.
import ../../src/account
import ../../src/pairing
import ./layout { Field }
import ./shell { Shell }

view AccountScreen() at "/account" in Shell {
  live home = await Server.pairing.home()
  var is_changed = false

  <title>"Your account"</title>
  <hgroup>
    <h1>"Your account"</h1>
    <p>"You're {@home.my_name}, and you share a household with {@home.partner_name}."</p>
  </hgroup>
  <form
    class="card"
    style.max-width="28rem"
    on.submit={
      @is_changed = false
      await Server.account.change_password(form)
      form.reset()
      @is_changed = true
    }
  >
    <Field
      label="Current password"
      name="old_password"
      type="password"
      required
      autocomplete="current-password"
    />
    <Field
      label="New password"
      name="new_password"
      type="password"
      required
      autocomplete="new-password"
    />
    <button class="primary">"Change password"</button>
    <p role="status">
      if @is_changed { "Your password has been changed." }
    </p>
  </form>
}
