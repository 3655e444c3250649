// A user's own account.
import editing { Draft }
import widgets/toasts
import ../../src/account
import ./layout { Field, Heading, Shell }

view AccountScreen() at "/account" in Shell {
  live me = await Server.account.me()
  live name = await Server.account.my_name()
  var draft = Draft.of(@name)
  var is_changed = false

  <Heading title="Your account"/>
  if @me?.may_rename == true {
    <form
      class="card"
      edits={edit @draft}
      key={1}
      on.submit={
        await Server.account.rename(form)
        toasts.show("Your name has been saved.", kind: :success)
      }
    >
      <Field label="Your name" value={edit @draft} required autocomplete="name"/>
      <button>"Save name"</button>
    </form>
  } else {
    <div>
      <p>"Your name is " <strong>{@name}</strong> "."</p>
      <p class="muted">
        "Customers see it on the pieces that you make. To change it, ask a master."
      </p>
    </div>
  }
  <form
    class="card"
    on.submit={
      @is_changed = false
      await Server.account.change_password(form)
      form.reset()
      @is_changed = true
    }
  >
    <Field
      label="Current password"
      name="old_password"
      type="password"
      required
      autocomplete="current-password"
    />
    <Field
      label="New password"
      name="new_password"
      type="password"
      required
      autocomplete="new-password"
    />
    <button>"Change password"</button>
    <p role="status">
      if @is_changed { "Your password has been changed." }
    </p>
  </form>
}
