// A user's own account.
import editing { Draft }
import widgets/toasts
import ../../share/press { Press }
import ../../src/account
import ./layout { LabeledInput, Shell }

view AccountScreen() at "/account" in Shell {
  live me = await Server.account.me()

  <title>"Your account"</title>
  <main class="flow narrow">
    <header>
      <h1>"Your account"</h1>
      <button on.click={Server.sign_out("/")}>"Sign out"</button>
    </header>
    <NameForm name={@me.name}/>
    <PasswordForm/>
  </main>
}

view NameForm(name: account.UserName) {
  var draft = Draft.of(name)

  <form
    class="card"
    edits={edit @draft}
    key={1}
    on.submit={
      await Server.account.rename(form, _press: Press())
      toasts.show("Your name has been changed.", kind: :success)
    }
  >
    <LabeledInput label="Your name" value={edit @draft} required autocomplete="name"/>
    <footer><button>"Change name"</button></footer>
  </form>
}

view PasswordForm() {
  <form
    class="card"
    on.submit={
      await Server.account.change_password(form)
      form.reset()
      toasts.show("Your password has been changed.", kind: :success)
    }
  >
    <LabeledInput
      label="Current password"
      name="old_password"
      type="password"
      required
      autocomplete="current-password"
    />
    <LabeledInput
      label="New password"
      name="new_password"
      type="password"
      required
      autocomplete="new-password"
    />
    <footer><button>"Change password"</button></footer>
  </form>
}
