// A user's own account.
import editing { Draft }
import messages { translate }
import widgets/toasts
import ../../src/account
import ../../src/profile { Profile }
import ./layout { Field, LanguageLink, Shell }

view AccountScreen() at "/account" in Shell {
  live saved = await Server.profile.mine()

  <title>{translate("Your account")}</title>
  <header>
    <h1>{translate("Your account")}</h1>
    <LanguageLink/>
    // This waits for unfinished saves itself, and holds even if the tab is closed meanwhile.
    <button on.click={Server.sign_out("/")}>{translate("Sign out")}</button>
  </header>
  <div class="halves">
    <ProfileForm saved={@saved}/>
    <PasswordForm/>
  </div>
}

view ProfileForm(saved: Profile) {
  var draft = Draft.of(saved)

  <form
    class="card"
    edits={edit @draft}
    key={1}
    on.submit={
      await Server.profile.update(form)
      toasts.show(translate("Saved"), kind: :success)
    }
  >
    <hgroup>
      <h2>{translate("How your neighbors reach you")}</h2>
      <p>{translate("Only the cooperative's herders and coordinators see these.")}</p>
    </hgroup>
    <Field label={translate("Name")} value={edit @draft.name} required autocomplete="name"/>
    <Field label={translate("Phone")} value={edit @draft.phone} type="tel" autocomplete="tel"/>
    <button class="primary">{translate("Save")}</button>
  </form>
}

view PasswordForm() {
  <form
    class="card"
    on.submit={
      await Server.account.change_password(form)
      form.reset()
      toasts.show(translate("Your password has been changed."), kind: :success)
    }
  >
    <h2>{translate("Password")}</h2>
    <Field
      label={translate("Current password")}
      name="old_password"
      type="password"
      required
      autocomplete="current-password"
    />
    <Field
      label={translate("New password")}
      name="new_password"
      type="password"
      required
      autocomplete="new-password"
    />
    <button>{translate("Change password")}</button>
  </form>
}
