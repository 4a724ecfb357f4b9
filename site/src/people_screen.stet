// The coordinator's list of accounts. Anyone else is refused, and gets the error page.
import avatar { Avatar }
import messages { translate }
import widgets/toasts
import ../../src/account
import ../../src/people { Person }
import ../../src/roles { Role }
import ./layout { Field, Shell }

table Say                              | text: Literal? {
  keeps(herd: Text)                    | `Keeps {herd}`
  make(role: Role)                     | `Make {role, select, herder {herder} coordinator {coordinator} other {admin}}`
  make_person(email: Text, role: Role) | `Make {email} {role, select, herder {herder} coordinator {coordinator} other {admin}}`
}

Say is translated

fn role_name(role: Role) -> Text {
  match role {
    :herder => translate("Herder")
    :coordinator => translate("Coordinator")
    :admin => translate("Admin")
  }
}

view PeopleScreen() at "/people" in Shell {
  live everyone = await Server.people.list()
  live me = await Server.account.me()

  <title>{translate("People")}</title>
  <hgroup>
    <h1>{translate("People")}</h1>
    <p>{translate("A herder sees nothing until you give them a herd, under Herds.")}</p>
  </hgroup>
  <div class="with-aside">
    <ul class="list people">
      for person in @everyone { <PersonRow person={person} is_admin={@me.is_admin}/> }
    </ul>
    <InviteForm is_admin={@me.is_admin}/>
  </div>
}

view InviteForm(is_admin: Bool) {
  <form
    class="card"
    on.submit={
      await Server.people.invite(form)
      form.reset()
      toasts.show(translate("Their invitation is on its way."), kind: :success)
    }
  >
    <h2>{translate("Invite someone")}</h2>
    <Field label={translate("Their name")} name="name" required autocomplete="off"/>
    <Field label={translate("Their email")} name="email" type="email" required autocomplete="off"/>
    <label>
      {translate("Their role")}
      <select name="role">
        for role in Role.all.filter(it => is_admin or it is :herder) key role {
          <option value={role}>{role_name(role)}</option>
        }
      </select>
    </label>
    if is_admin {
      <p class="muted">
        {translate("An admin can demote or disable any other admin, including you.")}
      </p>
    }
    <button class="primary">{translate("Invite")}</button>
  </form>
}

view PersonRow(person: Person, is_admin: Bool) {
  <li tabindex="-1">
    <Avatar name={person.name}/>
    <div>
      <span class="row tight">
        {person.name}
        if person.role is not :herder {
          <span class="badge primary">{role_name(person.role)}</span>
        }
        if person.herd is some(herd) {
          <span class="badge">{say(:keeps(herd))}</span>
        } else if person.role is :herder {
          <span class="badge warning">{translate("No herd")}</span>
        }
        if person.is_invited { <span class="badge">{translate("Invited")}</span> }
        if person.is_disabled { <span class="badge danger">{translate("Disabled")}</span> }
      </span>
      <small>{person.email}</small>
    </div>
    if person.may_change { <PersonButtons person={person} is_admin={is_admin}/> }
  </li>
}

view PersonButtons(person: Person, is_admin: Bool) {
  live verb = if person.is_disabled { translate("Enable") } else { translate("Disable") }

  <span class="row tight">
    for role in Role.all.filter(it => is_admin and it != person.role) key role {
      <button
        class="small ghost"
        aria-label={say(:make_person(person.email, role))}
        on.click={await Server.people.set_role(person.id, role)}
      >
        {say(:make(role))}
      </button>
    }
    <button
      class="small"
      aria-label="{@verb} {person.email}"
      on.click={await Server.people.set_disabled(person.id, not person.is_disabled)}
    >
      {@verb}
    </button>
    if person.is_invited {
      <button
        class="small"
        aria-label="{translate("Delete")} {person.email}"
        on.click={await Server.people.withdraw(person.id)}
      >
        {translate("Delete")}
      </button>
    }
  </span>
}
