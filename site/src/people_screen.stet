// The supervisor's list of the staff's accounts.
import avatar { Avatar }
import messages { translate }
import ../../src/people { Person }
import ../../src/roles { Role }
import ./controls { Field, RowButton }
import ./layout { Shell }

view PeopleScreen() at "/people" in Shell {
  live everyone = await Server.people.list()

  <title>{translate("Staff")}</title>
  <hgroup>
    <h1>{translate("Staff")}</h1>
    <p>{translate("Everyone needs their own account, so that one can witness for another.")}</p>
  </hgroup>
  <div class="columns">
    <ul class="list wide">
      for person in @everyone { <PersonRow person={person}/> }
    </ul>
    <InvitationForm/>
  </div>
}

fn role_name(role: Role) -> Text {
  match role {
    :caregiver => translate("Caregiver")
    :supervisor => translate("Supervisor")
  }
}

view PersonRow(person: Person) {
  <li tabindex="-1">
    <Avatar name={person.name}/>
    <div>{person.name}<small>"{role_name(person.role)} · {person.email}"</small></div>
    if person.is_invited { <span class="badge">{translate("Invited")}</span> }
    if person.is_disabled { <span class="badge danger">{translate("Disabled")}</span> }
    if person.may_change { <PersonButtons person={person}/> }
  </li>
}

view PersonButtons(person: Person) {
  if person.role is :caregiver {
    <RowButton
      label={translate("Make supervisor")}
      row={person.name}
      on.click={await Server.people.set_role(person.id, :supervisor)}
    />
  } else {
    <RowButton
      label={translate("Make caregiver")}
      row={person.name}
      on.click={await Server.people.set_role(person.id, :caregiver)}
    />
  }
  <RowButton
    label={if person.is_disabled { translate("Enable") } else { translate("Disable") }}
    row={person.name}
    on.click={await Server.people.set_disabled(person.id, not person.is_disabled)}
  />
  if person.is_invited {
    <RowButton
      label={translate("Delete")}
      row={person.name}
      on.click={await Server.people.withdraw(person.id)}
    />
  }
}

view InvitationForm() {
  <form
    class="card"
    on.submit={
      await Server.people.invite(form)
      form.reset()
    }
  >
    <h2>{translate("Invite someone")}</h2>
    <Field label={translate("Their name")} name="name" required autocomplete="off"/>
    <Field label={translate("Their email")} name="email" type="email" required autocomplete="off"/>
    <label>
      {translate("Their role")}
      <select name="role">
        for role in Role.all { <option value={role}>{role_name(role)}</option> }
      </select>
    </label>
    <p class="muted">{translate("A supervisor can demote or disable any other, including you.")}</p>
    <button class="primary">{translate("Invite")}</button>
  </form>
}
