// The foreman's list of accounts, and of who is at which station.
import browser
import widgets/dialog
import ../../share/roles { Role }
import ../../src/account { UserName }
import ../../src/people { Person }
import ./layout { Field, Shell }

view CrewScreen() at "/crew" in Shell {
  live everyone = await Server.people.list()

  <title>"Crew"</title>
  <main class="flow narrow">
    <hgroup>
      <h1>"Crew"</h1>
      <p>"Each operator marks only the station that you put them at."</p>
    </hgroup>
    <ul class="list">
      for person in @everyone { <PersonRow person={person}/> }
    </ul>
    <InvitationForm everyone={@everyone}/>
  </main>
}

view PersonRow(person: Person) {
  <li tabindex="-1">
    <div>
      <strong>{person.name}</strong>
      if person.is_invited { " " <span class="badge">"Invited"</span> }
      if person.is_disabled { " " <span class="badge danger">"Disabled"</span> }
      <small>{person.email}</small>
    </div>
    if person.may_change {
      <RoleButtons person={person}/>
      <AccountButton person={person}/>
    } else {
      <span class="muted">"{person.role.label} (you)"</span>
    }
  </li>
}

view RoleButtons(person: Person) {
  fn give(role: Role) {
    if role == person.role { return }
    if role is :foreman {
      is_sure = await dialog.confirm(
        "Make {person.name} a foreman?",
        detail: "They'll be able to settle and void loads, and to demote or disable you.",
        accept: "Make foreman",
      )

      if not is_sure { return }
    }

    await Server.people.set_role(person.id, role)
  }

  <div class="segmented" role="group" aria-label="{person.name}'s job">
    for role in Role.all key role {
      <button
        aria-label="{person.name}: {role.label}"
        aria-pressed={role == person.role}
        on.click={await give(role)}
      >
        {role.label}
      </button>
    }
  </div>
}

view AccountButton(person: Person) {
  if person.is_invited {
    <button
      class="ghost small"
      aria-label="Withdraw {person.name}'s invitation"
      on.click={await Server.people.withdraw(person.id)}
    >
      "Withdraw"
    </button>
  } else {
    verb = if person.is_disabled { "Enable" } else { "Disable" }
    <button
      class="ghost small"
      aria-label="{verb} {person.name}"
      on.click={await Server.people.set_disabled(person.id, not person.is_disabled)}
    >
      {verb}
    </button>
  }
}

// The link of an invitation that couldn't be mailed.
data LinkToPass { name: Text, link: Text }

view InvitationForm(everyone: List<Person>) {
  var to_pass: LinkToPass? = none

  fn invite(name: UserName, email: Text, role: Role) {
    @to_pass = none
    if await Server.people.can_mail() { return await Server.people.invite(name, email, role) }
    code = await Server.people.invite_by_hand(name, email, role)
    @to_pass = LinkToPass { name, link: "{window.location.origin}/reset#{code}" }
  }

  <form
    class="card"
    on.submit={
      await invite(form)
      form.reset()
    }
  >
    <hgroup>
      <h2>"Invite someone"</h2>
      <p>"They choose their own password by a link. If it can't be emailed, you're shown it."</p>
    </hgroup>
    <div class="field-row">
      <Field label="Their name" name="name" required autocomplete="off"/>
      <Field label="Their email" name="email" type="email" required autocomplete="off"/>
      <label>
        "Their job"
        <select name="role">
          for role in Role.all key role { <option value={role}>{role.label}</option> }
        </select>
      </label>
    </div>
    <footer><button class="primary">"Invite"</button></footer>
    <div role="status">
      if @to_pass is some(shown) and everyone.any(it => it.is_invited and it.name == shown.name) {
        // The focus brings it onto the screen.
        <div class="invitation alert" tabindex="-1" autofocus>
          <p>
            "This site can't send email, so pass this link to {shown.name} yourself. It works once, within a week, and it's shown only now."
          </p>
          <code>{shown.link}</code>
        </div>
      }
    </div>
  </form>
}
