// The teachers' list of accounts, and the ways for someone new to get one.
import icons { Icon }
import extra/data_table
import widgets/menus
import widgets/toasts
import ../../src/account
import ../../src/people { Person }
import ../../src/roles { Role }
import ./layout { Field, Shell }
import ./names { Wrapped }

view PeopleScreen() at "/people" in Shell {
  live everyone = await Server.people.list()
  live is_joining_open = await Server.people.is_joining_open()
  live me = await Server.account.profile()
  live is_admin = @me.role is :admin

  <title>"People"</title>
  <h1>"People"</h1>
  <PeopleTable everyone={@everyone} is_admin={@is_admin}/>
  <div class="columns">
    <InvitationForm is_admin={@is_admin}/>
    <JoiningSwitch is_open={@is_joining_open}/>
  </div>
}

view PeopleTable(everyone: List<Person>, is_admin: Bool) {
  live columns = [
    data_table.column("name", "Name"),
    data_table.column("email", "Email"),
    data_table.column("role", "Role"),
    data_table.actions_column("Actions"),
  ]
  live table = data_table.table(everyone, person => person.id, @columns, default_sort: "name")

  <div class="stack">
    <data_table.Search table={@table}/>
    <data_table.Table table={@table} label="People">
      view cell(person, field) {
        match field {
          "name" => <NameCell person={person}/>
          "email" => <Wrapped text={person.email}/>
          "actions" => if person.may_change { <PersonMenu person={person} is_admin={is_admin}/> }
          else => "{@table.cell_text(person, field)}"
        }
      }
    </data_table.Table>
    <data_table.Footer table={@table}/>
  </div>
}

view NameCell(person: Person) {
  <div class="row">
    <Wrapped text={person.name}/>
    if person.is_invited { <span class="badge">"Invited"</span> }
    if person.is_disabled { <span class="badge danger">"Disabled"</span> }
  </div>
}

view PersonMenu(person: Person, is_admin: Bool) {
  <menus.Menu class="ghost icon small" aria-label="Manage {person.email}">
    view label() { <Icon name={icons.ellipsis}/> }
    for role in Role.all.filter(it => is_admin and it != person.role) key role {
      <menus.MenuItem on.click={tell_withdrawn(await Server.people.set_role(person.id, role))}>
        "Make {role.name}"
      </menus.MenuItem>
    }
    <menus.MenuItem
      on.click={tell_withdrawn(await Server.people.set_disabled(person.id, not person.is_disabled))}
    >
      if person.is_disabled { "Enable" } else { "Disable" }
    </menus.MenuItem>
    if person.is_invited {
      <menus.MenuItem on.click={await Server.people.withdraw(person.id)}>
        "Withdraw invitation"
      </menus.MenuItem>
    }
  </menus.Menu>
}

fn tell_withdrawn(count: Int) {
  if count > 0 {
    toasts.show("{count.with_noun("invitation was", "invitations were")} withdrawn.")
  }
}

view InvitationForm(is_admin: Bool) {
  <form
    class="card"
    on.submit={
      await Server.people.invite(form)
      form.reset()
      toasts.show("The invitation is on its way.", kind: :success)
    }
  >
    <h2>"Invite someone"</h2>
    <Field label="Their name" name="name" required autocomplete="off"/>
    <Field label="Their email" name="email" type="email" required autocomplete="off"/>
    <label>
      "Their role"
      <select name="role">
        for role in Role.all.filter(it => is_admin or it is :student) key role {
          <option value={role}>{role.name}</option>
        }
      </select>
    </label>
    if is_admin {
      <p class="muted">
        "A teacher sees every hint and answer. An admin can also demote or disable anyone, including you."
      </p>
    }
    <button class="primary">"Invite"</button>
  </form>
}

view JoiningSwitch(is_open: Bool) {
  live shown = Server.people.set_joining.pending.last()?.args.is_open else is_open

  <div class="card stack">
    <h2>"Joining"</h2>
    <label>
      <input
        type="checkbox"
        role="switch"
        checked={@shown}
        on.change={Server.people.set_joining(checked)}
      />
      "Let students create their own accounts"
    </label>
    <p class="muted">
      "Turn this off once your class is in, so that nobody can read hints on a second account. You can still invite people."
    </p>
  </div>
}
