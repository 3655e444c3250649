// The master's list of accounts. For anyone else the query is refused, and they get the error page.
import editing { Draft }
import fields
import icons { Icon }
import extra/data_table { DataTable }
import widgets/dialog
import widgets/menus
import widgets/toasts
import ../../src/account { UserName }
import ../../src/model/order { Remark }
import ../../src/people { Person }
import ../../src/pieces { Cancellations }
import ../../src/roles { Role }
import ./layout { EmailField, Field, Heading, Shell }
import ./remark_form { RemarkField, RemarkForm }

table label(role: Role) -> Str {
  :customer   => "Customer"
  :apprentice => "Apprentice"
  :master     => "Master"
}

table meaning(role: Role) -> Str {
  :customer   => "They'll only be able to order. Any pieces that they have will need reassigning."
  :apprentice => "They'll be given orders, as long as they can sign in."
  :master     => "A master sees every record, and can demote or disable any other, including you."
}

data Line { id: Text, name: Text, email: Text, role: Text, status: Text }

Line is fields.Fields

fn Line.new(person: Person) -> Line {
  status = if person.is_disabled {
    "Disabled"
  } else if person.is_invited {
    "Invited"
  } else {
    "Active"
  }

  Line { id: person.id, name: person.name, email: person.email, role: label(person.role), status }
}

view PeopleScreen() at "/people" in Shell {
  live everyone = await Server.people.list()
  live columns = [
    data_table.column("name", "Name"),
    data_table.column("email", "Email"),
    data_table.column("role", "Role", filter: true),
    data_table.column("status", "Status", filter: true),
    data_table.actions_column("Actions"),
  ]
  live table = data_table.table(
    @everyone.map(person => Line(person)),
    line => line.id,
    @columns,
    default_sort: "role",
  )
  var correcting_id: Text? = none
  var disabling_id: Text? = none

  <Heading
    title="People"
    note="Customers join by themselves. Invite an apprentice, or give someone that role."
  />
  <InviteForm/>
  <DataTable table={@table} label="People">
    view cell(line, field) {
      if field != "actions" {
        "{@table.cell_text(line, field)}"
      } else if @everyone.first_where(it => it.id == line.id) is some(person) {
        <PersonMenu
          person={person}
          on.correct_name={@correcting_id = person.id}
          on.disable_and_cancel={@disabling_id = person.id}
        />
      }
    }
  </DataTable>
  if @everyone.first_where(it => @correcting_id == it.id) is some(person)
      and UserName.of(person.name) is some(name) {
    <NameDialog person={person} name={name} on.close={@correcting_id = none}/>
  }
  if @everyone.first_where(it => @disabling_id == it.id) is some(person) {
    <DisableDialog person={person} on.close={@disabling_id = none}/>
  }
}

view NameDialog(person: Person, name: UserName, on.close) {
  var draft = Draft.of(name)

  <dialog.Dialog aria-label="Correct name" on.close={on.close()}>
    <form
      edits={edit @draft}
      key={person.id}
      on.submit={
        await Server.people.correct_name(person.id, form)
        on.close()
      }
    >
      <hgroup><h2>"Correct name"</h2><p>{person.email}</p></hgroup>
      <Field label="New name" value={edit @draft} required autocomplete="off" autofocus/>
      <footer>
        <button class="primary">"Save name"</button>
        <button type="button" on.click={on.close()}>"Cancel"</button>
      </footer>
    </form>
  </dialog.Dialog>
}

view DisableDialog(person: Person, on.close) {
  fn disable(reason: Remark) {
    tally = await Server.people.disable_and_cancel(person.id, reason)
    toasts.show(outcome(person.name, tally), kind: :success, duration: 10s)
    await on.close()
  }

  <dialog.Dialog aria-label="Disable and cancel orders" on.close={on.close()}>
    <RemarkForm
      key={person.id}
      accept="Disable and cancel"
      is_destructive={true}
      on.submit={await disable(form)}
      on.close={on.close()}
    >
      <hgroup><h2>"Disable and cancel orders"</h2><p>"{person.name}, {person.email}"</p></hgroup>
      <p>
        "This cancels their own orders, apart from pieces that have passed. They won't be mailed, and enabling the account brings no order back."
      </p>
      <RemarkField label="Why? They'll read this if they're enabled again." name="reason" required/>
    </RemarkForm>
  </dialog.Dialog>
}

fn outcome(name: Str, tally: Cancellations) -> Text {
  canceled: Text = if tally.canceled == 0 {
    "No orders were"
  } else {
    tally.canceled.with_noun("order was", "orders were")
  }

  var told: Text = "{name}'s account is disabled. {canceled} canceled."
  if tally.passed > 0 {
    told.add(
      " {tally.passed.with_noun("has passed, and stays", "have passed, and stay")} on the board."
    )
  }

  told
}

view InviteForm() {
  var role = Role.apprentice

  <form
    class="card inline-form"
    on.submit={
      await Server.people.invite(form)
      form.reset()
      @role = :apprentice  // A reset leaves a field that's tied to a var.
      toasts.show("The invitation is on its way.", kind: :success)
    }
  >
    <Field label="Their name" name="name" required autocomplete="off"/>
    <EmailField label="Their email" autocomplete="off"/>
    <div>
      <label>
        "Their role"
        <select name="role" value={edit @role}>
          for choice in Role.all key choice { <option value={choice}>{label(choice)}</option> }
        </select>
      </label>
    </div>
    <button class="primary">"Invite"</button>
    if @role is :master { <p class="muted">{meaning(:master)}</p> }
  </form>
}

view PersonMenu(person: Person, on.correct_name, on.disable_and_cancel) {
  action give_role(role: Role) {
    skip if running

    if await dialog.confirm(
      "Change {person.name}'s role to {role.name}?",
      meaning(role),
      "Change role",
    ) {
      await Server.people.set_role(person.id, role)
    }
  }

  action set_disabled(is_disabled: Bool) {
    queue if running

    await Server.people.set_disabled(person.id, is_disabled)
  }

  <menus.Menu class="ghost icon" aria-label="Change {person.email}">
    view label() { <Icon name={icons.ellipsis}/> }
    <menus.MenuItem on.click={on.correct_name()}>"Correct name"</menus.MenuItem>
    if person.may_change {
      for role in Role.all if role != person.role key role {
        <menus.MenuItem on.click={give_role(role)}>"Make {role.name}"</menus.MenuItem>
      }
      <menus.MenuItem on.click={set_disabled(not person.is_disabled)}>
        if person.is_disabled { "Enable" } else { "Disable" }
      </menus.MenuItem>
      <menus.MenuItem on.click={on.disable_and_cancel()}>
        "Disable and cancel orders"
      </menus.MenuItem>
    }
    if person.is_invited {
      <menus.MenuItem on.click={Server.people.withdraw(person.id)}>
        "Withdraw invitation"
      </menus.MenuItem>
    }
  </menus.Menu>
}
