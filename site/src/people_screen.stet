// The fishmongers' list of accounts. Anyone else is refused, and gets the error page.
import fields
import icons { Icon }
import locale
import extra/data_table
import widgets/menus
import ../../share/amounts { dollars }
import ../../src/account
import ../../src/histories { History }
import ../../src/people { Person }
import ../../src/roles { Role }
import ./layout { Field }
import ./shell { Shell }

// A table puts blanks last in both directions, but a dash has to sort lowest. So Latest and Missed
// sort by these ranks.
data Row { person: Person, history: History, latest_rank: Int, missed_rank: Int }

Row is fields.Fields

fn Row.new(person: Person, history: History) -> Row {
  Row {
    person,
    history,
    latest_rank: history.latest?.day_number() else Int.min_value(),
    missed_rank: if history.missed > 0 { history.to_pay.units } else { -1 },
  }
}

view PeopleScreen() at "/people" in Shell {
  live everyone = await Server.people.list()
  live by_id = await Server.histories.list()
  live is_owner = await Server.account.is_owner()
  live rows = @everyone.map(person => Row(person, @by_id.get(person.id) else History {}))
  live columns = [
    data_table.column("person.name", "Name", cell_class: "wrap"),
    data_table.column("person.email", "Email", cell_class: "wrap"),
    data_table.column("person.role", "Role", cell_class: "wrap"),
    data_table.column("history.orders", "Orders", searchable: false),
    data_table.column("latest_rank", "Latest", searchable: false),
    data_table.column("missed_rank", "Missed", searchable: false),
    data_table.actions_column("Change"),
  ]
  live table = data_table.table(@rows, row => row.person.id, @columns, default_sort: "person.name")

  <title>"People"</title>
  <header>
    <h1>"People"</h1>
    <div><data_table.Search table={@table}/></div>
  </header>
  <data_table.Table table={@table} label="People" class="people">
    view cell(row, field) {
      Row { person, history, .. } = row
      match field {
        "person.name" => <span class="any-length">{person.name}</span>
        "person.email" => <span class="email">{person.email}</span>
        "person.role" => {
          {person.role.name}
          if person.is_invited { ", invited" }
          if person.is_disabled { ", disabled" }
        }
        "latest_rank" => if history.latest is some(day) { {locale.date(day, :long)} } else { "—" }
        "missed_rank" => if history.missed > 0 {
          "{history.missed.with_commas()} for {dollars(history.to_pay)}"
        } else {
          "—"
        }
        "actions" => if person.may_change { <PersonMenu person={person} is_owner={@is_owner}/> }
        else => "{@table.cell_text(row, field)}"
      }
    }
  </data_table.Table>
  <data_table.Footer table={@table}/>
  <p class="muted">
    "Orders are counted once they’re on the cutting list, so any that dropped or were sold out "
    "aren’t. Missed is what’s still waiting from market days that are over."
  </p>
  <h2>"Invite someone"</h2>
  <form
    class="card short-form"
    on.submit={
      await Server.people.invite(form)
      form.reset()
    }
  >
    <Field label="Their name" name="name" required autocomplete="off"/>
    <Field label="Their email" name="email" type="email" required autocomplete="off"/>
    <label>
      "Their role"
      <select name="role">
        for role in Role.all.filter(it => @is_owner or it is :customer) key role {
          <option value={role}>{role.name}</option>
        }
      </select>
    </label>
    if @is_owner {
      <p class="muted">"An owner can demote or disable any other owner, including you."</p>
    }
    <button class="primary">"Invite"</button>
  </form>
}

view PersonMenu(person: Person, is_owner: Bool) {
  <menus.Menu aria-label="Change {person.email}" class="ghost icon">
    view label() { <Icon name={icons.ellipsis}/> }
    for role in Role.all.filter(it => is_owner and it != person.role) key role {
      <menus.MenuItem on.click={Server.people.set_role(person.id, role)}>
        "Make {role.name}"
      </menus.MenuItem>
    }
    <menus.MenuItem on.click={Server.people.set_disabled(person.id, not person.is_disabled)}>
      if person.is_disabled { "Enable" } else { "Disable" }
    </menus.MenuItem>
    if person.is_invited {
      <menus.MenuItem on.click={Server.people.withdraw(person.id)}>
        "Withdraw invitation"
      </menus.MenuItem>
    }
  </menus.Menu>
}
