// The leads' list of accounts. For anyone else the query is refused, and they get the error page.
import avatar { Avatar }
import icons { Icon }
import extra/data_table
import widgets/dialog
import widgets/menus
import ../../src/account
import ../../src/people { Person }
import ../../src/roles { Role }
import ./invite_dialog { InviteDialog, role_title }
import ./shell { Shell }

view PeopleScreen() at "/people" in Shell {
  live everyone = await Server.people.list()
  live me = await Server.account.me()
  live is_admin = @me.role is :admin
  live newcomers = @everyone.filter(is_newcomer)
  var is_inviting = false

  <title>"Crew"</title>
  <header>
    <hgroup>
      <h1>"Crew"</h1>
      <p>"Dinner is ordered for everyone who is on the road."</p>
    </hgroup>
    <button class="primary" on.click={@is_inviting = true}>
      <Icon name={icons.user_plus}/>"Invite someone"
    </button>
  </header>
  if not @newcomers.is_empty() {
    <div class="card newcomers">
      <h2>"Waiting to be let in"</h2>
      <ul class="list">
        for person in @newcomers { <Newcomer person={person}/> }
      </ul>
    </div>
  }
  <CrewTable people={@everyone.filter(person => not is_newcomer(person))} is_admin={@is_admin}/>
  if @is_inviting {
    <InviteDialog is_admin={@is_admin} on.close={@is_inviting = false}/>
  }
}

fn is_newcomer(person: Person) -> Bool {
  person.role is :waiting and not person.is_disabled and not person.is_invited
}

view Newcomer(person: Person) {
  <li tabindex="-1">
    <div>{person.name} <small>{person.email}</small></div>
    <button
      class="ghost"
      aria-label="Turn {person.name} away"
      on.click={await Server.people.turn_away(person.id)}
    >
      "Turn away"
    </button>
    <button aria-label="Let {person.name} in" on.click={await Server.people.let_in(person.id)}>
      "Let in"
    </button>
  </li>
}

view CrewTable(people: List<Person>, is_admin: Bool) {
  live columns = [
    data_table.column("name", "Name", cell_class: "wrap"),
    data_table.column("role", "Role"),
    data_table.column("is_on_road", "On the road"),
    data_table.actions_column("Changes"),
  ]
  live table = data_table.table(
    people,
    person => copy person.id,
    @columns,
    default_sort: "name",
    is_paged: false,
  )

  <data_table.Table table={@table} label="Crew">
    view cell(person, field) {
      match field {
        "name" => <NameCell person={person}/>
        "role" => <RoleCell person={person}/>
        "is_on_road" => <RoadSwitch person={person}/>
        else => if person.may_change { <PersonMenu person={person} is_admin={is_admin}/> }
      }
    }
  </data_table.Table>
}

view NameCell(person: Person) {
  <div class="person">
    <Avatar name={person.name}/>
    <div class="traveler"><strong>{person.name}</strong><small>{person.email}</small></div>
  </div>
}

view RoleCell(person: Person) {
  if person.is_disabled {
    <span class="badge">"Disabled"</span>
  } else {
    "{role_title(person.role)} "
    if person.is_invited { <span class="badge warning">"Invited"</span> }
  }
}

view RoadSwitch(person: Person) {
  saved = person.is_on_road else return

  <input
    type="checkbox"
    role="switch"
    aria-label="{person.name} is on the road"
    checked={Server.people.set_on_road.pending_for(person.id)?.is_on_road else saved}
    on.change={Server.people.set_on_road(person.id, checked)}
  />
}

view PersonMenu(person: Person, is_admin: Bool) {
  action disable() {
    skip if running

    detail = "They'll be signed out and left off future orders, and their fallback will be cleared."
    if await dialog.confirm(
      "Disable {person.name}?",
      detail,
      accept: "Disable",
      is_destructive: true,
    ) {
      await Server.people.set_disabled(person.id, true)
    }
  }

  <menus.Menu class="ghost icon" aria-label="Change {person.name}">
    view label() { <Icon name={icons.ellipsis}/> }
    for role in Role.all if is_admin and role is not :waiting and role != person.role {
      <menus.MenuItem on.click={await Server.people.set_role(person.id, role)}>
        "Make {role.name}"
      </menus.MenuItem>
    }
    if person.is_invited {
      <menus.MenuItem on.click={await Server.people.withdraw(person.id)}>
        "Withdraw the invitation"
      </menus.MenuItem>
    } else if person.is_disabled {
      <menus.MenuItem on.click={await Server.people.set_disabled(person.id, false)}>
        "Enable their account"
      </menus.MenuItem>
    } else {
      <menus.MenuItem on.click={disable()}>"Disable their account"</menus.MenuItem>
    }
  </menus.Menu>
}
