// What leads and admins do to other people's accounts. Each can change those of a lower rank, and
// admins can also demote or disable each other. Nobody can change their own, so an admin is always
// left.
//
// Nothing here sets a password or an address, since whoever can do that can sign in as anyone, and
// read what's private to them. People choose their own passwords, by a link that's mailed to them.
import calls
import fields
import server/backend { After, Staff, Tx }
import server/members
import server/password_reset
import ./account
import ./account { UserName }
import ./account_mail
import ./crew
import ./earlier_orders
import ./nights { night_of }
import ./roles
import ./roles { Role }
import ./state { database, Diner, State }

// If the role went to whoever joined first, a stranger could take over a new server. If no admin
// can sign in, a new ADMIN_EMAIL adds another, who can then disable the old ones.
pub fn add_first_admin() {
  members.add_admin_from_env_with(
    "ADMIN_EMAIL",
    "ADMIN_PASSWORD",
    database,
    Role.admin.rank(),
    (draft, admin) => {
      // Only a lead may add to the crew, and the proof doesn't know whose role this change has.
      if draft.tx.role < Role.lead.rank() { panic("this change has the new admin's role") }
      draft.state.names.insert(admin.id, "Admin")
      draft.state.crew.insert(admin.id, Diner {})
    },
  )
}

pub data Person {
  key id: Text,
  name: Text,
  email: Text,
  role: Role,
  is_invited: Bool,
  is_disabled: Bool,
  is_on_road: Bool?,  // This is none if they aren't on the crew.
  may_change: Bool,
}

pub Person is fields.Fields

export query list(staff: Staff) -> List<Person> {
  database.members().list().items.map(member => Person {
    id: member.id,
    name: account.name_of(database.state(), member.id),
    email: member.name,
    role: roles.with_rank(member.role),
    is_invited: member.invited,
    is_disabled: member.disabled,
    is_on_road: database.state().crew.get(member.id)?.is_on_road,
    may_change: member.role < staff.role
      or (member.role == staff.role and staff.role >= Role.admin.rank() and member.id != staff.id),
  })
}

// Nobody is ordered for while they wait, so leads see this count on every screen.
export query waiting_count(_: Staff) -> Int {
  everyone = database.members().list().items
  everyone.count(member => member.role < Role.crew.rank() and not member.disabled)
}

// Adds a member, and mails them a link. Until they've used it, inviting them again sends a new one.
// Checking the mail settings needs a port, which a transaction can't use. So this returns `After`,
// and Invitation's `save` is the transaction.
export mutation invite(_: Staff, name: UserName, email: Text, role: Role) -> After<Invitation, ()> {
  account_mail.check_can_send()
  After(Invitation { name, email, role })
}

data Invitation { name: UserName, email: Text, role: Role }

Invitation is backend.Change {
  fn save(self, staff: Staff, edit db: State, edit tx: Tx) {
    if @role is not :crew { roles.check_at_least(staff.role, :admin) }
    member = password_reset.invite(edit tx, @email, members.as_staff(staff), database)
    members.set_role(edit tx, member.id, @role.rank(), members.as_staff(staff), database)
    db.names.put(member.id, @name)
    update_crew(edit db, tx, member.id)
  }
}

// Removes someone who hasn't accepted, which ends their link and frees their address.
export mutation withdraw(staff: Staff, edit db: State, edit tx: Tx, id: Text) {
  members.withdraw_invitation(edit tx, id, members.as_staff(staff), database)
  db.names.remove(id)
  update_crew(edit db, tx, id)
}

export mutation let_in(staff: Staff, edit db: State, edit tx: Tx, id: Text) {
  // Someone who has been let in is ordered for, or else is listed as missing.
  claim if succeeds { db.crew.row(id) is not none }

  member = tx.members.get(id) else fail calls.not_found("That person's account is gone.")

  // A screen that's out of date mustn't demote someone who has since been made a lead.
  if member.role < Role.crew.rank() {
    members.set_role(edit tx, id, Role.crew.rank(), members.as_staff(staff), database)
  }

  update_crew(edit db, tx, id)
  if not db.crew.has(id) {
    fail calls.invalid("Their account has been disabled. Enable it first.")
  }
}

export mutation turn_away(staff: Staff, edit _db: State, edit tx: Tx, id: Text) {
  member = tx.members.get(id) else fail calls.not_found("That person's account is gone.")
  if member.role >= Role.crew.rank() { fail calls.invalid("They have already been let in.") }
  members.disable(edit tx, id, members.as_staff(staff), database)
}

export mutation set_role(staff: Staff, edit db: State, edit tx: Tx, id: Text, role: Role) {
  roles.check_at_least(staff.role, :admin)
  members.set_role(edit tx, id, role.rank(), members.as_staff(staff), database)
  update_crew(edit db, tx, id)
}

export mutation set_on_road(_: Staff, edit db: State, edit tx: Tx, id: Text, is_on_road: Bool) {
  claim if succeeds { db.crew.row(id)?.is_on_road == is_on_road }

  crew.change_on_road(edit db, tx.now, id, is_on_road)
}

// For someone who has left. They're signed out, can't sign in, and aren't ordered for.
export mutation set_disabled(
  staff: Staff,
  edit db: State,
  edit tx: Tx,
  id: Text,
  is_disabled: Bool,
) {
  if is_disabled {
    members.disable(edit tx, id, members.as_staff(staff), database)
  } else {
    members.enable(edit tx, id, members.as_staff(staff), database)
  }

  update_crew(edit db, tx, id)
}

// Makes the crew table agree with someone's account, after that has changed.
fn update_crew(edit db: State, tx: Tx, id: Str) {
  belongs =
    tx.members.get(id) is some(member) and member.role >= Role.crew.rank() and not member.disabled

  if not belongs {
    earlier_orders.save_fallbacks(edit db, night_of(tx.now))
    db.crew.remove(id)
  } else if not db.crew.has(id) {
    db.crew.insert(id, Diner {})
  }
}
