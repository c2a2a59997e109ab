// What fishmongers and owners do to other people's accounts. Each can change those of a lower rank,
// and owners can also demote or disable each other. Nobody can change their own, so an owner is
// always left.
//
// Nothing here sets a password or an address, since whoever can do that can sign in as anyone, and
// read what's private to them. People choose their own passwords, by a link that's mailed to them.
import fields
import server/backend { After, Staff, Tx }
import server/members
import server/password_reset
import server/saved_state
import ./access
import ./account
import ./account { UserName }
import ./account_mail
import ./roles
import ./roles { Role }
import ./state { State, database }
import ./tickets

// If the role went to whoever joined first, a stranger could take over a new server. If no owner
// can sign in, a new ADMIN_EMAIL adds another, who can then disable the old ones.
pub fn add_first_owner() {
  members.add_admin_from_env_with(
    "ADMIN_EMAIL",
    "ADMIN_PASSWORD",
    database,
    Role.owner.rank(),
    (draft, owner) => {
      draft.state.names.insert(owner.id, "Owner")
      tickets.give(edit draft.state.tickets, owner.id)
    },
  )
}

pub data Person {
  key id: Text,
  name: Text,
  email: Text,
  role: Role,
  is_invited: Bool,
  is_disabled: Bool,
  may_change: Bool,
}

pub Person is fields.Fields

export query list(fishmonger: Staff) -> List<Person> {
  database.members().list().items.map(member => Person {
    id: member.id,
    name: account.name_of(database.state(), member.id),
    email: member.name,
    role: roles.with_rank(member.role),
    is_invited: member.invited,
    is_disabled: member.disabled,
    may_change: access.may_change_account(fishmonger, member.id, member.role),
  })
}

// The cutting list and the counter mark these people's rows. This reads only the accounts, so it
// can't tell who has ordered.
export query disabled_ids(_: Staff) -> Set<Text> {
  claim never uses saved_state.Store except [saved_state.Store.members]

  Set.of(database.members().list().items.filter(member => member.disabled).map(member => member.id))
}

// Adds someone, and mails them a link. Until they've used it, inviting them again sends a new one.
// Checking the mail settings needs a port, which a transaction can't use. So this returns `After`,
// and Invitation's `save` is the transaction.
export mutation invite(_: Staff, name: UserName, email: Text, role: Role) -> After<Invitation, ()> {
  account_mail.check_can_send()
  After(Invitation { name, email, role })
}

data Invitation { name: UserName, email: Text, role: Role }

Invitation is backend.Change {
  fn save(self, fishmonger: Staff, edit db: State, edit tx: Tx) {
    if @role is not :customer { access.check_may_give_roles(fishmonger) }
    member = password_reset.invite(edit tx, @email, members.as_staff(fishmonger), database)
    members.set_role(edit tx, member.id, @role.rank(), members.as_staff(fishmonger), database)
    db.names.put(member.id, @name)
    tickets.give(edit db.tickets, member.id)
  }
}

// Removes someone who hasn't accepted, which ends their link and frees their address and ticket.
export mutation withdraw(fishmonger: Staff, edit db: State, edit tx: Tx, id: Text) {
  members.withdraw_invitation(edit tx, id, members.as_staff(fishmonger), database)
  db.names.remove(id)
  db.tickets.remove(id)
}

export mutation set_role(fishmonger: Staff, edit _db: State, edit tx: Tx, id: Text, role: Role) {
  access.check_may_give_roles(fishmonger)
  members.set_role(edit tx, id, role.rank(), members.as_staff(fishmonger), database)
}

// For someone who has left. They're signed out and can't sign in, and their rows stay.
export mutation set_disabled(
  fishmonger: Staff,
  edit _db: State,
  edit tx: Tx,
  id: Text,
  is_disabled: Bool,
) {
  if is_disabled {
    members.disable(edit tx, id, members.as_staff(fishmonger), database)
  } else {
    members.enable(edit tx, id, members.as_staff(fishmonger), database)
  }
}
