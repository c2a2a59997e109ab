// A number for the customer to give at the stall, since two of them may have the same name. It's
// given with the account, so it says nothing of any order.
import sha256
import server/rules
import ./state { State, Ticket, Tickets, database }

const lowest = 1_000

pub fn number(db: State, user_id: Str) -> Text {
  ticket = db.tickets.get(user_id) else panic("every account has a ticket")
  "#{ticket}"
}

// Someone who's invited again keeps the ticket that they have.
pub fn give(edit tickets: Tickets, user_id: Str) {
  claim tickets.differs_only_at(old tickets, user_id)
  claim tickets.row(user_id) is some(ticket) and match (old tickets).row(user_id) {
    some(was) => ticket == was
    none => is_free(old tickets, ticket)
      and if ticket > 9_999 {
        every other in 1_000..=9_999 { not is_free(old tickets, other) }
      }
  }

  if tickets.has(user_id) { return }
  wanted = first_choice(user_id)
  tickets.insert(
    user_id,
    if is_free(tickets, wanted) { wanted } else { next_free(tickets, lowest) },
  )
}

// Earlier releases saved no tickets, and showed everyone this number. So it must stay as it is.
fn first_choice(user_id: Str) -> Ticket {
  claim result <= 9_999

  hash = sha256.sha256(user_id).be32(0) else panic("a hash has more than four bytes")
  lowest + hash % 9_000
}

fn is_free(tickets: Tickets, ticket: Int) -> Bool { tickets.count_by(it => it.number, ticket) == 0 }

fn next_free(tickets: Tickets, from: Ticket) -> Ticket {
  claim is_free(tickets, result) and every other in from..result { not is_free(tickets, other) }

  var ticket: Ticket = from
  while not is_free(tickets, ticket) { ticket += 1 }
  ticket
}

// Call this at the start, before any account is added. If several were shown one number, a customer
// keeps it ahead of a fishmonger, and of someone who has only been invited.
pub fn give_to_older_accounts() {
  older =
    database.members().list().items.filter(member => not database.state().tickets.has(member.id))
  if older.is_empty() { return }
  user_ids = older.sorted_by(member => (member.invited, member.role)).map(member => member.id)
  database.change(rules.no_caller(), (db, _) => give_all(edit db.tickets, user_ids))
}

// The new numbers are handed out last, so that none is one that someone else was shown.
fn give_all(edit tickets: Tickets, user_ids: [Text]) {
  claim only_adds_free(old tickets, tickets)

  for id in user_ids {
    invariant every ticket: Int { holders(tickets, ticket) >= holders(old tickets, ticket) }

    shown = first_choice(id)
    if not tickets.has(id) and is_free(tickets, shown) { tickets.insert(id, shown) }
  }

  var spare: Ticket = lowest
  for id in user_ids {
    invariant every ticket: Int { holders(tickets, ticket) >= holders(old tickets, ticket) }

    if tickets.has(id) { continue }
    spare = next_free(tickets, spare)
    tickets.insert(id, spare)
  }
}

spec fn holders(tickets: Tickets, ticket: Int) -> Int {
  tickets.rows_with(it => it.number, ticket).size()
}

spec fn only_adds_free(before: Tickets, after: Tickets) -> Bool {
  every id: Text {
    after.row(id) == before.row(id)
      or (before.row(id) is none and after.row(id) is some(added) and holders(before, added) == 0)
  }
}
