import tasks
import server/scenarios { TestClient, checkpoint, last_as_reply, stored_rows, wait }
import ./cutting
import ./helpers/accounts { fishmonger, id_of, invited, joined, signed_in }
import ./helpers/customers { place }
import ./helpers/emails { mailed_code }
import ./helpers/fishmongers { list_fish, post_price }
import ./helpers/older_data { OnlyNames, play_on_older_data }
import ./helpers/server { restart }
import ./main { play }
import ./people
import ./pickups
import ./receipts

fn ticket_of(customer: TestClient) -> Text { customer.send(Server.receipts.mine()).ticket }

fn has_four_digits(ticket: Str) -> Bool {
  ticket.size == 5 and ticket.strip_prefix("#")?.parse_digits(10) is some(1_000..=9_999)
}

test "400 customers have 400 tickets, each the same everywhere and after a restart" with scenarios {
  set_time_limit(5m)
  play(() => {
    flo = fishmonger()
    cod = list_fish(flo, "Cod")
    var customers = Map<Text, TestClient>()
    for i in 0..400 {
      customer = joined("c{i}")
      place(customer, cod, 16, 20.00)
      customers["c{i}"] = customer
      wait(10s)  // Joining has a rate limit.
    }

    tickets = Map.of(customers.keys(), name => (name, ticket_of(customers[name])))
    expect Set.of(tickets.values()).size == 400
    expect tickets.values().all(has_four_digits)

    since = checkpoint()
    post_price(flo, cod, 18.00)
    restart()
    wait(10m)
    (pieces, bags) =
      (flo.send(Server.cutting.list(none)).fish[0].pieces, flo.send(Server.pickups.list(none)).bags)
    expect pieces.size == 400 and pieces.all(it => tickets.get(it.customer) == it.ticket)
    expect bags.size == 400 and bags.all(bag => tickets.get(bag.customer) == bag.ticket)
    for name, ticket in tickets {
      expect ticket_of(customers[name]) == ticket
      mail = last_as_reply(since.outgoing_calls("MAIL {name}@example.com"))
      expect mail.contains("Your ticket: {ticket}")
    }
  })
}

test "an invitation has a ticket, which stays if it's sent again and goes if it's withdrawn"
    with scenarios {
  play(() => {
    (flo, since) = (fishmonger(), checkpoint())
    inviting = Server.people.invite("ann", "ann@example.com", :customer)
    flo.send(inviting)
    _ = mailed_code("ann", since)
    before = stored_rows("tickets")
    (ann, _) = invited("ann")
    expect has_four_digits(ticket_of(ann)) and stored_rows("tickets") == before

    flo.send(Server.people.invite("bo", "bo@example.com", :customer))
    expect stored_rows("tickets").size == 3
    flo.send(Server.people.withdraw(id_of(flo, "bo")))
    expect stored_rows("tickets") == before
  })
}

test "people who join at once get a ticket each" with scenarios {
  play(() => {
    simulate(only: [], () => {
      given = tasks.map_index(3, i => ticket_of(joined("c{i}")))
      expect Set.of(given).size == 3
    })
  })
}

test "tickets only get a fifth digit while all those with four are taken" {
  set_time_limit(2m)
  var db = State {}
  give_all(edit db.tickets, List.filled_by(8_998, i => "older {i}"))
  for id in ["ann", "bo", "cy", "di"] { give(edit db.tickets, id) }
  expect db.tickets.all().values().sorted() == List.filled_by(9_002, i => 1_000 + i)
  expect number(db, "cy") == "#10000" and number(db, "di") == "#10001"

  freed = number(db, "ann")
  db.tickets.remove("ann")
  give(edit db.tickets, "ed")
  expect number(db, "ed") == freed
}

// ## Older data

fn name_everyone(edit db: OnlyNames, ids: Map<Text, Text>) {
  for name, id in ids { db.names.insert(id, name) }
}

fn older_number(user_id: Str) -> Text {
  "#{1_000 + (sha256.sha256(user_id).be32(0) else never) % 9_000}"
}

test "in older data, one of those who shared a number keeps it, and so does everyone else"
    with scenarios {
  set_time_limit(5m)
  names = List.filled_by(400, i => Text("c{i}"))
  play_on_older_data(fishmongers: names[..200], customers: names[200..], name_everyone, () => {
    people = fishmonger().send(Server.people.list()).filter(person => person.role is not :owner)
    clients = people.map(person => signed_in(person.name))
    given = clients.map(ticket_of)
    expect Set.of(given).size == 400 and given.all(has_four_digits)

    var shown_to = Map<Text, List<Int>>()
    for i, person in people { shown_to.get_or_insert(older_number(person.id), []).push(i) }
    for shown, sharers in shown_to {
      keeper = sharers.first_where(i => given[i] == shown) else panic("nobody kept {shown}")
      if sharers.any(i => people[i].role is :customer) { expect people[keeper].role is :customer }
    }

    // Some number was shared by two customers, and some by a customer and a fishmonger.
    sharing = shown_to.values().map(sharers => sharers.map(i => people[i].role))
    expect sharing.has([:customer, :customer]) and sharing.has([:fishmonger, :customer])

    restart()
    expect clients.map(ticket_of) == given
  })
}
