import server/scenarios { TestClient, checkpoint, kill, last_as_reply, start, wait }
import ./account { joined }
import ./board { fishmonger, list_fish }
import ./main { play }
import ./orders { place }
import ./prices { post_price }
import ./receipts
import ./cutting
import ./pickups

fn ticket_of(customer: TestClient) -> Text { customer.send(Server.receipts.mine()).ticket }

fn has_four_digits(ticket: Str) -> Bool {
  ticket.size == 5 and ticket.strip_prefix("#")?.parse_digits(10) is some(1_000..=9_999)
}

test "400 customers have 400 tickets, each the same everywhere and after a restart" with scenarios {
  set_time_limit(5m)
  play(() => {
    flo = fishmonger()
    cod = list_fish(flo, "Cod")
    var customers = Map<Text, TestClient>()
    for i in 0..400 {
      customer = joined("c{i}")
      place(customer, cod, 16, 20.00)
      customers["c{i}"] = customer
      wait(10s)  // Joining has a rate limit.
    }

    tickets = Map.of(customers.keys(), name => (name, ticket_of(customers[name])))
    expect Set.of(tickets.values()).size == 400
    expect tickets.values().all(has_four_digits)

    since = checkpoint()
    post_price(flo, cod, 18.00)
    kill()
    start([])
    wait(10m)
    (lines, bags) =
      (flo.send(Server.cutting.list(none)).fish[0].lines, flo.send(Server.pickups.list(none)).bags)
    expect lines.size == 400 and lines.all(line => tickets.get(line.customer) == line.ticket)
    expect bags.size == 400 and bags.all(bag => tickets.get(bag.customer) == bag.ticket)
    for name, ticket in tickets {
      expect ticket_of(customers[name]) == ticket
      mail = last_as_reply(since.outgoing_calls("MAIL {name}@example.com"))
      expect mail.contains("Your ticket: {ticket}")
    }
  })
}
