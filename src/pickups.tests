import tasks
import test_tabs { css }
import server/scenarios { wait }
import ./helpers/fishmongers { bag_of, collect, mark_ran_out, post_price, undo_payment }
import ./helpers/markets { BusyMarket, busy_market }
import ./helpers/pages { notices, stats }
import ./main { play }
import ./pickups

test "the counter adds up each customer's fish, and the day's takings" with scenarios, test_tabs {
  play(() => {
    tab = busy_market().flo.open_tab("/pickups")
    expect tab.texts(css(".customer b")) == ["ann", "bo"]
    expect tab.texts(css(".bag .what")) == ["8 oz Cod", "1 lb 4 oz Hake", "1 lb 9 oz Cod"]
    expect tab.texts(css(".to-pay")) == ["$27.50", "$39.06"]
    expect stats(tab) == ["2 customers", "$66.56", "$0.00"]

    tab.click("Hand over to ann")
    tab.click("Paid $27.50")
    expect stats(tab) == ["1 customer", "$39.06", "$27.50"]
    expect tab.texts(css(".to-pay")) == ["$39.06"] and tab.texts(css(".paid")) == ["Paid $27.50"]
    tab.click("Undo the pickup by ann")
    tab.click("Mark it unpaid")
    expect stats(tab) == ["2 customers", "$66.56", "$0.00"]
  })
}

test "a customer is found by their ticket" with scenarios, test_tabs {
  play(() => {
    flo = busy_market().flo
    tab = flo.open_tab("/pickups")
    tab.type("Name or ticket", bag_of(flo, "bo").ticket)
    wait(1s)
    expect tab.texts(css(".customer b")) == ["bo"]
  })
}

test "nobody pays for a piece that ran out, and one that's paid for can't run out" with scenarios {
  play(() => {
    BusyMarket { flo, cod, .. } = busy_market()
    mark_ran_out(flo, cod, "ann")
    for customer in ["ann", "bo"] { collect(flo, customer) }
    expect bag_of(flo, "ann").paid == 15.00
    for ran_out in [true, false] {
      expect mark_ran_out(flo, cod, "bo", ran_out) fails e
        and e.message == "That piece has already been collected."
    }
  })
}

test "a second visit is charged, and undone, by itself" with scenarios {
  play(() => {
    BusyMarket { flo, tuna, .. } = busy_market()
    collect(flo, "ann")
    wait(1h)
    post_price(flo, tuna, 30.00)
    between_visits = bag_of(flo, "ann")
    expect between_visits.to_pay == 30.00 and between_visits.paid == 27.50
    collect(flo, "ann")
    expect bag_of(flo, "ann").paid == 57.50
    undo_payment(flo, "ann")
    expect bag_of(flo, "ann") == between_visits
  })
}

test "if two people hand over the same bag at once, it's only paid for once" with scenarios {
  play(() => {
    flo = busy_market().flo
    handing_over = Server.pickups.hand_over(Seen.of(bag_of(flo, "ann")))
    simulate(only: [], () => {
      replies = tasks.map_index(2, _ => flo.post_call(handing_over))
      expect replies.count(reply => reply.status() == 200) == 1
    })

    expect collect(flo, "ann") fails e and e.message == "ann has nothing left to collect."
  })
}

test "a customer can't see the counter, or say that they've paid" with scenarios {
  play(() => {
    BusyMarket { flo, ann, .. } = busy_market()
    seen = Seen.of(bag_of(flo, "ann"))
    expect ann.send(Server.pickups.list(none)) fails e and e.kind is :forbidden
    expect ann.send(Server.pickups.hand_over(seen)) fails e and e.kind is :forbidden
  })
}

test "a total that changes while the fishmonger is taking it isn't recorded"
    with scenarios, test_tabs {
  play(() => {
    BusyMarket { flo, tuna, .. } = busy_market()
    tab = flo.open_tab("/pickups")
    tab.click("Hand over to ann")
    post_price(flo, tuna, 30.00)
    wait(3s)
    tab.click("Paid $27.50")
    expect notices(tab) == [
      "ann’s payment wasn’t recorded. The pieces that are waiting for them have changed, and now come to $57.50.",
    ]
    expect bag_of(flo, "ann").paid == 0
    expect tab.texts(css(".to-pay")) == ["$57.50", "$39.06"]
  })
}
