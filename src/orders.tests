import calls { ExportCall }
import server/scenarios { TestClient, anonymous, kill, start }
import ../share/amounts { Ounces, Price }
import ../share/terms { IfHigher }
import ./account { joined }
import ./board { fishmonger, list_fish, wait_days }
import ./main { play }
import ./orders

pub fn ordering(
  fish_id: Int,
  ounces: Ounces,
  limit: Price,
  if_higher: IfHigher = :cancel,
) -> ExportCall<OrderForm?> {
  Server.orders.save(fish_id, Edit.of(none, some(OrderForm(Order { ounces, limit, if_higher }))))
}

pub fn place(
  customer: TestClient,
  fish_id: Int,
  ounces: Ounces,
  limit: Price,
  if_higher: IfHigher = :cancel,
) {
  _ = customer.send(ordering(fish_id, ounces, limit, if_higher))
}

pub fn orders_of(customer: TestClient) -> List<Order> {
  customer.send(Server.orders.mine()).map(own => own.order)
}

const a_pound = Order { ounces: 16, limit: 20.00, if_higher: :cancel }
const two_pounds = Order { ..a_pound, ounces: 32 }

fn changing(fish_id: Int, was: Order, now: Order) -> ExportCall<OrderForm?> {
  Server.orders.save(fish_id, Edit.of(some(OrderForm(was)), some(OrderForm(now))))
}

test "each customer sees and withdraws only their own order" with scenarios {
  play(() => {
    (cod, ann, bo) = (list_fish(fishmonger(), "Cod"), joined("ann"), joined("bo"))
    place(ann, cod, 16, 20.00)
    bo.send(Server.orders.withdraw(cod, Seen.of(a_pound)))
    expect orders_of(ann) == [a_pound] and orders_of(bo).is_empty()
    ann.send(Server.orders.withdraw(cod, Seen.of(a_pound)))
    expect orders_of(ann).is_empty()
  })
}

test "a fishmonger or a visitor can't order, and nor can anyone for an unlisted fish"
    with scenarios {
  play(() => {
    flo = fishmonger()
    cod = list_fish(flo, "Cod")
    expect place(flo, cod, 16, 20.00) fails e and e.kind is :forbidden
    expect place(anonymous(), cod, 16, 20.00) fails e and e.kind is :signed_out
    expect place(joined("ann"), cod + 1, 16, 20.00) fails e and e.kind is :not_found
  })
}

test "an order weighs from an ounce to 50 pounds" with scenarios {
  play(() => {
    (cod, ann) = (list_fish(fishmonger(), "Cod"), joined("ann"))
    for (pounds, ounces) in [(0, 0), (50, 1)] {
      typed = OrderForm { pounds, ounces, limit: 20.00 }
      expect ann.send(Server.orders.save(cod, Edit.of(none, some(typed)))) fails e
        and e.message == "Order from 1 oz to 50 lb."
    }

    place(ann, cod, 800, 20.00)
  })
}

test "a screen that's out of date can't replace or withdraw a newer order" with scenarios {
  play(() => {
    (cod, ann) = (list_fish(fishmonger(), "Cod"), joined("ann"))
    place(ann, cod, 16, 20.00)
    _ = ann.send(changing(cod, a_pound, two_pounds))
    expect place(ann, cod, 8, 20.00) fails e and e.code == "changed_elsewhere"
    expect ann.send(Server.orders.withdraw(cod, Seen.of(a_pound))) fails e
      and e.code == "changed_elsewhere"
    expect orders_of(ann) == [two_pounds]
  })
}

test "orders close when their day has passed" with scenarios {
  play(() => {
    (cod, ann) = (list_fish(fishmonger(), "Cod"), joined("ann"))
    wait_days(1)
    expect place(ann, cod, 16, 20.00) fails e and e.message == "That market day is over."
  })
}

test "an order outlasts a restart" with scenarios {
  play(() => {
    (cod, ann) = (list_fish(fishmonger(), "Cod"), joined("ann"))
    place(ann, cod, 16, 20.00)
    kill()
    start([])
    expect orders_of(ann) == [a_pound]
  })
}
