import calls { Seen }
import tasks
import server/scenarios { TestClient }
import ./account { joined }
import ./board { fishmonger, friday, list_fish, listings, wait_days }
import ./main { play }
import ./orders { ordering, orders_of, place, settled }
import ./prices

pub fn post_price(flo: TestClient, fish_id: Int, price: Price) {
  flo.send(Server.prices.post(fish_id, price))
}

test "a price makes each of its fish's orders stand, shrink or drop" with scenarios {
  play(() => {
    flo = fishmonger()
    (cod, hake) = (list_fish(flo, "Cod"), list_fish(flo, "Hake"))
    [ann, bo, cy, di, ed] = ["ann", "bo", "cy", "di", "ed"].map(name => joined(name)) else never
    place(ann, cod, 32, 30.00)
    place(bo, cod, 8, 25.00)
    place(cy, cod, 32, 20.00, :shrink)
    place(di, cod, 32, 24.99)
    place(ed, cod, 1, 24.99, :shrink)
    place(ann, hake, 16, 30.00)
    post_price(flo, cod, 25.00)

    expect settled(ann) == ["32 oz for 50.00", "waiting"]
    expect settled(bo) == ["8 oz for 12.50"] and settled(cy) == ["25 oz for 39.06"]
    expect settled(di) == ["dropped"] and settled(ed) == ["dropped"]
  })
}

test "a price is posted once, by a fishmonger, and closes the fish's orders" with scenarios {
  play(() => {
    (flo, ann, bo) = (fishmonger(), joined("ann"), joined("bo"))
    cod = list_fish(flo, "Cod")
    place(ann, cod, 16, 20.00)
    expect post_price(ann, cod, 1.00) fails e and e.kind is :forbidden
    post_price(flo, cod, 18.00)

    expect post_price(flo, cod, 20.00) fails e
      and e.message == "Cod has already been posted at $18.00/lb."
    expect list_fish(flo, "Cod") fails e and e.message.contains("already listed")
    closed = "The price of Cod has been posted, so its orders are closed."
    expect place(bo, cod, 16, 20.00) fails e and e.message == closed
    expect ann.send(Server.orders.withdraw(cod, Seen.of(orders_of(ann)[0]))) fails e
      and e.message == closed
  })
}

test "a price is only posted on market day, and without one the orders lapse" with scenarios {
  play(() => {
    (flo, ann) = (fishmonger(), joined("ann"))
    (cod, hake) = (list_fish(flo, "Cod", friday), list_fish(flo, "Hake", friday))
    place(ann, hake, 16, 20.00)
    wait_days(3)
    expect post_price(flo, cod, 18.00) fails e and e.message.contains("before market day")
    wait_days(1)
    post_price(flo, cod, 18.00)
    expect settled(ann) == ["waiting"]
    wait_days(1)
    expect post_price(flo, hake, 18.00) fails e and e.message == "That market day is over."
    expect settled(ann) == ["not landed"]
  })
}

test "an order that races the price is either settled or refused" with scenarios {
  play(() => {
    (flo, ann) = (fishmonger(), joined("ann"))
    cod = list_fish(flo, "Cod")
    simulate(only: [], () => {
      is_saved = tasks
        .map_index(3, i => match i {
          0 => ann.post_call(ordering(cod, 16, 20.00))
          1 => flo.post_call(Server.prices.post(cod, 18.00))
          else => flo.post_call(Server.prices.post(cod, 19.00))
        })
        .map(reply => reply.status() == 200)

      expect is_saved[1] != is_saved[2]
      price: Price = if is_saved[1] { 18.00 } else { 19.00 }
      expect listings()[0].status == :priced(price)
      expect settled(ann).join("") == if is_saved[0] { "16 oz for {price}" } else { "" }
    })
  })
}

test "a price and its cuts are saved together, even if the server crashes" with scenarios {
  play(() => {
    (flo, ann) = (fishmonger(), joined("ann"))
    cod = list_fish(flo, "Cod")
    place(ann, cod, 16, 20.00)
    same_call = flo.with_header("idempotency-key", "cod-price")
    _ = simulate(() => same_call.post_call(Server.prices.post(cod, 18.00)))
    post_price(same_call, cod, 18.00)
    expect settled(ann) == ["16 oz for 18.00"]
  })
}
