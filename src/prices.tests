import calls { Seen }
import tasks
import test_tabs { css }
import server/scenarios { becomes_true, wait }
import ./helpers/accounts { fishmonger, joined }
import ./helpers/customers { listings, ordering, orders_of, place, settled }
import ./helpers/days { friday, wait_days }
import ./helpers/fishmongers { bag_of, collect, list_fish, lower_price, post_price }
import ./helpers/markets { BusyMarket, busy_market }
import ./main { play }
import ./orders
import ./pickups
import ./prices

test "a price makes each of its fish's orders stand, shrink or drop" with scenarios {
  play(() => {
    flo = fishmonger()
    (cod, hake) = (list_fish(flo, "Cod"), list_fish(flo, "Hake"))
    [ann, bo, cy, di, ed] = ["ann", "bo", "cy", "di", "ed"].map(name => joined(name)) else never
    place(ann, cod, 32, 30.00)
    place(bo, cod, 8, 25.00)
    place(cy, cod, 32, 20.00, :shrink)
    place(di, cod, 32, 24.99)
    place(ed, cod, 1, 24.99, :shrink)
    place(ann, hake, 16, 30.00)
    post_price(flo, cod, 25.00)

    expect settled(ann) == ["32 oz for 50.00", "waiting"]
    expect settled(bo) == ["8 oz for 12.50"] and settled(cy) == ["25 oz for 39.06"]
    expect settled(di) == ["dropped"] and settled(ed) == ["dropped"]
  })
}

test "a price is posted once, by a fishmonger, and closes the fish's orders" with scenarios {
  play(() => {
    (flo, ann, bo) = (fishmonger(), joined("ann"), joined("bo"))
    cod = list_fish(flo, "Cod")
    place(ann, cod, 16, 20.00)
    expect post_price(ann, cod, 1.00) fails e and e.kind is :forbidden
    post_price(flo, cod, 18.00)

    expect post_price(flo, cod, 20.00) fails e
      and e.message == "Cod has already been posted at $18.00/lb."
    expect list_fish(flo, "Cod") fails e and e.message.contains("already listed")
    closed = "The price of Cod has been posted, so its orders are closed."
    expect place(bo, cod, 16, 20.00) fails e and e.message == closed
    expect ann.send(Server.orders.withdraw(cod, Seen.of(orders_of(ann)[0]))) fails e
      and e.message == closed
  })
}

test "a price is only posted on market day, and without one the orders lapse" with scenarios {
  play(() => {
    (flo, ann) = (fishmonger(), joined("ann"))
    (cod, hake) = (list_fish(flo, "Cod", friday), list_fish(flo, "Hake", friday))
    place(ann, hake, 16, 20.00)
    wait_days(3)
    expect post_price(flo, cod, 18.00) fails e and e.message.contains("before market day")
    wait_days(1)
    post_price(flo, cod, 18.00)
    expect settled(ann) == ["waiting"]
    wait_days(1)
    expect post_price(flo, hake, 18.00) fails e and e.message == "That market day is over."
    expect settled(ann) == ["not landed"]
  })
}

test "an order that races the price is either settled or refused" with scenarios {
  play(() => {
    (flo, ann) = (fishmonger(), joined("ann"))
    cod = list_fish(flo, "Cod")
    simulate(only: [], () => {
      is_saved = tasks
        .map_index(3, i => match i {
          0 => ann.post_call(ordering(cod, 16, 20.00))
          1 => flo.post_call(Server.prices.post(cod, 18.00))
          else => flo.post_call(Server.prices.post(cod, 19.00))
        })
        .map(reply => reply.status() == 200)

      expect is_saved[1] != is_saved[2]
      price: Price = if is_saved[1] { 18.00 } else { 19.00 }
      expect listings()[0].price == price
      expect settled(ann).join("") == if is_saved[0] { "16 oz for {price}" } else { "" }
    })
  })
}

test "a price and its pieces are saved together, even if the server crashes" with scenarios {
  play(() => {
    (flo, ann) = (fishmonger(), joined("ann"))
    cod = list_fish(flo, "Cod")
    place(ann, cod, 16, 20.00)
    same_call = flo.with_header("idempotency-key", "cod-price")
    _ = simulate(() => same_call.post_call(Server.prices.post(cod, 18.00)))
    post_price(same_call, cod, 18.00)
    expect settled(ann) == ["16 oz for 18.00"]
  })
}

test "a lower price makes what's still to collect cheaper, and changes nothing else"
    with scenarios {
  play(() => {
    BusyMarket { flo, ann, bo, cy, cod, tuna } = busy_market()
    collect(flo, "ann")
    at_old_price = Seen.of(bag_of(flo, "bo"))
    expect lower_price(bo, cod, 1.00) fails e and e.kind is :forbidden
    expect lower_price(flo, tuna, 1.00) fails e and e.message == "Tuna has no price to lower."
    lower_price(flo, cod, 16.00)
    expect settled(ann)[0] == "8 oz for 12.50"
    expect settled(bo) == ["25 oz for 25.00"] and settled(cy) == ["dropped"]
    expect flo.send(Server.pickups.hand_over(at_old_price)) fails e
      and e.code == "changed_elsewhere"
  })
}

// ## Through the page

test "a customer's open page shows each order's fate as the prices are posted"
    with scenarios, test_tabs {
  play(() => {
    (flo, ann) = (fishmonger(), joined("ann"))
    place(ann, list_fish(flo, "Cod"), 24, 20.00)
    place(ann, list_fish(flo, "Hake"), 32, 20.00, :shrink)
    place(ann, list_fish(flo, "Tuna"), 8, 20.00)
    (stall, home) = (flo.open_tab("/"), ann.open_tab("/"))
    expect not home.is_visible("Post the price of Cod") and not stall.is_visible("Order Cod")
    for (name, price) in [("Cod", "18.50"), ("Hake", "25.00"), ("Tuna", "31.00")] {
      stall.click("Post the price of {name}")
      stall.type("Today’s price", price)
      stall.click("Post at ${price}/lb")
    }

    expect becomes_true(
      5s,
      () => home.texts(css(".fish .badge")) == ["Stands", "Shrunk", "Dropped"],
    )
    expect home.texts(css(".tag b")) == ["$18.50", "$25.00", "$31.00"]
    expect home.texts(css(".own-order b"))
      == ["1 lb 8 oz for $27.75", "1 lb 9 oz for $39.06", "Nothing to pay"]
    expect home.is_visible("You asked for 2 lb at up to $20.00/lb.")
    expect not home.is_visible("Change Cod") and not stall.is_visible("Post the price of Cod")
  })
}

test "a customer who is still typing when the price is posted is told so"
    with scenarios, test_tabs {
  play(() => {
    (flo, ann) = (fishmonger(), joined("ann"))
    (cod, tab) = (list_fish(flo, "Cod"), ann.open_tab("/"))
    tab.click("Order Cod")
    tab.type("Pounds", "1")
    tab.type("The most you’d pay", "20")
    post_price(flo, cod, 18.00)
    wait(3s)
    tab.click("Place order")
    expect tab.is_visible("The price of Cod has been posted, so its orders are closed.")
    expect orders_of(ann).is_empty()
  })
}

test "a posted price can be lowered, but not raised" with scenarios, test_tabs {
  play(() => {
    tab = busy_market().flo.open_tab("/")
    tab.click("More for Cod")
    tab.click("Lower the price")
    tab.type("New price", "25.01")
    tab.click("Lower to $25.01/lb")
    expect tab.is_visible("Cod is posted at $25.00/lb, and can only go down.")
    tab.type("New price", "23")
    tab.click("Lower to $23.00/lb")
    expect tab.texts(css(".tag b")) == ["$23.00", "$12.00", "Market"]
  })
}
