import test_tabs { css }
import server/scenarios { anonymous, wait }
import ./helpers/accounts { fishmonger, invited, joined }
import ./helpers/customers { a_pound, changing, ordering, orders_of, place, two_pounds }
import ./helpers/days { friday, monday, wait_days }
import ./helpers/fishmongers { list_fish }
import ./helpers/server { restart }
import ./main { play }
import ./orders
import ./people
import ./prices

test "each customer sees and withdraws only their own order" with scenarios {
  play(() => {
    (cod, ann, bo) = (list_fish(fishmonger(), "Cod"), joined("ann"), joined("bo"))
    place(ann, cod, 16, 20.00)
    bo.send(Server.orders.withdraw(cod, Seen.of(a_pound)))
    expect orders_of(ann) == [a_pound] and orders_of(bo).is_empty()
    ann.send(Server.orders.withdraw(cod, Seen.of(a_pound)))
    expect orders_of(ann).is_empty()
  })
}

test "a fishmonger or a visitor can't order, and nor can anyone for an unlisted fish"
    with scenarios {
  play(() => {
    flo = fishmonger()
    cod = list_fish(flo, "Cod")
    expect place(flo, cod, 16, 20.00) fails e and e.kind is :forbidden
    expect place(anonymous(), cod, 16, 20.00) fails e and e.kind is :signed_out
    expect place(joined("ann"), cod + 1, 16, 20.00) fails e and e.kind is :not_found
  })
}

test "an order weighs from an ounce to 50 pounds" with scenarios {
  play(() => {
    (cod, ann) = (list_fish(fishmonger(), "Cod"), joined("ann"))
    for (pounds, ounces) in [(0, 0), (50, 1)] {
      typed = OrderForm { pounds, ounces, limit: 20.00 }
      expect ann.send(Server.orders.save(cod, Edit.of(none, some(typed)))) fails e
        and e.message == "Order from 1 oz to 50 lb."
    }

    place(ann, cod, 800, 20.00)
  })
}

test "a screen that's out of date can't replace or withdraw a newer order" with scenarios {
  play(() => {
    (cod, ann) = (list_fish(fishmonger(), "Cod"), joined("ann"))
    place(ann, cod, 16, 20.00)
    _ = ann.send(changing(cod, a_pound, two_pounds))
    expect place(ann, cod, 8, 20.00) fails e and e.code == "changed_elsewhere"
    expect ann.send(Server.orders.withdraw(cod, Seen.of(a_pound))) fails e
      and e.code == "changed_elsewhere"
    expect orders_of(ann) == [two_pounds]
  })
}

test "orders close when their day has passed" with scenarios {
  play(() => {
    (cod, ann) = (list_fish(fishmonger(), "Cod"), joined("ann"))
    wait_days(1)
    expect place(ann, cod, 16, 20.00) fails e and e.message == "That market day is over."
  })
}

test "an order outlasts a restart" with scenarios {
  play(() => {
    (cod, ann) = (list_fish(fishmonger(), "Cod"), joined("ann"))
    place(ann, cod, 16, 20.00)
    restart()
    expect orders_of(ann) == [a_pound]
  })
}

// ## Through the page

test "a customer places, changes and withdraws an order" with scenarios, test_tabs {
  play(() => {
    (_, ann) = (list_fish(fishmonger(), "Cod"), joined("ann"))
    tab = ann.open_tab("/")
    tab.click("Order Cod")
    tab.type("Pounds", "1")
    tab.type("The most you’d pay", "20")
    tab.click("Place order")
    expect orders_of(ann) == [a_pound]
    expect tab.texts(css(".own-order b, .own-order small"))
      == ["1 lb, up to $20.00/lb", "Canceled if it’s higher. At most $20.00."]

    tab.click("Change Cod")
    tab.type("Ounces", "8")
    tab.click("Shrink it to the same spend")
    tab.click("Save order")
    expect tab.texts(css(".own-order b, .own-order small"))
      == ["1 lb 8 oz, up to $20.00/lb", "Shrinks if it’s higher. At most $30.00."]

    tab.click("Withdraw Cod")
    tab.click("Withdraw it")
    expect tab.is_visible("Order Cod") and orders_of(ann).is_empty()
  })
}

test "the form shows what would happen at other prices" with scenarios, test_tabs {
  play(() => {
    (_, tab) = (list_fish(fishmonger(), "Cod"), joined("ann").open_tab("/"))
    tab.click("Order Cod")
    tab.type("Pounds", "2")
    tab.type("The most you’d pay", "20")
    expect tab.is_visible("You’ll never pay more than $40.00. Try a price:")
    expect tab.is_visible("If it’s $25.00/lb, your order drops and you pay nothing.")
    tab.click("Shrink it to the same spend")
    expect tab.is_visible("If it’s $25.00/lb, you get 1 lb 9 oz for $39.06.")
    tab.type("Try a price", "75")
    expect tab.is_visible("If it’s $15.00/lb, you get 2 lb for $30.00.")
  })
}

test "the form says what loses a place in the queue" with scenarios, test_tabs {
  play(() => {
    (cod, ann, has_ordered) = (list_fish(fishmonger(), "Cod"), joined("ann"), each(false, true))
    if has_ordered { place(ann, cod, 16, 20.00) }
    tab = ann.open_tab("/")
    tab.click(if has_ordered { "Change Cod" } else { "Order Cod" })
    expect tab.has_text(
      css("dialog"),
      "Raising your weight sends you to the back of the queue, and so does withdrawing and ordering again.",
    )
  })
}

test "a mistake in the form is explained" with scenarios, test_tabs {
  play(() => {
    (_, tab) = (list_fish(fishmonger(), "Cod"), joined("ann").open_tab("/"))
    tab.click("Order Cod")
    tab.type("Ounces", "16")
    tab.type("The most you’d pay", "0")
    tab.click("Place order")
    expect tab.is_visible("Enter 0 to 15 ounces.")
      and tab.is_visible("Enter a price from $0.01 to $999.99.")
    tab.type("Ounces", "")
    tab.type("The most you’d pay", "9.50")
    tab.click("Place order")
    expect tab.is_visible("Order from 1 oz to 50 lb.")
  })
}

test "an order goes through on a bad connection" with scenarios, test_tabs {
  play(() => {
    (_, ann) = (list_fish(fishmonger(), "Cod"), joined("ann"))
    tab = ann.open_tab("/")
    tab.click("Order Cod")
    tab.type("Pounds", "1")
    tab.type("The most you’d pay", "20")
    tab.set_network(each(:lost_request(1), :lost_reply(1)))
    tab.click("Place order")
    wait(45s)
    expect orders_of(ann) == [a_pound] and tab.count(css("dialog")) == 0
  })
}

test "a customer who becomes a fishmonger can withdraw their order, but not change it"
    with scenarios, test_tabs {
  play(() => {
    (owner, (ann, ann_id)) = (fishmonger(), invited("ann"))
    place(ann, list_fish(owner, "Cod"), 16, 20.00)
    owner.send(Server.people.set_role(ann_id, :fishmonger))
    tab = ann.open_tab("/")
    expect not tab.is_visible("Change Cod")
    tab.click("Withdraw Cod")
    tab.click("Withdraw it")
    expect orders_of(ann).is_empty() and not tab.is_visible("Order Cod")
  })
}

test "a fish's card offers just what the server would accept" with scenarios, test_tabs {
  set_time_limit(2m)
  play(() => {
    (owner, (ann, ann_id)) = (fishmonger(), invited("ann"))
    (day, has_ordered) = (each(monday, friday), each(false, true))
    cod = list_fish(owner, "Cod", day)
    if has_ordered { place(ann, cod, 16, 20.00) }
    if each(false, true) { owner.send(Server.people.set_role(ann_id, :fishmonger)) }
    if day == monday and each(false, true) { owner.send(Server.prices.post(cod, 18.00)) }

    tab = ann.open_tab("/")
    offered = [
      tab.is_visible(if has_ordered { "Change Cod" } else { "Order Cod" }),
      tab.is_visible("Withdraw Cod"),
      tab.is_visible("Post the price of Cod"),
    ]

    saving = if has_ordered { changing(cod, a_pound, a_pound) } else { ordering(cod, 16, 20.00) }
    expect offered == [
      ann.post_call(saving).status() == 200,
      has_ordered and ann.post_call(Server.orders.withdraw(cod, Seen.of(a_pound))).status() == 200,
      ann.post_call(Server.prices.post(cod, 18.00)).status() == 200,
    ]
  })
}
