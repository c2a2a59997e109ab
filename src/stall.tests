import test_tabs { css }
import server/scenarios { wait }
import ./helpers/accounts { fishmonger, joined }
import ./helpers/customers { place, settled }
import ./helpers/days { friday, wait_days }
import ./helpers/fishmongers { list_fish, lower_price, move_to, post_price }
import ./main { play }
import ./orders
import ./stall

test "customers see the stall's name and where to collect, and its days follow its zone"
    with scenarios, test_tabs {
  play(() => {
    flo = fishmonger()
    (_, tab) = (list_fish(flo, "Cod"), flo.open_tab("/"))
    tab.click("Set up your stall")
    tab.type("Name", "Flo’s Fish")
    tab.type("Where and when to collect", "Pier 4, noon to 6")
    tab.type("Time zone", "Pacific/Honolulu")
    tab.click("Save")
    expect tab.address() == "/" and not tab.is_visible("Set up your stall")

    home = joined("ann").open_tab("/")
    expect home.is_visible("Flo’s Fish") and home.is_visible("Pier 4, noon to 6")
    expect home.texts(css(".day-heading .badge")) == ["tomorrow"]  // It's still Sunday in Hawaii.
  })
}

test "a customer can't change the stall, and nobody can make up a zone" with scenarios {
  play(() => {
    flo = fishmonger()
    saved = flo.send(Server.stall.details())
    moving = Server.stall.update(Edit.of(saved, Details { ..saved, zone: "Atlantis" }))
    expect joined("ann").send(moving) fails e and e.kind is :forbidden
    expect flo.send(moving) fails e and e.message == "There’s no such time zone."
  })
}

test "a new zone can't bring back an order that has lapsed" with scenarios {
  play(() => {
    (flo, ann) = (fishmonger(), joined("ann"))
    place(ann, list_fish(flo, "Cod"), 16, 20.00)
    wait(21h)  // It's now Tuesday at the stall, and still Monday in Hawaii.
    expect move_to(flo, "Pacific/Honolulu") fails e
      and e.message == "That time zone would reopen the market day for Cod. Try again tomorrow."
    wait_days(1)
    move_to(flo, "Pacific/Honolulu")
    expect settled(ann) == ["not landed"]
  })
}

test "a new zone can't end a day that has a fish to price" with scenarios {
  play(() => {
    flo = fishmonger()
    cod = list_fish(flo, "Cod")
    wait(8h)  // It's now noon at the stall, and already Tuesday in Auckland.
    expect move_to(flo, "Pacific/Auckland") fails e
      and e.message == "That time zone would end the market day for Cod. Try again tomorrow."
    post_price(flo, cod, 18.00)
    wait_days(1)
    move_to(flo, "Pacific/Auckland")
  })
}

test "a stall that finds on its first morning that its zone is behind can correct it"
    with scenarios {
  play(() => {
    flo = fishmonger()
    cod = list_fish(flo, "Cod", friday)
    wait_days(3)
    wait(8h)
    expect post_price(flo, cod, 18.00) fails e and e.message.contains("before market day")
    move_to(flo, "Pacific/Auckland")
    post_price(flo, cod, 18.00)
  })
}

test "after its first market, a stall can't bring Friday forward to close the orders early"
    with scenarios {
  play(() => {
    flo = fishmonger()
    post_price(flo, list_fish(flo, "Hake"), 12.00)
    cod = list_fish(flo, "Cod", friday)

    // It's still the same day on Kiritimati, so nothing happens at once.
    wait_days(each(1, 3))
    expect move_to(flo, "Pacific/Kiritimati") fails e
      and e.message
        == "The time zone can only change between markets. Try again once Cod’s day is over."
    expect post_price(flo, cod, 18.00) fails e and e.message.contains("before market day")
    wait_days(5)
    move_to(flo, "Pacific/Kiritimati")
  })
}

test "a new zone can't end an offer early, or bring one back" with scenarios {
  play(() => {
    (flo, ann) = (fishmonger(), joined("ann"))
    cod = list_fish(flo, "Cod")
    place(ann, cod, 16, 20.00)
    post_price(flo, cod, 25.00)
    lower_price(flo, cod, 20.00)

    // At noon it's already Tuesday in Auckland, and after midnight it's still Monday in Hawaii.
    (delay, zone) = each((8h, "Pacific/Auckland"), (21h, "Pacific/Honolulu"))
    wait(delay)
    before = ann.send(Server.orders.mine())
    expect move_to(flo, zone) fails e and e.message.contains("between markets")
    expect ann.send(Server.orders.mine()) == before
  })
}

test "the stall's other details can change during a market" with scenarios {
  play(() => {
    flo = fishmonger()
    post_price(flo, list_fish(flo, "Cod"), 18.00)
    saved = flo.send(Server.stall.details())
    _ = flo.send(Server.stall.update(Edit.of(saved, Details { ..saved, pickup: "Pier 4" })))
    expect flo.send(Server.stall.details()).pickup == "Pier 4"
  })
}
