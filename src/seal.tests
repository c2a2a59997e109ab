// The proofs only cover the exports that they name. These scenes run the whole server in two
// worlds, and then have the outsiders try every route that it has.
import calls { Seen }
import test_tabs
import server/scenarios { anonymous, served_routes, wait }
import server/two_worlds
import ./helpers/accounts { fishmonger, joined }
import ./helpers/customers { a_pound, changing, ordering, place, two_pounds }
import ./helpers/days { friday, monday, wait_days }
import ./helpers/fishmongers { changing_catch, collect, list_fish, lower_price, post_price }
import ./helpers/hard_writes { send_the_hard_writes }
import ./main { play }

with scenarios

test "calling a fish off doesn't tell whether it had orders" {
  set_time_limit(5m)
  two_worlds.run(play, worlds => {
    (flo, ann, bo) = (fishmonger(), joined("ann"), joined("bo"))
    cod = list_fish(flo, "Cod")
    _ = worlds.secretly(
      owner: ann,
      outsiders: [flo, bo, anonymous()],
      () => ann.post_call(ordering(cod, 16, 20.00)),
    )

    flo.send(Server.listing.call_off(cod))
    _ = flo.post_call(Server.prices.post(cod, 18.00))
    post_price(flo, list_fish(flo, "Cod"), 18.00)
    send_the_hard_writes(flo, bo)
  })
}

test "nobody else can tell that an order was changed or withdrawn" {
  set_time_limit(5m)
  two_worlds.run(play, worlds => {
    (flo, ann, bo) = (fishmonger(), joined("ann"), joined("bo"))
    (cod, hake, tuna) =
      (list_fish(flo, "Cod", friday), list_fish(flo, "Hake", friday), list_fish(flo, "Tuna"))
    for fish_id in [cod, hake] { place(ann, fish_id, 16, 20.00) }
    _ = worlds.secretly(owner: ann, outsiders: [flo, bo, anonymous()], () => {
      place(ann, tuna, 16, 20.00)
      for fish_id in [hake, tuna] { ann.send(Server.orders.withdraw(fish_id, Seen.of(a_pound))) }
      ann.post_call(changing(cod, a_pound, two_pounds))
    })

    post_price(flo, tuna, 18.00)
    bo.send(Server.orders.withdraw(hake, Seen.of(a_pound)))
    _ = bo.post_call(changing(cod, two_pounds, a_pound))
    send_the_hard_writes(flo, bo)
  })
}

test "orders stay sealed when their day ends with no price" {
  set_time_limit(5m)
  two_worlds.run(play, worlds => {
    (flo, ann, bo) = (fishmonger(), joined("ann"), joined("bo"))
    cod = list_fish(flo, "Cod")
    _ = worlds.secretly(
      owner: ann,
      outsiders: [flo, bo, anonymous()],
      () => ann.post_call(ordering(cod, 16, 20.00)),
    )

    wait_days(1)
    _ = flo.post_call(Server.prices.post(cod, 18.00))
    _ = (flo.send(Server.cutting.list(monday)), flo.send(Server.pickups.list(monday)))
    _ = bo.post_call(Server.orders.withdraw(cod, Seen.of(a_pound)))
    send_the_hard_writes(flo, bo)
  })
}

test "walking a price down doesn't find the limit of an order that dropped or shrank" {
  set_time_limit(5m)
  two_worlds.run(play, worlds => {
    (flo, ann, bo) = (fishmonger(), joined("ann"), joined("bo"))
    (cod, hake) = (list_fish(flo, "Cod"), list_fish(flo, "Hake"))

    // At $40 she gets a pound of hake in both worlds, and only in the first is she offered more.
    _ = worlds.secretly_either(
      owner: ann,
      outsiders: [flo, bo, anonymous()],
      () => {
        place(ann, cod, 16, 20.00)
        ann.post_call(ordering(hake, 32, 20.00, :shrink))
      },
      () => ann.post_call(ordering(hake, 16, 40.00)),
    )

    steps: [Price] = [20.01, 20.00, 0.01]
    for fish_id in [cod, hake] {
      post_price(flo, fish_id, 40.00)
      for price in steps {
        lower_price(flo, fish_id, price)
        _ = (flo.send(Server.cutting.list(monday)), flo.send(Server.pickups.list(monday)))
        taking = Server.offers.accept(fish_id, Seen.of(offers.Offer { ounces: 16, cost: price }))
        _ = (flo.post_call(taking), bo.post_call(taking))
      }
    }

    collect(flo, "ann")
    send_the_hard_writes(flo, bo)
  })
}

test "with a short catch, a dropped order still looks like no order" {
  set_time_limit(5m)
  two_worlds.run(play, worlds => {
    (flo, ann, bo) = (fishmonger(), joined("ann"), joined("bo"))
    cod = list_fish(flo, "Cod")
    _ = worlds.secretly(
      owner: ann,
      outsiders: [flo, bo, anonymous()],
      () => ann.post_call(ordering(cod, 16, 22.00)),
    )
    place(bo, cod, 32, 28.00)
    flo.send(Server.prices.post(cod, 25.00, CatchForm(7)))
    lower_price(flo, cod, 20.00)
    _ = flo.send(changing_catch(cod, 7, 20))
    bo.send(Server.offers.accept(cod, Seen.of(offers.Offer { ounces: 20, cost: 25.00 })))
    _ = flo.send(Server.cutting.list(monday))
    send_the_hard_writes(flo, bo)
  })
}

test "nobody else can tell whose order is short" {
  set_time_limit(5m)
  two_worlds.run(play, worlds => {
    (flo, ann, bo, cy) = (fishmonger(), joined("ann"), joined("bo"), joined("cy"))
    cod = list_fish(flo, "Cod")
    _ = worlds.secretly_either(
      owner: ann,
      outsiders: [flo, bo, anonymous()],
      () => ann.post_call(ordering(cod, 32, 28.00)),
      () => cy.post_call(ordering(cod, 32, 30.00)),
    )

    place(bo, cod, 8, 28.00)
    flo.send(Server.prices.post(cod, 25.00, CatchForm(16)))
    _ = flo.send(changing_catch(cod, 16, 64))
    _ = flo.send(Server.cutting.list(monday))
    send_the_hard_writes(flo, bo)
  })
}

// The page follows every change, so even a note that nothing has changed would count the orders.
test "a fishmonger's open page is sent no more while orders are coming in" with test_tabs {
  play(() => {
    (flo, ann) = (fishmonger(), joined("ann"))
    (cod, tab) = (list_fish(flo, "Cod"), flo.open_tab("/"))
    wait(5s)
    while_quiet = sent_during(tab, () => {})
    while_ordering = sent_during(tab, () => {
      place(ann, cod, 16, 20.00)
      wait(1s)
      ann.send(Server.orders.withdraw(cod, Seen.of(a_pound)))
    })

    expect while_ordering == while_quiet
    expect sent_during(tab, () => { _ = list_fish(flo, "Hake") }).contains("Hake")
  })
}

// All that the tab receives in four seconds, which begin with this step.
fn sent_during(tab: test_tabs.BrowserTab, step: fn()) -> Text {
  (earlier, end) = (tab.received_text().size, Clock.now() + 4s)
  step()
  wait(end - Clock.now())
  Text(tab.received_text()[earlier..])
}

// If this fails for a new export, prove in seal.stet that it keeps the seal, and then list it here.
test "the proofs have every export, apart from those for accounts" {
  play(() => {
    exports = served_routes().filter_map(((_, path)) => Text(try path.strip_prefix("/_calls/")))
    unproved: [Str] = [
      "account/change_password", "account/is_fishmonger", "account/is_owner", "account/join",
      "account/sign_in", "live", "people/disabled_ids", "people/invite", "people/list",
      "people/set_disabled", "people/set_role", "people/withdraw", "reset/send_link",
      "reset/set_password", "session", "sign_out",
    ]

    expect exports.filter(name => not unproved.has(name)).sorted() == [
      "account/my_name", "board/upcoming", "cutting/list", "cutting/set_cut",
      "cutting/set_ran_out", "histories/list", "listing/add", "listing/call_off",
      "listing/change_note", "listing/suggestions", "offers/accept", "orders/mine", "orders/save",
      "orders/withdraw", "pickups/hand_over", "pickups/list", "pickups/undo_hand_over",
      "prices/change_catch", "prices/lower", "prices/post", "receipts/mine", "stall/details",
      "stall/update", "stall/zones",
    ]
  })
}
