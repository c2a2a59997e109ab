import server/scenarios { Checkpoint, checkpoint, set_peer, wait }
import ./helpers/accounts { fishmonger, joined }
import ./helpers/customers { place }
import ./helpers/days { friday, set_clock }
import ./helpers/emails { only_mail }
import ./helpers/fishmongers {
  collect, list_fish, lower_price, mark_ran_out, post_price, undo_payment,
}
import ./helpers/markets { BusyMarket, busy_market, friday_market }
import ./helpers/server { restart }
import ./listing
import ./main { play }

test "several prices make one email for each customer, even across a restart" with scenarios {
  play(() => {
    (_, since) = (busy_market(), checkpoint())
    restart()
    wait(6m)
    expect only_mail(since, "ann")[..5] == [
      "Cod: 8 oz at $25.00/lb, $12.50.",
      "Hake: 1 lb 4 oz at $12.00/lb, $15.00.",
      "Tuna: no price yet, so it isn't in the total.",
      "",
      "To pay at Fish at Market Price: $27.50",
    ]
    expect only_mail(since, "cy")[0] == "Cod: dropped, since it was posted over your limit."
  })
}

test "a customer hears of a fish that's called off, runs out or comes down to their limit"
    with scenarios {
  play(() => {
    BusyMarket { flo, cod, tuna, .. } = busy_market()
    wait(6m)
    since = checkpoint()
    flo.send(Server.listing.call_off(tuna))
    mark_ran_out(flo, cod, "bo")
    lower_price(flo, cod, 22.00)
    wait(6m)
    expect only_mail(since, "ann")[2] == "Tuna: it didn't come in."
    expect only_mail(since, "bo")[0] == "Cod: sorry, we ran out."
    expect only_mail(since, "cy")[1].contains("you can ask for 1 lb")
  })
}

test "an email after a pickup says which fish is already paid for" with scenarios {
  play(() => {
    BusyMarket { flo, tuna, .. } = busy_market()
    wait(6m)
    collect(flo, "ann")
    since = checkpoint()
    post_price(flo, tuna, 30.00)
    wait(6m)
    expect only_mail(since, "ann")[..5] == [
      "Cod: 8 oz at $25.00/lb, $12.50, already paid.",
      "Hake: 1 lb 4 oz at $12.00/lb, $15.00, already paid.",
      "Tuna: 1 lb at $30.00/lb, $30.00.",
      "",
      "To pay at Fish at Market Price: $30.00",
    ]
  })
}

test "calling a fish off a second time emails nobody" with scenarios {
  play(() => {
    BusyMarket { flo, tuna, .. } = busy_market()
    flo.send(Server.listing.call_off(tuna))
    wait(6m)
    since = checkpoint()
    flo.send(Server.listing.call_off(tuna))
    wait(6m)
    expect since.outgoing_calls("MAIL ann@example.com").is_empty()
  })
}

test "five minutes after a payment is undone, its customer is told what they owe" with scenarios {
  play(() => {
    flo = friday_market().flo
    collect(flo, "ann")
    wait(6m)
    set_clock(friday, 23h + 50m)
    since = checkpoint()
    undo_payment(flo, "ann")
    wait(4m + 55s)
    expect since.outgoing_calls("MAIL").is_empty()
    wait(10s)
    expect only_mail(since, "ann").has("To pay at Fish at Market Price: $27.50")
    wait(10m)
    expect since.outgoing_calls("MAIL").size == 1
  })
}

// Returns the moment just before the price is posted.
fn post_for_one_order() -> Checkpoint {
  (flo, ann) = (fishmonger(), joined("ann"))
  cod = list_fish(flo, "Cod")
  place(ann, cod, 16, 20.00)
  since = checkpoint()
  post_price(flo, cod, 18.00)
  since
}

test "the usual wait for an email logs no warning" with scenarios {
  play(() => {
    since = post_for_one_order()
    wait(4m + 55s)
    expect since.outgoing_calls("MAIL").is_empty()
    wait(10s)
    expect only_mail(since, "ann")[0] == "Cod: 1 lb at $18.00/lb, $18.00."
    wait(10m)
    expect not since.was_logged("order_mail")
  })
}

test "an email that can't be sent logs a warning, and goes once the relay is back" with scenarios {
  play(() => {
    since = post_for_one_order()
    set_peer("smtp", :down)
    wait(30m)
    expect since.log_lines().any(line => line.contains("order_mail") and line.contains("is down"))
    set_peer("smtp", :ok)
    wait(15m)
    expect only_mail(since, "ann")[0] == "Cod: 1 lb at $18.00/lb, $18.00."
  })
}

test "each change begins the five minutes again" with scenarios {
  play(() => {
    BusyMarket { flo, tuna, .. } = busy_market()
    since = checkpoint()
    wait(4m)
    post_price(flo, tuna, 30.00)
    wait(4m + 55s)
    expect since.outgoing_calls("MAIL ann@example.com").is_empty()
    wait(10s)
    expect only_mail(since, "ann")[4] == "To pay at Fish at Market Price: $57.50"
  })
}
