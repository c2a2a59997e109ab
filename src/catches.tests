// Sharing out a short catch.
import calls { Seen }
import test_tabs { css }
import server/scenarios { checkpoint, wait }
import ../share/amounts { Usd }
import ./helpers/accounts { fishmonger, joined }
import ./helpers/customers { cod_offer, listings, orders_of, place, settled }
import ./helpers/days { friday, next_friday, set_clock, wait_days }
import ./helpers/emails { only_mail }
import ./helpers/fishmongers {
  changing_catch, collect, list_fish, lower_price, mark_cut, mark_ran_out,
}
import ./helpers/markets {
  CodMarket, cod_market, di_is_short, seven_ounces, short_market, with_di_short,
}
import ./helpers/pages { read_page, receipt }
import ./main { play }
import ./offers { Offer }
import ./orders
import ./pickups
import ./prices

with scenarios, test_tabs

fn CodMarket.to_pay(self) -> Usd {
  @flo.send(Server.pickups.list(none)).bags.sum(bag => bag.to_pay)
}

test "an order that doesn't fit is short, and a later, smaller one is served" {
  set_time_limit(2m)
  play(() => {
    (market, since) = (short_market(), checkpoint())
    expect market.fates() == with_di_short and market.to_pay() == 89.06
    expect market.offers() == [none, none, none, seven_ounces, none]
    expect receipt(market.di) == [
      "Nothing to pay",
      "Sold out before your turn",
      "You asked for 2 lb at up to $28.00/lb.",
      "There’s some left. It isn’t held for you, and the first to accept gets it.",
      "Take 7 oz for $10.93",
      "$0.00",
    ]

    wait(20m)
    expect only_mail(since, "di")[..4] == [
      "Cod: sold out before your turn.",
      "  There's some left, so you can ask for 7 oz for $10.93 at the link below. It isn't held for you, and the first to accept gets it.",
      "",
      "To pay at Fish at Market Price: $0.00",
    ]

    for path in ["/cutting", "/pickups"] {
      expect read_page(market.flo, path, ".customer b").sorted() == ["ann", "bo", "ed"]
    }
  })
}

test "the cutting list gives a catch's figures with no names, on screen and in print" {
  set_time_limit(2m)
  play(() => {
    tab = short_market().flo.open_tab("/cutting")
    for is_printing in [false, true] {
      tab.set_printing(is_printing)
      expect tab.is_visible(di_is_short)
      expect tab.texts(css(".customer b")) == ["bo", "ann", "ed"]
    }
  })
}

test "each fish has its own figures, and one with no catch has none" {
  set_time_limit(2m)
  play(() => {
    market = short_market()
    for (name, typed) in [("Hake", CatchForm {}), ("Tuna", CatchForm { pounds: 1 })] {
      fish_id = list_fish(market.flo, name, friday)
      place(market.ann, fish_id, 16, 30.00)
      market.flo.send(Server.prices.post(fish_id, 25.00, typed))
    }

    expect market.flo.open_tab("/cutting").texts(css("section h2, .catch")) == [
      "Cod",
      di_is_short,
      "Hake",
      "Tuna",
      "Nothing is left of the 1 lb catch. No order is short.",
    ]
  })
}

test "a catch that's just enough, or is blank, serves everyone" {
  play(() => {
    market = cod_market()
    market.post(each(89, 9_999 * 16, none))
    expect settled(market.di) == ["32 oz for 50.00"] and market.to_pay() == 139.06
  })
}

test "a catch of an ounce posts the price, and makes no pieces" {
  set_time_limit(2m)
  play(() => {
    market = cod_market()
    market.post(1)
    expect listings()[0].price == 25.00 and market.to_pay() == 0
    expect market.fates() == ["sold out", "sold out", "dropped", "sold out", "sold out"]
    expect market.figures()
      == "1 oz is left of the 1 oz catch. 4 orders are short by 5 lb 9 oz in all."
  })
}

test "a catch of nothing, or of too much, is refused, and no price is posted" {
  play(() => {
    market = cod_market()
    for typed in [
      CatchForm { ounces: 0 },
      CatchForm { pounds: 0 },
      CatchForm { pounds: 9_999, ounces: 1 },
    ] {
      expect market.flo.send(Server.prices.post(market.cod, 25.00, typed)) fails e
        and e.message == "Enter a catch from 1 oz to 9,999 lb, or leave it blank."
    }

    expect listings()[0].price is none and settled(market.ann) == ["waiting"]
  })
}

test "after a lower price, the figures are as if an order that dropped had never been placed" {
  set_time_limit(2m)
  play(() => {
    (market, has_cy) = (cod_market(), each(true, false))
    if not has_cy {
      market.cy.send(Server.orders.withdraw(market.cod, Seen.of(orders_of(market.cy)[0])))
    }

    market.post(64)
    lower_price(market.flo, market.cod, 20.00)
    expect market.figures() == di_is_short
    (whole, part) = (Offer { ounces: 32, cost: 40.00 }, Offer { ounces: 7, cost: 8.75 })
    expect cod_offer(market.bo) == whole and cod_offer(market.di) == part
    if has_cy { expect cod_offer(market.cy) == part }
    expect receipt(market.di)[1..4] == [
      "Sold out before your turn",
      "You asked for 2 lb at up to $28.00/lb.",
      "The price has come down since. It isn’t held for you, and the first to accept gets it.",
    ]

    market.accept(market.bo, whole)
    expect market.figures() == "Nothing is left of the 4 lb catch. 1 order is short by 2 lb."
    expect cod_offer(market.di) is none
    if has_cy { expect cod_offer(market.cy) is none }
    expect market.accept(market.di, part) fails e
      and e.message == "That’s no longer on offer. There isn’t enough left."
  })
}

test "a piece that runs out frees no fish" {
  set_time_limit(2m)
  play(() => {
    market = short_market()
    for ran_out in [true, false] {
      mark_ran_out(market.flo, market.cod, "ed", ran_out)
      expect market.figures() == di_is_short and cod_offer(market.di) == seven_ounces
    }

    expect market.fates() == with_di_short
    collect(market.flo, "ann")
    expect market.figures() == di_is_short
  })
}

test "an offer is still made after a piece runs out, and what's taken can run out too" {
  set_time_limit(2m)
  play(() => {
    set_clock(friday, 10h)
    (flo, ann, bo) = (fishmonger(), joined("ann"), joined("bo"))
    cod = list_fish(flo, "Cod", friday)
    place(ann, cod, 16, 30.00)
    place(bo, cod, 32, 30.00)
    flo.send(Server.prices.post(cod, 25.00, CatchForm(20)))
    mark_ran_out(flo, cod, "ann")

    tab = bo.open_tab("/orders")
    tab.click("Take 4 oz for $6.25")
    tab.close()
    mark_ran_out(flo, cod, "bo")
    expect receipt(bo)[..2] == ["Nothing to pay", "Ran out"]
    expect read_page(flo, "/cutting", ".catch")
      == ["Nothing is left of the 1 lb 4 oz catch. 1 order is short by 1 lb 12 oz."]
  })
}

test "the catch is typed with the price, and a mistake in it is explained" {
  set_time_limit(2m)
  play(() => {
    market = cod_market()
    tab = market.flo.open_tab("/")
    tab.click("Post the price of Cod")
    tab.type("Today’s price", "25")
    for (pounds, ounces, message) in [
      ("", "0", "Enter a catch from 1 oz to 9,999 lb, or leave it blank."),
      ("10000", "", "Enter 0 to 9,999 pounds."),
      ("3", "16", "Enter 0 to 15 ounces."),
    ] {
      tab.type("Pounds", pounds)
      tab.type("Ounces", ounces)
      tab.click("Post at $25.00/lb")
      expect tab.is_visible(message) and listings()[0].price is none
    }

    tab.type("Ounces", "12")
    tab.click("Post at $25.00/lb")
    expect market.figures() == "3 oz is left of the 3 lb 12 oz catch. 1 order is short by 2 lb."
  })
}

// ## Changing the catch

// Who is emailed because of this step, and not before the usual five minutes.
fn emailed_by(step: fn()) -> List<Text> {
  wait(6m)
  since = checkpoint()
  step()
  wait(4m + 50s)
  expect since.outgoing_calls("MAIL").is_empty()
  wait(10m)
  names: List<Text> = ["admin", "ann", "bo", "cy", "di", "ed"]
  names.filter(name => not since.outgoing_calls("MAIL {name}@example.com").is_empty())
}

test "a short order that takes what's left is offered the rest when the catch goes up" {
  set_time_limit(2m)
  play(() => {
    market = short_market()
    tab = market.di.open_tab("/")
    tab.click("Take 7 oz for $10.93")
    tab.close()
    expect market.figures() == "Nothing is left of the 4 lb catch. 1 order is short by 1 lb 9 oz."
    expect receipt(market.di) == [
      "7 oz for $10.93",
      "Part filled",
      "You asked for 2 lb at up to $28.00/lb. There wasn’t enough left for all of it.",
      "$10.93",
    ]

    expect market.change_catch(64, 63) fails e
      and e.message == "The pieces already come to 4 lb, so the catch can’t be less."
    wait(6m)
    since = checkpoint()
    expect emailed_by(() => market.change_catch(64, 96)) == ["di"]
    expect only_mail(since, "di")[1]
      .starts_with("  There's some left, so you can ask for 2 lb for $50.00")
    expect settled(market.di) == ["7 oz for 10.93"]

    market.accept(market.di, Offer { ounces: 32, cost: 50.00 })
    expect market.figures() == "7 oz is left of the 6 lb catch. No order is short."
    expect receipt(market.di)[..3]
      == ["2 lb for $50.00", "Stands", "You asked for 2 lb at up to $28.00/lb."]
  })
}

test "a new catch makes no offer and sends no email for a piece that's been cut" {
  play(() => {
    market = short_market()
    market.accept(market.di, seven_ounces)
    mark_cut(market.flo, market.cod, "di")
    expect emailed_by(() => market.change_catch(64, 96)).is_empty() and cod_offer(market.di) is none
    expect market.accept(market.di, Offer { ounces: 32, cost: 50.00 }) fails e
      and e.message == "That’s no longer on offer. Your fish has already been cut."
  })
}

test "a new catch only emails those whose offer it creates or enlarges" {
  play(() => {
    market = short_market()
    expect emailed_by(() => lower_price(market.flo, market.cod, 20.00)) == ["bo", "cy", "di"]

    // Bo, Cy and Di would each get 7, 16 and 32 oz more, and the pieces come to 57.
    expect emailed_by(() => market.change_catch(64, 57)).is_empty()
    expect emailed_by(() => market.change_catch(57, 60)).is_empty()
    expect emailed_by(() => market.change_catch(60, 64)) == ["bo", "cy", "di"]
    expect emailed_by(() => market.change_catch(64, 64)).is_empty()
    expect emailed_by(() => market.change_catch(64, 73)) == ["cy", "di"]
    expect emailed_by(() => market.change_catch(73, none)) == ["di"]
    expect emailed_by(() => market.change_catch(none, 200)).is_empty()
  })
}

test "a catch only changes on market day, once it has a price, and not by a customer" {
  set_time_limit(2m)
  play(() => {
    market = short_market()
    for day in [friday, next_friday] {
      expect market.flo.send(changing_catch(list_fish(market.flo, "Hake", day), none, 96)) fails e
        and e.message == "A catch can only be changed once its price is posted."
    }

    expect market.di.send(changing_catch(market.cod, 64, 96)) fails e and e.kind is :forbidden
    wait_days(1)
    expect market.di.send(changing_catch(market.cod, 64, 96)) fails e and e.kind is :forbidden
    expect market.change_catch(64, 96) fails e and e.message == "That market day is over."
    expect market.accept(market.di, seven_ounces) fails e
      and e.message == "That’s no longer on offer. Market day is over."
    expect receipt(market.di) == [
      "Nothing to pay",
      "Sold out before your turn",
      "You asked for 2 lb at up to $28.00/lb.",
      "$0.00",
    ]

    tab = market.flo.open_tab("/cutting")
    expect tab.is_visible(di_is_short) and not tab.is_visible("Change the catch of Cod")
  })
}

test "the catch is changed on the cutting list, and not from a screen that's behind" {
  set_time_limit(2m)
  play(() => {
    market = short_market()
    tab = market.flo.open_tab("/cutting")
    tab.click("Change the catch of Cod")
    expect (tab.value("Pounds"), tab.value("Ounces")) == ("4", "0")
    tab.type("Pounds", "3")
    tab.click("Save")
    expect tab.is_visible("The pieces already come to 3 lb 9 oz, so the catch can’t be less.")
    tab.type("Ounces", "9")
    tab.click("Save")
    expect tab.is_visible("Nothing is left of the 3 lb 9 oz catch. 1 order is short by 2 lb.")
    expect market.change_catch(64, 96) fails e and e.code == "changed_elsewhere"

    tab.click("Change the catch of Cod")
    tab.type("Pounds", "")
    tab.type("Ounces", "")
    tab.click("Save")
    expect tab.count(css(".catch")) == 0 and market.fates() == with_di_short
    expect receipt(market.di)[3..5] == ["There’s some left.", "Take 2 lb for $50.00"]
  })
}
