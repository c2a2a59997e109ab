// Offering more fish to those who would now get it.
import tasks
import test_tabs { css }
import server/scenarios { wait }
import ./catches
import ./cutting
import ./helpers/accounts { fishmonger, id_of, joined }
import ./helpers/customers { cod_offer, place, settled }
import ./helpers/days { friday, set_clock, wait_days }
import ./helpers/fishmongers {
  changing_catch, list_fish, lower_price, mark_cut, piece_for, post_price,
}
import ./helpers/markets {
  BusyMarket, busy_market, cod_market, seven_ounces, short_market, two_are_short, with_di_short,
}
import ./helpers/pages { read_page }
import ./main { play }
import ./offers
import ./people

with scenarios, test_tabs

test "a lower price is offered to those who would now get more, and they choose" {
  play(() => {
    BusyMarket { flo, ann, bo, cy, cod, .. } = busy_market()
    expect cod_offer(bo) is none and cod_offer(cy) is none
    lower_price(flo, cod, 22.00)
    expect cod_offer(ann) is none and cod_offer(bo) == Offer { ounces: 29, cost: 39.87 }

    tab = cy.open_tab("/")
    tab.click("Take 1 lb for $22.00")
    expect tab.texts(css(".fish .badge")) == ["Stands"] and cod_offer(cy) is none
    expect flo.open_tab("/cutting").texts(css(".weight"))
      == ["1 lb 9 oz", "1 lb", "8 oz", "1 lb 4 oz"]
  })
}

test "a customer who has become a fishmonger can take an offer on their order" {
  set_time_limit(2m)
  play(() => {
    set_clock(friday, 10h)
    (flo, cy) = (fishmonger(), joined("cy"))
    cod = list_fish(flo, "Cod", friday)
    place(cy, cod, 16, 22.00)
    post_price(flo, cod, 25.00)
    flo.send(Server.people.set_role(id_of(flo, "cy"), :fishmonger))
    lower_price(flo, cod, 22.00)

    tab = cy.open_tab("/")
    tab.click("Take 1 lb for $22.00")
    expect tab.texts(css(".fish .badge")) == ["Stands"]
    expect read_page(flo, "/cutting", ".customer b, .weight, .cost") == ["cy", "1 lb", "$22.00"]
  })
}

test "an offer ends when the piece is cut or the day is over" {
  play(() => {
    BusyMarket { flo, bo, cod, .. } = busy_market()
    lower_price(flo, cod, 20.00)
    accepting = Server.offers.accept(cod, Seen.of(cod_offer(bo) else never))
    if each(true, false) { mark_cut(flo, cod, "bo") } else { wait_days(1) }

    expect bo.send(accepting) fails e and e.message.contains("no longer on offer")
    expect settled(bo) == ["25 oz for 31.25"]
  })
}

test "a piece can't be marked as cut at a weight that has since grown" {
  play(() => {
    BusyMarket { flo, bo, cod, .. } = busy_market()
    lower_price(flo, cod, 20.00)
    as_it_was = piece_for(flo, cod, "bo")
    bo.send(Server.offers.accept(cod, Seen.of(Offer { ounces: 32, cost: 40.00 })))
    expect flo.send(Server.cutting.set_cut(as_it_was, true)) fails e
      and e.code == "changed_elsewhere"
  })
}

test "nobody can make up an offer" {
  play(() => {
    BusyMarket { flo, bo, cod, .. } = busy_market()
    lower_price(flo, cod, 22.00)
    made_up = Server.offers.accept(cod, Seen.of(Offer { ounces: 32, cost: 1.00 }))
    expect bo.send(made_up) fails e and e.code == "changed_elsewhere"
    expect joined("di").send(made_up) fails e and e.message.contains("no longer on offer")
  })
}

// ## When there's only a little left

test "part of an order is only offered if 4 oz is left" {
  set_time_limit(2m)
  play(() => {
    (market, left) = (cod_market(), each(3, 4))
    market.post(57 + left)
    offer: Offer? = if left == 4 { Offer { ounces: 4, cost: 6.25 } } else { none }
    expect market.fates() == with_di_short and market.offers() == [none, none, none, offer, none]
    expect market.figures()
      == "{left} oz is left of the 3 lb {9 + left} oz catch. 1 order is short by 2 lb."
  })
}

test "an offer that has changed is refused with the reason, and changes nothing" {
  play(() => {
    market = short_market()
    market.change_catch(64, 62)
    expect market.accept(market.di, seven_ounces) fails e
      and e.message == "The price or what’s left has changed, so the offer is now 5 oz for $7.81."
    expect market.fates() == with_di_short
  })
}

test "of two who accept an offer at the same moment, one gets it" {
  play(() => {
    market = two_are_short()
    (customers, accepting) =
      ([market.ann, market.ed], Server.offers.accept(market.cod, Seen.of(seven_ounces)))
    simulate(only: [], () => {
      statuses = tasks.map_index(2, i => customers[i].post_call(accepting).status())
      expect statuses.sorted() == [200, 400]
      expect customers.flat_map(settled)
        == statuses.map(status => Text(if status == 200 { "7 oz for 10.93" } else { "sold out" }))
      expect market.flo.send(Server.cutting.list(none)).figures == [
        catches.Figures {
          fish_id: market.cod,
          catch_ounces: 64,
          left: 0,
          short_orders: 2,
          short_ounces: 26,
        },
      ]
    })
  })
}

test "an offer and a smaller catch that race can't both be saved" {
  play(() => {
    market = two_are_short()
    simulate(only: [], () => {
      statuses = tasks.map_index(3, i => match i {
        0 => market.flo.post_call(changing_catch(market.cod, 64, 57)).status()
        1 => market.ann.post_call(Server.offers.accept(market.cod, Seen.of(seven_ounces))).status()
        else =>
          market.ed.post_call(Server.offers.accept(market.cod, Seen.of(seven_ounces))).status()
      })

      expect statuses.sorted() == [200, 400, 400]
      expect market.flo.send(Server.cutting.list(none)).figures[0].left == 0
    })
  })
}

test "a customer who is beaten to an offer is told why" {
  play(() => {
    market = two_are_short()
    tab = market.ann.open_tab("/orders")
    tab.set_network(:late_request(5s))
    tab.click("Take 7 oz for $10.93")
    market.accept(market.ed, seven_ounces)
    wait(8s)
    expect tab.screen().contains("That’s no longer on offer. There isn’t enough left.")
    expect settled(market.ann) == ["sold out"]
  })
}
