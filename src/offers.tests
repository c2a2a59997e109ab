import test_tabs { css }
import server/scenarios
import ./cutting
import ./helpers/accounts { joined }
import ./helpers/customers { cod_offer, settled }
import ./helpers/days { wait_days }
import ./helpers/fishmongers { lower_price, mark_cut, piece_for }
import ./helpers/markets { BusyMarket, busy_market }
import ./main { play }
import ./offers

with scenarios

test "a lower price is offered to those who would now get more, and they choose" with test_tabs {
  play(() => {
    BusyMarket { flo, ann, bo, cy, cod, .. } = busy_market()
    expect cod_offer(bo) is none and cod_offer(cy) is none
    lower_price(flo, cod, 22.00)
    expect cod_offer(ann) is none and cod_offer(bo) == Offer { ounces: 29, cost: 39.87 }

    tab = cy.open_tab("/")
    tab.click("Take 1 lb for $22.00")
    expect tab.texts(css(".fish .badge")) == ["Stands"] and cod_offer(cy) is none
    expect flo.open_tab("/cutting").texts(css(".weight"))
      == ["1 lb 9 oz", "1 lb", "8 oz", "1 lb 4 oz"]
  })
}

test "an offer ends when the piece is cut or the day is over" {
  play(() => {
    BusyMarket { flo, bo, cod, .. } = busy_market()
    lower_price(flo, cod, 20.00)
    accepting = Server.offers.accept(cod, Seen.of(cod_offer(bo) else never))
    if each(true, false) { mark_cut(flo, cod, "bo") } else { wait_days(1) }

    expect bo.send(accepting) fails e and e.message.contains("no longer on offer")
    expect settled(bo) == ["25 oz for 31.25"]
  })
}

test "a piece can't be marked as cut at a weight that has since grown" {
  play(() => {
    BusyMarket { flo, bo, cod, .. } = busy_market()
    lower_price(flo, cod, 20.00)
    as_it_was = piece_for(flo, cod, "bo")
    bo.send(Server.offers.accept(cod, Seen.of(Offer { ounces: 32, cost: 40.00 })))
    expect flo.send(Server.cutting.set_wrapped(as_it_was, true)) fails e
      and e.code == "changed_elsewhere"
  })
}

test "nobody can make up an offer" {
  play(() => {
    BusyMarket { flo, bo, cod, .. } = busy_market()
    lower_price(flo, cod, 22.00)
    made_up = Server.offers.accept(cod, Seen.of(Offer { ounces: 32, cost: 1.00 }))
    expect bo.send(made_up) fails e and e.code == "changed_elsewhere"
    expect joined("di").send(made_up) fails e and e.message.contains("no longer on offer")
  })
}
