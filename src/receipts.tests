import test_tabs { BrowserTab, css }
import server/scenarios
import ../share/amounts { Price }
import ../share/terms { Order }
import ./helpers/accounts { fishmonger, joined }
import ./helpers/customers { place }
import ./helpers/days { friday, next_friday, wait_days }
import ./helpers/fishmongers { bag_of, collect, list_fish, lower_price, post_price }
import ./helpers/markets { BusyMarket, busy_market }
import ./main { play }

with scenarios, test_tabs

fn totals(tab: BrowserTab) -> List<Text> { tab.texts(css(".totals dt, .totals dd")) }

test "a customer sees the same ticket and total as the counter does" {
  play(() => {
    BusyMarket { flo, ann, .. } = busy_market()
    tab = ann.open_tab("/orders")
    expect tab.is_visible("Ticket {bag_of(flo, "ann").ticket}")
    expect tab.texts(css(".receipt h3")) == ["Cod at $25.00/lb", "Hake at $12.00/lb", "Tuna"]
    expect tab.texts(css(".own-order b"))
      == ["8 oz for $12.50", "1 lb 4 oz for $15.00", "1 lb, up to $40.00/lb"]
    expect totals(tab) == ["To pay so far", "$27.50", "At most, once it’s all priced", "$67.50"]

    tab.click("Withdraw Tuna")
    tab.click("Withdraw it")
    expect totals(tab) == ["To pay at the stall", "$27.50"]
    collect(flo, "ann")
    tab.reload()
    expect totals(tab) == ["Paid", "$27.50"]
  })
}

test "a dropped order says what the price was, and costs nothing" {
  play(() => {
    tab = busy_market().cy.open_tab("/orders")
    expect tab.texts(css(".receipt h3, .own-order .badge")) == ["Cod at $25.00/lb", "Dropped"]
    expect totals(tab) == ["To pay at the stall", "$0.00"]
    expect joined("di").open_tab("/orders").is_visible("No orders coming up")
  })
}

test "an order that dropped before the price came down still says why" {
  play(() => {
    BusyMarket { flo, cy, cod, .. } = busy_market()
    lower_price(flo, cod, 20.00)
    wait_days(1)
    expect cy.open_tab("/orders").texts(css(".receipt h3, .own-order .badge, .own-order small"))
      == [
        "Cod at $20.00/lb",
        "Dropped",
        "You asked for 1 lb at up to $22.00/lb. The price was higher when it was first posted.",
      ]
  })
}

// Orders that stand, shrink or drop, at prices on either side of their limit and at it.
test "whoever got less than the price that's shown would give them is told why" {
  set_time_limit(2m)
  prices: [Price] = [40.00, 20.01, 20.00, 10.00]
  (first, shown) = each((0, 0), (0, 1), (0, 2), (1, 3), (2, 3))
  order = Order { ounces: each(1, 32), limit: 20.00, if_higher: each(:cancel, :shrink) }
  play(() => {
    (flo, ann) = (fishmonger(), joined("ann"))
    cod = list_fish(flo, "Cod")
    place(ann, cod, order.ounces, order.limit, order.if_higher)
    post_price(flo, cod, prices[first])
    if shown != first { lower_price(flo, cod, prices[shown]) }
    wait_days(each(0, 1))

    got = ann.send(Server.orders.mine())[0].outcome.piece()?.ounces
    is_told = ann.open_tab("/orders").has_text(css(".receipt"), "price was higher")
    expect is_told == (got != order.ounces_at(prices[shown]))
  })
}

test "each market day has its own receipt, with the past ones last" {
  play(() => {
    BusyMarket { flo, ann, .. } = busy_market()
    place(ann, list_fish(flo, "Eel", next_friday), 16, 9.00)
    place(ann, list_fish(flo, "Eel", friday), 8, 9.00)
    wait_days(1)
    tab = ann.open_tab("/orders")
    expect tab.texts(css("h2")) == ["Friday, Mar 5", "Friday, Mar 12", "Earlier", "Monday, Mar 1"]
    expect tab.texts(css(".totals dd")) == ["$4.50", "$9.00", "$27.50"]
    expect tab.is_visible("Not landed")
  })
}
