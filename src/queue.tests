// Which orders go to the back of a fish's queue, and which keep their places.
import calls { Seen }
import test_tabs
import server/private_rows { Private }
import server/scenarios
import ../share/catch_form { CatchForm }
import ../share/terms { Order }
import ./helpers/accounts { fishmonger, signed_in }
import ./helpers/customers { a_pound, changing, cod_offer, orders_of, place, settled }
import ./helpers/days { friday, monday, set_clock }
import ./helpers/fishmongers { changing_catch, set_disabled }
import ./helpers/markets {
  CodMarket, cod_market, di_is_short, seven_ounces, two_are_short, with_di_short,
}
import ./helpers/older_data { BeforeQueues, OlderFish, play_on_older_data }
import ./helpers/pages { receipt }
import ./helpers/server { restart }
import ./main { play }
import ./offers { Offer }
import ./orders
import ./prices

with scenarios, test_tabs

const with_ann_last: List<Text> = [
  "sold out", "25 oz for 39.06", "dropped", "32 oz for 50.00", "sold out",
]

test "raising a weight sends an order to the back" {
  set_time_limit(2m)
  play(() => {
    market = two_are_short()
    expect market.fates() == with_ann_last
    expect market.offers() == [seven_ounces, none, none, none, seven_ounces]
    expect market.figures()
      == "7 oz is left of the 4 lb catch. 2 orders are short by 2 lb 1 oz in all."
  })
}

test "an order keeps its place if only its terms change, or its customer is disabled" {
  set_time_limit(2m)
  play(() => {
    market = cod_market()
    is_disabled = each(false, true)
    market.change_ann(order => { order.limit = 35.00 })
    market.change_ann(order => { order.if_higher = :shrink })
    set_disabled(market.flo, "ann", is_disabled)
    market.post(64)
    set_disabled(market.flo, "ann", false)
    expect CodMarket { ..market, ann: signed_in("ann") }.fates() == with_di_short
    expect market.figures() == di_is_short
  })
}

test "a smaller weight keeps its place, and putting it back up loses that" {
  play(() => {
    (market, is_put_back) = (cod_market(), each(false, true))
    market.change_ann(order => { order.ounces = 23 })
    if is_put_back {
      market.change_ann(order => { order.ounces = 24 })
    }

    market.post(64)
    expect settled(market.ann) == [if is_put_back { "sold out" } else { "23 oz for 35.93" }]
  })
}

test "withdrawing and ordering again goes to the back, even if the clock has been set back" {
  play(() => {
    market = cod_market()
    market.ann.send(Server.orders.withdraw(market.cod, Seen.of(orders_of(market.ann)[0])))
    if each(false, true) { set_clock(friday, 9h) }
    place(market.ann, market.cod, 24, 30.00)
    market.post(64)
    expect market.fates() == with_ann_last
  })
}

// ## Older data

const cod = 1
const hake = 2

// Ann and Bo have ordered cod, and `first` has the lower ticket of the two. Ann's hake dropped, and
// its price has since been lowered.
fn play_before_queues(first: Str, scene: fn()) {
  play_on_older_data<BeforeQueues>(customers: ["ann", "bo", "cy"], (db, ids) => {
    db.fish.insert(cod, OlderFish { day: monday, name: "Cod" })
    db.fish.insert(hake, OlderFish { day: monday, name: "Hake", status: :priced(20.00) })
    for name, id in ids {
      db.names.insert(id, name)
      db.tickets.insert(id, if name == "cy" { 1200 } else if name == first { 1500 } else { 2000 })
      if name != "cy" {
        db.orders.insert((cod, id), Private(id, Order { ..a_pound, limit: 25.00 }))
      }

      if name == "ann" { db.orders.insert((hake, id), Private(id, a_pound)) }
    }
  }, scene)
}

test "orders in older data come first, and the lower ticket is served" {
  (first, second) = each(("ann", "bo"), ("bo", "ann"))
  play_before_queues(first, () => {
    customers = [first, second, "cy"].map(name => signed_in(name))
    place(customers[2], cod, 16, 25.00)

    // This isn't more weight, so it keeps its place among them.
    _ = customers[0].send(
      changing(cod, Order { ..a_pound, limit: 25.00 }, Order { ..a_pound, limit: 26.00 })
    )
    restart()
    fishmonger().send(Server.prices.post(cod, 20.00, CatchForm(24)))
    half = Offer { ounces: 8, cost: 10.00 }
    for _ in 0..2 {
      expect customers.map(customer => settled(customer)[0])
        == ["16 oz for 20.00", "sold out", "sold out"]
      expect customers.map(cod_offer) == [none, half, half]
      restart()
    }
  })
}

test "a fish that was priced in older data has no catch, keeps its offers, and can be given one" {
  play_before_queues("ann", () => {
    ann = signed_in("ann")
    expect receipt(ann)[6..8] == ["The price has come down since.", "Take 1 lb for $20.00"]
    _ = fishmonger().send(changing_catch(hake, none, 8))
    expect receipt(ann)[7] == "Take 8 oz for $10.00"
  })
}
