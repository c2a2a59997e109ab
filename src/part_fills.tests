// Whether a small piece is put down to the price or to the catch.
import calls { Seen }
import test_tabs
import server/private_rows { Private }
import server/scenarios { TestClient }
import ../share/amounts { Catch, Ounces, Price, Usd }
import ../share/catch_form { CatchForm }
import ./helpers/accounts { fishmonger, joined, signed_in }
import ./helpers/customers { place }
import ./helpers/days { friday, monday, set_clock }
import ./helpers/fishmongers { changing_catch, collect, list_fish, lower_price, mark_cut }
import ./helpers/markets { short_market }
import ./helpers/older_data { BeforePartFills, OlderPiece, play_on_older_data }
import ./helpers/pages { read_page, receipt, words_for }
import ./helpers/server { restart }
import ./main { play }
import ./model/driver { Driver }
import ./model/plain_model { Model, position }
import ./model/steps { Haul, Kind, Level, Terms, Who }
import ./offers { Offer }
import ./prices
import ./state { Fish }

with scenarios, test_tabs

// Bo has ordered 2 lb at up to $20, to shrink.
data BosMarket { flo: TestClient, bo: TestClient, cod: Int }

fn BosMarket.new(price: Price, catch_ounces: Catch) -> BosMarket {
  set_clock(friday, 10h)
  (flo, bo) = (fishmonger(), joined("bo"))
  cod = list_fish(flo, "Cod", friday)
  place(bo, cod, 32, 20.00, :shrink)
  flo.send(Server.prices.post(cod, price, CatchForm(catch_ounces)))
  BosMarket { flo, bo, cod }
}

fn BosMarket.accept(self, ounces: Ounces, cost: Usd) {
  @bo.send(Server.offers.accept(@cod, Seen.of(Offer { ounces, cost })))
}

const asked = "You asked for 2 lb at up to $20.00/lb."
const not_enough = "{asked} There wasn’t enough left for all of it."
const was_higher = "{asked} The price was higher when it was first posted."

test "a shrunken order that takes what's left is part filled, until it gets the rest" {
  set_time_limit(2m)
  play(() => {
    market = BosMarket(25.00, 29)
    expect words_for(market.bo) == ["1 lb 9 oz for $39.06", "Shrunk", asked]
    lower_price(market.flo, market.cod, 20.00)
    market.accept(29, 36.25)
    for _ in 0..2 {
      expect words_for(market.bo) == ["1 lb 13 oz for $36.25", "Part filled", not_enough]
      expect read_page(market.flo, "/cutting", ".catch")
        == ["Nothing is left of the 1 lb 13 oz catch. No order is short."]
      restart()
    }

    _ = market.flo.send(changing_catch(market.cod, 29, 32))
    expect words_for(market.bo)[1] == "Part filled"
    market.accept(32, 40.00)
    expect words_for(market.bo) == ["2 lb for $40.00", "Stands", asked]
  })
}

test "a part-filled piece still says why once it's ready, and once it's collected" {
  set_time_limit(2m)
  play(() => {
    market = BosMarket(25.00, 29)
    lower_price(market.flo, market.cod, 20.00)
    market.accept(29, 36.25)
    mark_cut(market.flo, market.cod, "bo")
    expect words_for(market.bo) == ["1 lb 13 oz for $36.25", "Ready", not_enough]
    collect(market.flo, "bo")
    expect words_for(market.bo) == ["1 lb 13 oz for $36.25", "Collected", not_enough]
  })
}

test "an offer that's cut down is part filled, even while the price is over the limit" {
  set_time_limit(2m)
  play(() => {
    market = BosMarket(32.00, 25)
    lower_price(market.flo, market.cod, 22.00)
    market.accept(25, 34.37)
    expect words_for(market.bo) == ["1 lb 9 oz for $34.37", "Part filled", not_enough]
  })
}

test "an offer that just fits is shrunk, and stays so when the price comes down" {
  set_time_limit(2m)
  play(() => {
    market = BosMarket(25.00, 29)
    lower_price(market.flo, market.cod, 22.00)
    market.accept(29, 39.87)
    expect words_for(market.bo) == ["1 lb 13 oz for $39.87", "Shrunk", asked]
    lower_price(market.flo, market.cod, 20.00)
    expect words_for(market.bo) == ["1 lb 13 oz for $36.25", "Shrunk", was_higher]
  })
}

test "a dropped order that takes what's left isn't short, and isn't said to have shrunk" {
  set_time_limit(2m)
  play(() => {
    market = short_market()
    lower_price(market.flo, market.cod, 20.00)
    market.accept(market.cy, Offer { ounces: 7, cost: 8.75 })
    expect market.figures() == "Nothing is left of the 4 lb catch. 1 order is short by 2 lb."
    expect receipt(market.cy)[1..3] == [
      "Part filled",
      "You asked for 1 lb at up to $22.00/lb. There wasn’t enough left for all of it.",
    ]
  })
}

// ## Against the model

fn check_words(driver: Driver, model: Model, who: Who) {
  row = model.rows[position(who, :cod)]
  if row.ounces == 0 { return }
  [_, badge, why] = words_for(driver.customers[Int(who)]) else never
  is_small = row.ounces < (row.order?.ounces else 0)
  would_get = row.ounces_at(model.fish[Int(Kind.cod)].cents else 0)
  expect badge
    == if row.is_part_filled { "Part filled" } else if is_small { "Shrunk" } else { "Stands" }
  expect why.contains("There wasn’t enough left") == row.is_part_filled
  expect why.contains("The price was higher") == (not row.is_part_filled and would_get > row.ounces)
}

test "a piece is part filled just when its latest offer was cut down to what was left" (
  bos_terms: Terms,
  first_haul: Haul,
  rounds: [(Level, Haul, Who); 3],
) {
  set_time_limit(5m)
  play(() => {
    var driver = Driver(), model = Model {}
    driver.follow(edit model, [
      :order(:ann, :cod, :thrifty),
      :order(:bo, :cod, bos_terms),
      :post(:cod, :high, first_haul),
    ])
    for (level, haul, taker) in rounds {
      driver.follow(edit model, [
        :lower(:cod, level),
        :change_catch(:cod, haul),
        :take_offer(taker, :cod),
      ])
      for who in Who.all { check_words(driver, model, who) }
    }
  })
}

// ## Older data

// Each fish was posted at $25 and lowered to Bo's limit, and he has taken what was left of it.
table Taken | order: Order | ounces: Ounces                                | stood_to_get: Ounces? {
  // He would also have this if it had been lowered to $22 on the way.
  unclear   | Order { ounces: 32, limit: 20.00, if_higher: :shrink } | 29  | none
  short     | Order { ounces: 32, limit: 20.00, if_higher: :shrink } | 20  | 25
  dropped   | Order { ounces: 32, limit: 20.00, if_higher: :cancel } | 29  | none

  // A cent over his limit would get him 796 oz.
  no_price  | Order { ounces: 800, limit: 2.00, if_higher: :shrink } | 798 | none
}

fn what_bo_took(edit db: BeforePartFills, ids: Map<Text, Text>) {
  bo = ids["bo"]
  db.names.insert(bo, "bo")
  for i, taken in Taken.all {
    db.fish.insert(i + 1, Fish {
      day: monday,
      name: taken.name,
      note: "",
      status: :priced(taken.order.limit),
      catch_ounces: taken.ounces,
      first_price: 25.00,
    })

    db.orders.insert((i + 1, bo), Private(bo, taken.order))
    db.cuts.insert((i + 1, bo), OlderPiece { ounces: taken.ounces })
    if taken.stood_to_get is some(ounces) { db.shorts.insert((i + 1, bo), ounces) }
  }
}

test "a piece in older data keeps its words, unless only the catch can account for it" {
  set_time_limit(2m)
  play_on_older_data(customers: ["bo"], what_bo_took, () => {
    expect words_for(signed_in("bo")) == [
      "1 lb 13 oz for $36.25",
      "Shrunk",
      was_higher,
      "1 lb 4 oz for $25.00",
      "Part filled",
      not_enough,
      "1 lb 13 oz for $36.25",
      "Part filled",
      not_enough,
      "49 lb 14 oz for $99.75",
      "Part filled",
      "You asked for 50 lb at up to $2.00/lb. There wasn’t enough left for all of it.",
    ]
  })
}
