// Markets that are already under way, for a scene to begin from.
import calls { Seen }
import time { Date }
import server/scenarios { TestClient }
import ../../share/amounts { Catch }
import ../../share/catch_form { CatchForm }
import ../../share/terms { Order }
import ../offers { Offer }
import ../prices
import ./accounts { fishmonger, joined }
import ./customers { changing, cod_offer, orders_of, place, settled }
import ./days { friday, monday, set_clock }
import ./fishmongers { changing_catch, list_fish, post_price }
import ./pages { read_page }

// ## A busy market

pub data BusyMarket {
  flo: TestClient,
  ann: TestClient,
  bo: TestClient,
  cy: TestClient,
  cod: Int,
  tuna: Int,
}

// Cod is $25, so Ann's 8 oz stand, Bo's 2 lb shrink to 25 oz, and Cy's pound drops. Ann also gets
// 20 oz of hake at $12. Her tuna has no price yet.
pub fn busy_market(day: Date = monday) -> BusyMarket {
  (flo, ann, bo, cy) = (fishmonger(), joined("ann"), joined("bo"), joined("cy"))
  (cod, hake, tuna) =
    (list_fish(flo, "Cod", day), list_fish(flo, "Hake", day), list_fish(flo, "Tuna", day))
  place(ann, cod, 8, 30.00)
  place(bo, cod, 32, 20.00, :shrink)
  place(cy, cod, 16, 22.00)
  place(ann, hake, 20, 14.00)
  place(ann, tuna, 16, 40.00)
  post_price(flo, cod, 25.00)
  post_price(flo, hake, 12.00)
  BusyMarket { flo, ann, bo, cy, cod, tuna }
}

// The same market, at 10:00 on Friday.
pub fn friday_market() -> BusyMarket {
  set_clock(friday, 10h)
  busy_market(friday)
}

// ## A market with more orders for cod than there may be fish

pub data CodMarket {
  flo: TestClient,
  ann: TestClient,
  bo: TestClient,
  cy: TestClient,
  di: TestClient,
  ed: TestClient,
  cod: Int,
}

// It's Friday. At $25, Ann stands to get 24 oz, Bo 25, Di 32 and Ed 8, and Cy's order drops.
pub fn cod_market() -> CodMarket {
  set_clock(friday, 10h)
  flo = fishmonger()
  [ann, bo, cy, di, ed] = ["ann", "bo", "cy", "di", "ed"].map(name => joined(name)) else never
  cod = list_fish(flo, "Cod", friday)
  place(ann, cod, 24, 30.00)
  place(bo, cod, 32, 20.00, :shrink)
  place(cy, cod, 16, 22.00)
  place(di, cod, 32, 28.00)
  place(ed, cod, 8, 26.00)
  CodMarket { flo, ann, bo, cy, di, ed, cod }
}

pub fn CodMarket.post(self, catch_ounces: Catch?) {
  @flo.send(Server.prices.post(@cod, 25.00, CatchForm(catch_ounces)))
}

// Cod has been posted with a catch of 4 lb, which leaves Di short and 7 oz over.
pub fn short_market() -> CodMarket {
  market = cod_market()
  market.post(64)
  market
}

pub const with_di_short: List<Text> = [
  "24 oz for 37.50", "25 oz for 39.06", "dropped", "sold out", "8 oz for 12.50",
]

pub const di_is_short = "7 oz is left of the 4 lb catch. 1 order is short by 2 lb."

pub const seven_ounces = Offer { ounces: 7, cost: 10.93 }

// Ann has raised her weight by an ounce, so she and Ed are short, and 7 oz is left.
pub fn two_are_short() -> CodMarket {
  market = cod_market()
  market.change_ann(order => { order.ounces = 25 })
  market.post(64)
  market
}

pub fn CodMarket.change_ann(self, change: fn(edit Order)) {
  was = orders_of(@ann)[0]
  var order = copy was
  change(edit order)
  _ = @ann.send(changing(@cod, was, order))
}

pub fn CodMarket.change_catch(self, was: Catch?, now: Catch?) {
  _ = @flo.send(changing_catch(@cod, was, now))
}

pub fn CodMarket.accept(self, customer: TestClient, offer: Offer) {
  customer.send(Server.offers.accept(@cod, Seen.of(offer)))
}

fn CodMarket.customers(self) -> List<TestClient> { [@ann, @bo, @cy, @di, @ed] }

pub fn CodMarket.fates(self) -> List<Text> { @customers().flat_map(settled) }

pub fn CodMarket.offers(self) -> List<Offer?> { @customers().map(cod_offer) }

// What the cutting list says of each catch.
pub fn CodMarket.figures(self) -> Text { read_page(@flo, "/cutting", ".catch").join("") }
