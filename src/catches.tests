// Sharing out a short catch. The numbered cases are the owner's.
import calls { Seen }
import test_tabs { BrowserTab, css }
import server/scenarios { TestClient, checkpoint, wait }
import ../share/amounts { Usd }
import ./account { joined }
import ./board { fishmonger, friday, list_fish, listings, set_clock }
import ./main { play }
import ./offers { Offer, cod_offer }
import ./order_mail { only_mail }
import ./orders { place, settled }
import ./pickups
import ./prices

with scenarios, test_tabs

pub data Line {
  flo: TestClient,
  ann: TestClient,
  bo: TestClient,
  cy: TestClient,
  di: TestClient,
  ed: TestClient,
  cod: Int,
}

// It's Friday. At $25, Ann stands to get 24 oz, Bo 25, Di 32 and Ed 8, and Cy's order drops.
pub fn line_for_cod() -> Line {
  set_clock(friday, 10h)
  flo = fishmonger()
  [ann, bo, cy, di, ed] = ["ann", "bo", "cy", "di", "ed"].map(name => joined(name)) else never
  cod = list_fish(flo, "Cod", friday)
  place(ann, cod, 24, 30.00)
  place(bo, cod, 32, 20.00, :shrink)
  place(cy, cod, 16, 22.00)
  place(di, cod, 32, 28.00)
  place(ed, cod, 8, 26.00)
  Line { flo, ann, bo, cy, di, ed, cod }
}

pub fn Line.post(self, catch_ounces: Catch?) {
  @flo.send(Server.prices.post(@cod, 25.00, CatchForm(catch_ounces)))
}

// Cod has been posted with a catch of 4 lb, which leaves Di short and 7 oz over.
pub fn short_market() -> Line {
  line = line_for_cod()
  line.post(64)
  line
}

fn Line.customers(self) -> List<TestClient> { [@ann, @bo, @cy, @di, @ed] }

pub fn Line.fates(self) -> List<Text> { @customers().flat_map(settled) }

pub fn Line.offers(self) -> List<Offer?> { @customers().map(cod_offer) }

fn Line.to_pay(self) -> Usd {
  @flo.send(Server.pickups.list(none)).bags.sum(bag => bag.to_pay)
}

pub fn receipt(customer: TestClient) -> List<Text> {
  customer.open_tab("/orders").texts(css(".own-order :is(b, .badge, small, p, button), .totals dd"))
}

pub const with_di_short: List<Text> = [
  "24 oz for 37.50", "25 oz for 39.06", "dropped", "sold out", "8 oz for 12.50",
]

pub const seven_ounces = Offer { ounces: 7, cost: 10.93 }

test "case 1: an order that doesn't fit is short, and a later, smaller one is served" {
  play(() => {
    (line, since) = (short_market(), checkpoint())
    expect line.fates() == with_di_short and line.to_pay() == 89.06
    expect line.offers() == [none, none, none, seven_ounces, none]
    expect receipt(line.di) == [
      "Nothing to pay",
      "Sold out before your turn",
      "You asked for 2 lb at up to $28.00/lb.",
      "There’s some left. It isn’t held for you, and the first to accept gets it.",
      "Take 7 oz for $10.93",
      "$0.00",
    ]

    wait(20m)
    expect only_mail(since, "di")[..4] == [
      "Cod: sold out before your turn.",
      "  There's some left, so you can ask for 7 oz for $10.93 at the link below. It isn't held for you, and the first to accept gets it.",
      "",
      "To pay at Fish at Market Price: $0.00",
    ]

    for path in ["/cutting", "/pickups"] {
      expect line.flo.open_tab(path).texts(css(".customer b")).sorted() == ["ann", "bo", "ed"]
    }
  })
}

test "case 2: a catch that's just enough, or is blank, serves everyone" {
  play(() => {
    line = line_for_cod()
    line.post(each(89, 9_999 * 16, none))
    expect settled(line.di) == ["32 oz for 50.00"] and line.to_pay() == 139.06
  })
}

test "case 2: part of an order is only offered if 4 oz is left" {
  play(() => {
    (line, left) = (line_for_cod(), each(3, 4))
    line.post(57 + left)
    offer: Offer? = if left == 4 { Offer { ounces: 4, cost: 6.25 } } else { none }
    expect line.fates() == with_di_short and line.offers() == [none, none, none, offer, none]
  })
}

test "case 2: a catch of an ounce posts the price, and makes no pieces" {
  play(() => {
    line = line_for_cod()
    line.post(1)
    expect listings()[0].price == 25.00 and line.to_pay() == 0
    expect line.fates() == ["sold out", "sold out", "dropped", "sold out", "sold out"]
  })
}

test "case 2: a catch of nothing, or of too much, is refused, and no price is posted" {
  play(() => {
    line = line_for_cod()
    for typed in [
      CatchForm { ounces: 0 },
      CatchForm { pounds: 0 },
      CatchForm { pounds: 9_999, ounces: 1 },
    ] {
      expect line.flo.send(Server.prices.post(line.cod, 25.00, typed)) fails e
        and e.message == "Enter a catch from 1 oz to 9,999 lb, or leave it blank."
    }

    expect listings()[0].price is none and settled(line.ann) == ["waiting"]
  })
}
