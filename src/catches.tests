// Sharing out a short catch. The numbered cases are the owner's.
import calls { Seen }
import test_tabs { BrowserTab, css }
import server/scenarios { TestClient, checkpoint, wait }
import ../share/amounts { Usd }
import ./account { joined }
import ./board { fishmonger, friday, list_fish, listings, set_clock }
import ./cutting { cod_for }
import ./main { play }
import ./offers { Offer, cod_offer }
import ./order_mail { only_mail }
import ./orders { orders_of, place, settled }
import ./pickups { collect }
import ./prices { lower_price }

with scenarios, test_tabs

pub data Line {
  flo: TestClient,
  ann: TestClient,
  bo: TestClient,
  cy: TestClient,
  di: TestClient,
  ed: TestClient,
  cod: Int,
}

// It's Friday. At $25, Ann stands to get 24 oz, Bo 25, Di 32 and Ed 8, and Cy's order drops.
pub fn line_for_cod() -> Line {
  set_clock(friday, 10h)
  flo = fishmonger()
  [ann, bo, cy, di, ed] = ["ann", "bo", "cy", "di", "ed"].map(name => joined(name)) else never
  cod = list_fish(flo, "Cod", friday)
  place(ann, cod, 24, 30.00)
  place(bo, cod, 32, 20.00, :shrink)
  place(cy, cod, 16, 22.00)
  place(di, cod, 32, 28.00)
  place(ed, cod, 8, 26.00)
  Line { flo, ann, bo, cy, di, ed, cod }
}

pub fn Line.post(self, catch_ounces: Catch?) {
  @flo.send(Server.prices.post(@cod, 25.00, CatchForm(catch_ounces)))
}

// Cod has been posted with a catch of 4 lb, which leaves Di short and 7 oz over.
pub fn short_market() -> Line {
  line = line_for_cod()
  line.post(64)
  line
}

fn Line.customers(self) -> List<TestClient> { [@ann, @bo, @cy, @di, @ed] }

pub fn Line.fates(self) -> List<Text> { @customers().flat_map(settled) }

pub fn Line.offers(self) -> List<Offer?> { @customers().map(cod_offer) }

fn Line.to_pay(self) -> Usd {
  @flo.send(Server.pickups.list(none)).bags.sum(bag => bag.to_pay)
}

// What the cutting list says of each catch.
pub fn Line.figures(self) -> Text { @flo.open_tab("/cutting").texts(css(".catch")).join("") }

pub const di_is_short = "The catch is 4 lb. 7 oz is left. 1 order is short by 2 lb."

pub fn receipt(customer: TestClient) -> List<Text> {
  customer.open_tab("/orders").texts(css(".own-order :is(b, .badge, small, p, button), .totals dd"))
}

pub const with_di_short: List<Text> = [
  "24 oz for 37.50", "25 oz for 39.06", "dropped", "sold out", "8 oz for 12.50",
]

pub const seven_ounces = Offer { ounces: 7, cost: 10.93 }

test "case 1: an order that doesn't fit is short, and a later, smaller one is served" {
  play(() => {
    (line, since) = (short_market(), checkpoint())
    expect line.fates() == with_di_short and line.to_pay() == 89.06
    expect line.offers() == [none, none, none, seven_ounces, none]
    expect receipt(line.di) == [
      "Nothing to pay",
      "Sold out before your turn",
      "You asked for 2 lb at up to $28.00/lb.",
      "There’s some left. It isn’t held for you, and the first to accept gets it.",
      "Take 7 oz for $10.93",
      "$0.00",
    ]

    wait(20m)
    expect only_mail(since, "di")[..4] == [
      "Cod: sold out before your turn.",
      "  There's some left, so you can ask for 7 oz for $10.93 at the link below. It isn't held for you, and the first to accept gets it.",
      "",
      "To pay at Fish at Market Price: $0.00",
    ]

    for path in ["/cutting", "/pickups"] {
      expect line.flo.open_tab(path).texts(css(".customer b")).sorted() == ["ann", "bo", "ed"]
    }
  })
}

test "case 1: the cutting list gives the figures with no names, on screen and in print" {
  play(() => {
    tab = short_market().flo.open_tab("/cutting")
    for is_printing in [false, true] {
      tab.set_printing(is_printing)
      expect tab.is_visible(di_is_short)
      expect tab.texts(css(".customer b")) == ["bo", "ann", "ed"]
    }
  })
}

test "each fish has its own figures, and one with no catch has none" {
  play(() => {
    line = short_market()
    for (name, typed) in [("Hake", CatchForm {}), ("Tuna", CatchForm { pounds: 1 })] {
      fish_id = list_fish(line.flo, name, friday)
      place(line.ann, fish_id, 16, 30.00)
      line.flo.send(Server.prices.post(fish_id, 25.00, typed))
    }

    expect line.flo.open_tab("/cutting").texts(css("section h2, .catch")) == [
      "Cod",
      di_is_short,
      "Hake",
      "Tuna",
      "The catch is 1 lb. Nothing is left. No order is short.",
    ]
  })
}

test "case 2: a catch that's just enough, or is blank, serves everyone" {
  play(() => {
    line = line_for_cod()
    line.post(each(89, 9_999 * 16, none))
    expect settled(line.di) == ["32 oz for 50.00"] and line.to_pay() == 139.06
  })
}

test "case 2: part of an order is only offered if 4 oz is left" {
  play(() => {
    (line, left) = (line_for_cod(), each(3, 4))
    line.post(57 + left)
    offer: Offer? = if left == 4 { Offer { ounces: 4, cost: 6.25 } } else { none }
    expect line.fates() == with_di_short and line.offers() == [none, none, none, offer, none]
    expect line.figures().ends_with(". {left} oz is left. 1 order is short by 2 lb.")
  })
}

test "case 2: a catch of an ounce posts the price, and makes no pieces" {
  play(() => {
    line = line_for_cod()
    line.post(1)
    expect listings()[0].price == 25.00 and line.to_pay() == 0
    expect line.fates() == ["sold out", "sold out", "dropped", "sold out", "sold out"]
    expect line.figures()
      == "The catch is 1 oz. 1 oz is left. 4 orders are short by 5 lb 9 oz in all."
  })
}

test "case 2: a catch of nothing, or of too much, is refused, and no price is posted" {
  play(() => {
    line = line_for_cod()
    for typed in [
      CatchForm { ounces: 0 },
      CatchForm { pounds: 0 },
      CatchForm { pounds: 9_999, ounces: 1 },
    ] {
      expect line.flo.send(Server.prices.post(line.cod, 25.00, typed)) fails e
        and e.message == "Enter a catch from 1 oz to 9,999 lb, or leave it blank."
    }

    expect listings()[0].price is none and settled(line.ann) == ["waiting"]
  })
}

pub fn Line.accept(self, customer: TestClient, offer: Offer) {
  customer.send(Server.offers.accept(@cod, Seen.of(offer)))
}

test "case 5: after a lower price, the fishmonger sees just what they would if Cy had never ordered" {
  play(() => {
    (line, has_cy) = (line_for_cod(), each(true, false))
    if not has_cy {
      line.cy.send(Server.orders.withdraw(line.cod, Seen.of(orders_of(line.cy)[0])))
    }

    line.post(64)
    lower_price(line.flo, line.cod, 20.00)
    expect line.figures() == di_is_short
    (whole, part) = (Offer { ounces: 32, cost: 40.00 }, Offer { ounces: 7, cost: 8.75 })
    expect cod_offer(line.bo) == whole and cod_offer(line.di) == part
    if has_cy { expect cod_offer(line.cy) == part }
    expect receipt(line.di)[1..4] == [
      "Sold out before your turn",
      "You asked for 2 lb at up to $28.00/lb.",
      "The price has come down since. It isn’t held for you, and the first to accept gets it.",
    ]

    line.accept(line.bo, whole)
    expect line.figures() == "The catch is 4 lb. Nothing is left. 1 order is short by 2 lb."
    expect cod_offer(line.di) is none
    if has_cy { expect cod_offer(line.cy) is none }
    expect line.accept(line.di, part) fails e
      and e.message == "That’s no longer on offer. There isn’t enough left."
  })
}

test "a dropped order that takes what's left isn't short, and isn't said to have shrunk" {
  play(() => {
    line = short_market()
    lower_price(line.flo, line.cod, 20.00)
    line.accept(line.cy, Offer { ounces: 7, cost: 8.75 })
    expect line.figures() == "The catch is 4 lb. Nothing is left. 1 order is short by 2 lb."
    expect receipt(line.cy)[1..3] == [
      "Part filled",
      "You asked for 1 lb at up to $22.00/lb. The price was higher when it was first posted. There wasn’t enough left for all of it.",
    ]
  })
}

test "case 6: a piece that runs out frees no fish" {
  play(() => {
    line = short_market()
    for ran_out in [true, false] {
      line.flo.send(Server.cutting.set_ran_out(cod_for(line.flo, "ed"), ran_out))
      expect line.figures() == di_is_short and cod_offer(line.di) == seven_ounces
    }

    expect line.fates() == with_di_short
    collect(line.flo, "ann")
    expect line.figures() == di_is_short
  })
}

test "the catch is typed with the price, and a mistake in it is explained" {
  play(() => {
    line = line_for_cod()
    tab = line.flo.open_tab("/")
    tab.click("Post the price of Cod")
    tab.type("Today’s price", "25")
    for (pounds, ounces, message) in [
      ("", "0", "Enter a catch from 1 oz to 9,999 lb, or leave it blank."),
      ("10000", "", "Enter 0 to 9,999 pounds."),
      ("3", "16", "Enter 0 to 15 ounces."),
    ] {
      tab.type("Pounds", pounds)
      tab.type("Ounces", ounces)
      tab.click("Post at $25.00/lb")
      expect tab.is_visible(message) and listings()[0].price is none
    }

    tab.type("Ounces", "12")
    tab.click("Post at $25.00/lb")
    expect line.figures() == "The catch is 3 lb 12 oz. 3 oz is left. 1 order is short by 2 lb."
  })
}
