// Orders, Latest and Missed on the People page: what's counted for each person, and who may see it.
import calls { Seen }
import test_tabs { BrowserTab, css }
import time { Date }
import server/scenarios { TestClient, anonymous, checkpoint, wait }
import ../share/terms { Order }
import ./helpers/accounts { fishmonger, id_of, joined, signed_in }
import ./helpers/customers { changing, place }
import ./helpers/days { friday, next_friday, saturday, set_clock }
import ./helpers/fishmongers {
  collect, history_of, list_fish, lower_price, mark_cut, mark_ran_out, post_price, set_disabled,
  undo_payment,
}
import ./helpers/markets { BusyMarket, CodMarket, friday_market, short_market }
import ./helpers/older_data { BeforeTickets, OlderFish, OlderPiece, play_on_older_data }
import ./helpers/server { restart }
import ./histories
import ./listing
import ./main { play }
import ./offers { Offer }
import ./people
import ./state { Payment }

with scenarios, test_tabs

test "an order isn't counted if it has no price yet, is called off, lapses or drops" {
  play(() => {
    BusyMarket { flo, bo, .. } = friday_market()
    (eel, sole) = (list_fish(flo, "Eel", friday), list_fish(flo, "Sole", next_friday))
    for fish_id in [eel, sole] { place(bo, fish_id, 16, 30.00) }
    flo.send(Server.listing.call_off(eel))
    expect history_of(flo, "ann") == History { orders: 2, latest: friday }
    expect history_of(flo, "bo") == History { orders: 1, latest: friday }

    set_clock(saturday, 10h)
    expect history_of(flo, "ann") == History { orders: 2, latest: friday, missed: 2, to_pay: 27.50 }
    expect history_of(flo, "bo") == History { orders: 1, latest: friday, missed: 1, to_pay: 39.06 }
    expect not flo.send(Server.histories.list()).has(id_of(flo, "cy"))
  })
}

test "an order that's sold out only counts once it takes an offer, and at that weight" {
  play(() => {
    CodMarket { flo, di, cod, .. } = short_market()
    expect not flo.send(Server.histories.list()).has(id_of(flo, "di"))
    di.send(Server.offers.accept(cod, Seen.of(Offer { ounces: 7, cost: 10.93 })))
    set_clock(saturday, 10h)
    expect history_of(flo, "di") == History { orders: 1, latest: friday, missed: 1, to_pay: 10.93 }
  })
}

test "a piece that's posted after its customer has been is the only one that they miss" {
  play(() => {
    BusyMarket { flo, tuna, .. } = friday_market()
    collect(flo, "ann")
    post_price(flo, tuna, 30.00)
    lower_price(flo, tuna, 29.00)
    set_clock(saturday, 10h)
    expect history_of(flo, "ann") == History { orders: 3, latest: friday, missed: 1, to_pay: 29.00 }
  })
}

test "the latest day is the last to come, and not the last to be listed" {
  play(() => {
    BusyMarket { flo, ann, .. } = friday_market()
    (sole, eel) = (list_fish(flo, "Sole", next_friday), list_fish(flo, "Eel", saturday))
    for (fish_id, day) in [(eel, saturday), (sole, next_friday)] {
      place(ann, fish_id, 16, 30.00)
      set_clock(day, 10h)
      post_price(flo, fish_id, 10.00)
    }

    expect history_of(flo, "ann")
      == History { orders: 4, latest: next_friday, missed: 3, to_pay: 37.50 }
  })
}

test "a customer and a visitor are refused the figures" {
  play(() => {
    ann = friday_market().ann
    expect ann.send(Server.histories.list()) fails e and e.kind is :forbidden
    expect anonymous().send(Server.histories.list()) fails e and e.kind is :signed_out
  })
}

// ## Through the page

data RegularsMarket {
  flo: TestClient,
  ann: TestClient,
  bo: TestClient,
  cy: TestClient,
  cod: Int,
  hake: Int,
}

fn take_orders() -> RegularsMarket {
  set_clock(friday, 10h)
  flo = fishmonger()
  [ann, bo, cy, _] = ["ann", "bo", "cy", "di"].map(name => joined(name)) else never
  (cod, hake) = (list_fish(flo, "Cod", friday), list_fish(flo, "Hake", friday))
  place(ann, cod, 24, 30.00)
  place(ann, hake, 8, 30.00)
  place(bo, cod, 32, 30.00)
  place(cy, cod, 16, 30.00)
  RegularsMarket { flo, ann, bo, cy, cod, hake }
}

fn RegularsMarket.post(self) {
  post_price(@flo, @cod, 25.00)
  post_price(@flo, @hake, 15.00)
}

fn posted_market() -> RegularsMarket {
  market = take_orders()
  market.post()
  market
}

fn sell_cod(flo: TestClient, customer: TestClient, day: Date) {
  cod = list_fish(flo, "Cod", day)
  place(customer, cod, 16, 30.00)
  set_clock(day, 10h)
  post_price(flo, cod, 20.00)
}

fn names(tab: BrowserTab) -> List<Text> { tab.texts(css("tbody tr > :nth-child(1)")) }

// Their Orders, Latest and Missed, once an open page has had time to catch up.
fn figures(tab: BrowserTab, name: Str) -> Text {
  wait(3s)
  row = (names(tab).find(name) else panic("not listed")) + 1
  tab.texts(css("tbody tr:nth-child({row}) > *"))[3..6].join(" | ")
}

// The names from the lowest, and then from the highest.
fn sorted_by(tab: BrowserTab, column: Str) -> (List<Text>, List<Text>) {
  wait(3s)
  tab.click(column)
  rising = names(tab)
  tab.click(column)
  (rising, names(tab))
}

test "each fish is one order, however often it was changed" {
  play(() => {
    market = take_orders()
    if each(false, true) {
      was = Order { ounces: 24, limit: 30.00, if_higher: :cancel }
      heavier = Order { ..was, ounces: 40 }
      _ = market.ann.send(changing(market.cod, was, heavier))
      _ = market.ann.send(changing(market.cod, heavier, was))
    }

    tab = market.flo.open_tab("/people")
    expect figures(tab, "ann") == "0 | — | —"
    market.post()
    expect names(tab) == ["ann", "bo", "cy", "di", "Owner"]
    expect figures(tab, "ann") == "2 | March 5, 2027 | —"
    for name in ["bo", "cy"] { expect figures(tab, name) == "1 | March 5, 2027 | —" }
    for name in ["di", "Owner"] { expect figures(tab, name) == "0 | — | —" }
  })
}

test "a piece that's still waiting is missed from midnight, and nobody is emailed" {
  play(() => {
    RegularsMarket { flo, cod, .. } = posted_market()
    collect(flo, "cy")
    mark_ran_out(flo, cod, "bo")
    mark_cut(flo, cod, "ann")
    wait(6m)
    set_clock(friday, 23h + 59m)
    (tab, since) = (flo.open_tab("/people"), checkpoint())
    expect figures(tab, "ann") == "2 | March 5, 2027 | —"
    for name in ["bo", "cy"] { expect figures(tab, name) == "1 | March 5, 2027 | —" }

    wait(2m)
    expect figures(tab, "ann") == "2 | March 5, 2027 | 2 for $45.00"
    for name in ["bo", "cy"] { expect figures(tab, name) == "1 | March 5, 2027 | —" }
    tab.close()
    wait(6m)
    expect since.outgoing_calls("MAIL ann@example.com").is_empty()
  })
}

test "collecting late clears what's missed, and undoing the payment brings it back" {
  play(() => {
    flo = posted_market().flo
    set_clock(saturday, 10h)
    tab = flo.open_tab("/people")
    expect figures(tab, "ann") == "2 | March 5, 2027 | 2 for $45.00"
    collect(flo, "ann")
    expect figures(tab, "ann") == "2 | March 5, 2027 | —"
    undo_payment(flo, "ann")
    expect figures(tab, "ann") == "2 | March 5, 2027 | 2 for $45.00"
  })
}

test "what's missed is at the lowered price, and sorts by the money" {
  play(() => {
    RegularsMarket { flo, cod, hake, .. } = posted_market()
    lower_price(flo, cod, 20.00)
    set_clock(saturday, 10h)
    tab = flo.open_tab("/people")
    expect figures(tab, "ann") == "2 | March 5, 2027 | 2 for $37.50"
    expect figures(tab, "bo") == "1 | March 5, 2027 | 1 for $40.00"
    expect figures(tab, "cy") == "1 | March 5, 2027 | 1 for $20.00"
    (rising, falling) = sorted_by(tab, "Missed")
    expect falling[..3] == ["bo", "ann", "cy"] and rising[2..] == ["cy", "ann", "bo"]

    mark_ran_out(flo, hake, "ann")
    expect figures(tab, "ann") == "2 | March 5, 2027 | 1 for $30.00"
  })
}

test "the figures cover every market, and Latest sorts by date" {
  play(() => {
    RegularsMarket { flo, bo, cy, .. } = posted_market()
    sell_cod(flo, bo, next_friday)
    tab = flo.open_tab("/people")
    expect figures(tab, "bo") == "2 | March 12, 2027 | 1 for $50.00"
    set_clock(Date { year: 2027, month: 3, day: 13 }, 10h)
    expect figures(tab, "bo") == "2 | March 12, 2027 | 2 for $70.00"

    sell_cod(flo, cy, Date { year: 2027, month: 4, day: 2 })
    expect figures(tab, "cy") == "2 | April 2, 2027 | 1 for $25.00"
    (rising, falling) = sorted_by(tab, "Latest")
    expect falling[..3] == ["cy", "bo", "ann"] and rising[2..] == ["ann", "bo", "cy"]
  })
}

test "every account has its figures, and only fishmongers see them" {
  play(() => {
    RegularsMarket { flo, ann, .. } = posted_market()
    set_clock(saturday, 10h)
    set_disabled(flo, "bo", true)
    flo.send(Server.people.set_role(id_of(flo, "cy"), :fishmonger))
    flo.send(Server.people.invite("ed", "ed@example.com", :customer))
    restart()
    for viewer in [flo, signed_in("cy")] {
      tab = viewer.open_tab("/people")
      expect figures(tab, "ann") == "2 | March 5, 2027 | 2 for $45.00"
      expect figures(tab, "bo") == "1 | March 5, 2027 | 1 for $50.00"
      expect figures(tab, "cy") == "1 | March 5, 2027 | 1 for $25.00"
      expect figures(tab, "ed") == "0 | — | —"
    }

    for outsider in [ann, anonymous()] {
      tab = outsider.open_tab("/people")
      expect not tab.is_visible("Missed") and not tab.received_text().contains("45.00")
    }
  })
}

test "Orders sorts by number, and a missed piece that costs nothing sorts above a dash" {
  play(() => {
    set_clock(friday, 10h)
    (flo, ann, bo) = (fishmonger(), joined("ann"), joined("bo"))
    for i in 0..10 {
      sprat = list_fish(flo, "Sprat {i}", friday)
      place(ann, sprat, 1, 30.00)
      if i < 2 { place(bo, sprat, 1, 30.00) }
      post_price(flo, sprat, 0.01)
    }

    collect(flo, "ann")
    set_clock(saturday, 10h)
    tab = flo.open_tab("/people")
    expect figures(tab, "bo") == "2 | March 5, 2027 | 2 for $0.00"
    (fewest, most) = sorted_by(tab, "Orders")
    expect fewest == ["Owner", "bo", "ann"] and most == ["ann", "bo", "Owner"]
    (rising, falling) = sorted_by(tab, "Missed")
    expect rising[2] == "bo" and falling[0] == "bo"
  })
}

test "the search finds a name, an address or a role, and no figure" {
  play(() => {
    flo = posted_market().flo
    set_clock(saturday, 10h)
    tab = flo.open_tab("/people")
    for (words, found) in [("di", "di"), ("admin@", "Owner"), ("customer", "ann bo cy di")] {
      tab.type("Search", words)
      wait(1s)
      expect names(tab).join(" ") == found
    }

    for words in ["2", "45", "March"] {
      tab.type("Search", words)
      wait(1s)
      expect not names(tab).has("ann")
    }
  })
}

// ## Older data

// Ann has had a pound of cod on the first of each month of 2025.
fn a_year_of_cod(edit db: BeforeTickets, ids: Map<Text, Text>) {
  db.names.insert(ids["ann"], "ann")
  for month in 1..=12 {
    day = Date.of(2025, month, 1) else never
    db.fish.insert(month, OlderFish { day, name: "Cod", status: :priced(20.00) })
    db.cuts.insert((month, ids["ann"]), match month {
      1 => OlderPiece { ounces: 16 }
      2 => OlderPiece { ounces: 16, is_wrapped: true }
      3 => OlderPiece { ounces: 16, pickup: :ran_out }
      else => OlderPiece {
        ounces: 16,
        pickup: :paid(Payment { price: 20.00, at: day.start_of_day() }),
      }
    })
  }
}

test "the figures cover all the markets in older data" {
  play_on_older_data(customers: ["ann"], a_year_of_cod, () => {
    latest = Date { year: 2025, month: 12, day: 1 }
    expect history_of(fishmonger(), "ann")
      == History { orders: 12, latest, missed: 2, to_pay: 40.00 }
  })
}
