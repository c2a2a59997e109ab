// Orders, Latest and Missed on the People page. The numbered cases are the owner's.
import test_tabs { BrowserTab, css }
import time { Date }
import server/scenarios { TestClient, anonymous, checkpoint, wait }
import ../share/terms { Order }
import ./helpers/accounts { fishmonger, id_of, joined, signed_in }
import ./helpers/customers { changing, place }
import ./helpers/days { friday, next_friday, saturday, set_clock }
import ./helpers/fishmongers {
  collect, list_fish, lower_price, mark_cut, mark_ran_out, post_price, set_disabled, undo_payment,
}
import ./helpers/server { restart }
import ./main { play }
import ./people

with scenarios, test_tabs

data RegularsMarket {
  flo: TestClient,
  ann: TestClient,
  bo: TestClient,
  cy: TestClient,
  cod: Int,
  hake: Int,
}

fn take_orders() -> RegularsMarket {
  set_clock(friday, 10h)
  flo = fishmonger()
  [ann, bo, cy, _] = ["ann", "bo", "cy", "di"].map(name => joined(name)) else never
  (cod, hake) = (list_fish(flo, "Cod", friday), list_fish(flo, "Hake", friday))
  place(ann, cod, 24, 30.00)
  place(ann, hake, 8, 30.00)
  place(bo, cod, 32, 30.00)
  place(cy, cod, 16, 30.00)
  RegularsMarket { flo, ann, bo, cy, cod, hake }
}

fn RegularsMarket.post(self) {
  post_price(@flo, @cod, 25.00)
  post_price(@flo, @hake, 15.00)
}

fn posted_market() -> RegularsMarket {
  market = take_orders()
  market.post()
  market
}

fn sell_cod(flo: TestClient, customer: TestClient, day: Date) {
  cod = list_fish(flo, "Cod", day)
  place(customer, cod, 16, 30.00)
  set_clock(day, 10h)
  post_price(flo, cod, 20.00)
}

fn names(tab: BrowserTab) -> List<Text> { tab.texts(css("tbody tr > :nth-child(1)")) }

// Their Orders, Latest and Missed, once an open page has had time to catch up.
fn figures(tab: BrowserTab, name: Str) -> Text {
  wait(3s)
  row = (names(tab).find(name) else panic("not listed")) + 1
  tab.texts(css("tbody tr:nth-child({row}) > *"))[3..6].join(" | ")
}

// The names from the lowest, and then from the highest.
fn sorted_by(tab: BrowserTab, column: Str) -> (List<Text>, List<Text>) {
  wait(3s)
  tab.click(column)
  rising = names(tab)
  tab.click(column)
  (rising, names(tab))
}

test "case 1: each fish is one order, however often it was changed" {
  play(() => {
    market = take_orders()
    if each(false, true) {
      was = Order { ounces: 24, limit: 30.00, if_higher: :cancel }
      heavier = Order { ..was, ounces: 40 }
      _ = market.ann.send(changing(market.cod, was, heavier))
      _ = market.ann.send(changing(market.cod, heavier, was))
    }

    tab = market.flo.open_tab("/people")
    expect figures(tab, "ann") == "0 | — | —"
    market.post()
    expect names(tab) == ["ann", "bo", "cy", "di", "Owner"]
    expect figures(tab, "ann") == "2 | March 5, 2027 | —"
    for name in ["bo", "cy"] { expect figures(tab, name) == "1 | March 5, 2027 | —" }
    for name in ["di", "Owner"] { expect figures(tab, name) == "0 | — | —" }
  })
}

test "case 2: a piece that's still waiting is missed from midnight, and nobody is emailed" {
  play(() => {
    RegularsMarket { flo, cod, .. } = posted_market()
    collect(flo, "cy")
    mark_ran_out(flo, cod, "bo")
    mark_cut(flo, cod, "ann")
    wait(6m)
    set_clock(friday, 23h + 59m)
    (tab, since) = (flo.open_tab("/people"), checkpoint())
    expect figures(tab, "ann") == "2 | March 5, 2027 | —"
    for name in ["bo", "cy"] { expect figures(tab, name) == "1 | March 5, 2027 | —" }

    wait(2m)
    expect figures(tab, "ann") == "2 | March 5, 2027 | 2 for $45.00"
    for name in ["bo", "cy"] { expect figures(tab, name) == "1 | March 5, 2027 | —" }
    tab.close()
    wait(6m)
    expect since.outgoing_calls("MAIL ann@example.com").is_empty()
  })
}

test "case 3: collecting late clears what's missed, and undoing the payment brings it back" {
  play(() => {
    flo = posted_market().flo
    set_clock(saturday, 10h)
    tab = flo.open_tab("/people")
    expect figures(tab, "ann") == "2 | March 5, 2027 | 2 for $45.00"
    collect(flo, "ann")
    expect figures(tab, "ann") == "2 | March 5, 2027 | —"
    undo_payment(flo, "ann")
    expect figures(tab, "ann") == "2 | March 5, 2027 | 2 for $45.00"
  })
}

test "case 4: what's missed is at the lowered price, and sorts by the money" {
  play(() => {
    RegularsMarket { flo, cod, hake, .. } = posted_market()
    lower_price(flo, cod, 20.00)
    set_clock(saturday, 10h)
    tab = flo.open_tab("/people")
    expect figures(tab, "ann") == "2 | March 5, 2027 | 2 for $37.50"
    expect figures(tab, "bo") == "1 | March 5, 2027 | 1 for $40.00"
    expect figures(tab, "cy") == "1 | March 5, 2027 | 1 for $20.00"
    (rising, falling) = sorted_by(tab, "Missed")
    expect falling[..3] == ["bo", "ann", "cy"] and rising[2..] == ["cy", "ann", "bo"]

    mark_ran_out(flo, hake, "ann")
    expect figures(tab, "ann") == "2 | March 5, 2027 | 1 for $30.00"
  })
}

test "case 5: the figures cover every market, and Latest sorts by date" {
  play(() => {
    RegularsMarket { flo, bo, cy, .. } = posted_market()
    sell_cod(flo, bo, next_friday)
    tab = flo.open_tab("/people")
    expect figures(tab, "bo") == "2 | March 12, 2027 | 1 for $50.00"
    set_clock(Date { year: 2027, month: 3, day: 13 }, 10h)
    expect figures(tab, "bo") == "2 | March 12, 2027 | 2 for $70.00"

    sell_cod(flo, cy, Date { year: 2027, month: 4, day: 2 })
    expect figures(tab, "cy") == "2 | April 2, 2027 | 1 for $25.00"
    (rising, falling) = sorted_by(tab, "Latest")
    expect falling[..3] == ["cy", "bo", "ann"] and rising[2..] == ["ann", "bo", "cy"]
  })
}

test "case 6: every account has its figures, and only staff see them" {
  play(() => {
    RegularsMarket { flo, ann, .. } = posted_market()
    set_clock(saturday, 10h)
    set_disabled(flo, "bo", true)
    flo.send(Server.people.set_role(id_of(flo, "cy"), :fishmonger))
    flo.send(Server.people.invite("ed", "ed@example.com", :customer))
    restart()
    for staff in [flo, signed_in("cy")] {
      tab = staff.open_tab("/people")
      expect figures(tab, "ann") == "2 | March 5, 2027 | 2 for $45.00"
      expect figures(tab, "bo") == "1 | March 5, 2027 | 1 for $50.00"
      expect figures(tab, "cy") == "1 | March 5, 2027 | 1 for $25.00"
      expect figures(tab, "ed") == "0 | — | —"
    }

    for outsider in [ann, anonymous()] {
      tab = outsider.open_tab("/people")
      expect not tab.is_visible("Missed") and not tab.received_text().contains("45.00")
    }
  })
}

test "Orders sorts by number, and a missed piece that costs nothing sorts above a dash" {
  play(() => {
    set_clock(friday, 10h)
    (flo, ann, bo) = (fishmonger(), joined("ann"), joined("bo"))
    for i in 0..10 {
      sprat = list_fish(flo, "Sprat {i}", friday)
      place(ann, sprat, 1, 30.00)
      if i < 2 { place(bo, sprat, 1, 30.00) }
      post_price(flo, sprat, 0.01)
    }

    collect(flo, "ann")
    set_clock(saturday, 10h)
    tab = flo.open_tab("/people")
    expect figures(tab, "bo") == "2 | March 5, 2027 | 2 for $0.00"
    (fewest, most) = sorted_by(tab, "Orders")
    expect fewest == ["Owner", "bo", "ann"] and most == ["ann", "bo", "Owner"]
    (rising, falling) = sorted_by(tab, "Missed")
    expect rising[2] == "bo" and falling[0] == "bo"
  })
}

test "the search finds a name, an address or a role, and no figure" {
  play(() => {
    flo = posted_market().flo
    set_clock(saturday, 10h)
    tab = flo.open_tab("/people")
    for (words, found) in [("di", "di"), ("admin@", "Owner"), ("customer", "ann bo cy di")] {
      tab.type("Search", words)
      wait(1s)
      expect names(tab).join(" ") == found
    }

    for words in ["2", "45", "March"] {
      tab.type("Search", words)
      wait(1s)
      expect not names(tab).has("ann")
    }
  })
}
