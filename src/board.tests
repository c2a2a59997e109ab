import test_tabs { css, open_tab }
import server/scenarios { TestClient, anonymous, checkpoint, move_clock, wait }
import ./account { joined, signed_in }
import ./listing
import ./main { play }
import ./prices { post_price }
import ./state { FishName }

// Each scene starts on this Monday, just after 4 in the morning at the stall.
pub const monday = Date { year: 2027, month: 3, day: 1 }
pub const friday = Date { year: 2027, month: 3, day: 5 }
pub const saturday = Date { year: 2027, month: 3, day: 6 }
pub const sunday = Date { year: 2027, month: 3, day: 7 }
pub const next_monday = Date { year: 2027, month: 3, day: 8 }
pub const next_friday = Date { year: 2027, month: 3, day: 12 }

pub fn wait_days(count: Int) { wait(24h * count) }

// Sets the server's clock to this time at the stall, which is five hours behind UTC until March 14.
pub fn set_clock(day: Date, time_of_day: Duration) {
  move_clock(Duration.from_ms((day.start_of_day() + time_of_day + 5h).ms() - checkpoint().at))
}

pub fn fishmonger() -> TestClient { signed_in("admin") }

pub fn list_fish(flo: TestClient, name: FishName, day: Date = monday) -> Int {
  flo.send(Server.listing.add(day, name, ""))
}

pub fn listings() -> List<Listing> {
  anonymous().send(Server.board.upcoming()).days.flat_map(market => market.fish)
}

test "the board has each day's fish, soonest day first" with scenarios, test_tabs {
  play(() => {
    (flo, tab) = (fishmonger(), joined("ann").open_tab("/"))
    expect tab.is_visible("Nothing is listed yet")
    _ = list_fish(flo, "Tuna", next_friday)
    _ = list_fish(flo, "Hake", friday)
    _ = list_fish(flo, "Cod", friday)
    tab.reload()
    expect tab.texts(css("h2")) == ["Friday, Mar 5", "Friday, Mar 12"]
    expect tab.texts(css(".fish h3")) == ["Hake", "Cod", "Tuna"]
  })
}

test "a day stays on the board until midnight at the stall" with scenarios {
  play(() => {
    _ = list_fish(fishmonger(), "Cod")
    wait(19h + 50m)
    expect listings().size == 1
    wait(10m)
    expect listings().is_empty()
  })
}

test "a fish shows its last four prices, and one far from the last is questioned"
    with scenarios, test_tabs {
  play(() => {
    flo = fishmonger()
    prices: [Price] = [11.00, 12.00, 13.00, 14.00, 15.00]
    for i, day in monday.through(friday) {
      post_price(flo, list_fish(flo, "cod", day), prices[i])
      post_price(flo, list_fish(flo, "Cod cheeks", day), 30.00)
      wait_days(1)
    }

    _ = list_fish(flo, "Cod", friday.plus_days(1) else never)
    tab = flo.open_tab("/")
    expect tab.is_visible("Was $15.00/lb on Mar 5")
    tab.click("Post the price of Cod")
    expect tab.texts(css(".past-prices b")) == ["$15.00", "$14.00", "$13.00", "$12.00"]
    for (typed, is_odd) in [("160", true), ("1.60", true), ("16", false)] {
      tab.type("Today’s price", typed)
      expect tab.is_visible("That’s a long way from $15.00/lb. Is it right?") == is_odd
    }
  })
}

test "a visitor sees the next market's fish beside the sign-in form" with scenarios, test_tabs {
  play(() => {
    flo = fishmonger()
    post_price(flo, list_fish(flo, "Cod"), 18.50)
    _ = (list_fish(flo, "Hake"), list_fish(flo, "Tuna", friday))
    tab = open_tab("/")
    expect tab.texts(css(".chalkboard li > *")) == ["Cod", "$18.50/lb", "Hake", "market price"]
    expect tab.is_visible("Sign in")
  })
}
