import test_tabs { css }
import server/scenarios { TestClient, anonymous, wait }
import ./account { joined, signed_in }
import ./listing
import ./main { play }
import ./state { FishName }

// Each scene starts on this Monday, just after 4 in the morning at the stall.
pub const monday = Date { year: 2027, month: 3, day: 1 }
pub const friday = Date { year: 2027, month: 3, day: 5 }
pub const next_friday = Date { year: 2027, month: 3, day: 12 }

pub fn wait_days(count: Int) { wait(24h * count) }

pub fn fishmonger() -> TestClient { signed_in("admin") }

pub fn list_fish(flo: TestClient, name: FishName, day: Date = monday) -> Int {
  flo.send(Server.listing.add(day, name, ""))
}

pub fn listings() -> List<Listing> {
  anonymous().send(Server.board.upcoming()).days.flat_map(market => market.fish)
}

test "the board has each day's fish, soonest day first" with scenarios, test_tabs {
  play(() => {
    (flo, tab) = (fishmonger(), joined("ann").open_tab("/"))
    expect tab.is_visible("Nothing is listed yet")
    _ = list_fish(flo, "Tuna", next_friday)
    _ = list_fish(flo, "Hake", friday)
    _ = list_fish(flo, "Cod", friday)
    tab.reload()
    expect tab.texts(css("h2")) == ["Friday, Mar 5", "Friday, Mar 12"]
    expect tab.texts(css(".fish h3")) == ["Hake", "Cod", "Tuna"]
  })
}

test "a day stays on the board until midnight at the stall" with scenarios {
  play(() => {
    _ = list_fish(fishmonger(), "Cod")
    wait(19h + 50m)
    expect listings().size == 1
    wait(10m)
    expect listings().is_empty()
  })
}
