// Anyone can join and choose a name, so no name may spoil a table for everyone else.
import test_tabs { BrowserTab, css }
import server/scenarios { TestClient, anonymous, checkpoint }
import ./account { joined, mailed_code, signed_in }
import ./board { fishmonger, friday, list_fish, set_clock }
import ./main { play }
import ./orders { place }
import ./people
import ./prices { post_price }
import ./reset
import ./state { FishName, UserName }

with scenarios, test_tabs

// A customer with this name gets 1 lb, and Ann gets 1 lb 8 oz.
fn sell(name: UserName, fish: FishName) -> TestClient {
  set_clock(friday, 10h)
  (flo, since) = (fishmonger(), checkpoint())
  flo.send(Server.people.invite(name, "long@example.com", :customer))
  anonymous().send(Server.reset.set_password(mailed_code("long", since), "a-password"))
  fish_id = list_fish(flo, fish, friday)
  place(signed_in("long"), fish_id, 16, 30.00)
  place(joined("Ann"), fish_id, 24, 30.00)
  post_price(flo, fish_id, 25.00)
  flo
}

// Every cell is inside the window, and nothing spills out of one or has to be scrolled to.
fn expect_to_fit(tab: BrowserTab, width: Int) {
  tab.resize(width, 800)
  expect tab.bounding_boxes(css("td")).all(cell => cell.x + cell.width <= F64(width))
  expect not tab.overflows_horizontally(css("html, :has(> table), td"))
}

test "case 8: at 900 px, People shows every column beside a name of 100 W's" {
  set_time_limit(2m)
  play(() => {
    tab = sell("W".repeat(100), "Cod").open_tab("/people")
    expect_to_fit(tab, 900)
    expect tab.is_visible("W".repeat(100))
  })
}
