// Anyone can join and choose a name, so no name may spoil a table for everyone else.
import test_tabs { BrowserTab, css }
import server/scenarios { TestClient, anonymous, checkpoint }
import ./helpers/accounts { fishmonger, joined, signed_in }
import ./helpers/customers { place }
import ./helpers/days { friday, set_clock }
import ./helpers/emails { mailed_code }
import ./helpers/fishmongers { collect, list_fish, post_price }
import ./helpers/pages { press }
import ./main { play }
import ./people
import ./reset
import ./state { FishName, UserName }

with scenarios, test_tabs

// A customer with this name gets 1 lb, and Ann gets 1 lb 8 oz.
fn sell(name: UserName, fish: FishName) -> TestClient {
  set_clock(friday, 10h)
  (flo, since) = (fishmonger(), checkpoint())
  flo.send(Server.people.invite(name, "long@example.com", :customer))
  anonymous().send(Server.reset.set_password(mailed_code("long", since), "a-password"))
  fish_id = list_fish(flo, fish, friday)
  place(signed_in("long"), fish_id, 16, 30.00)
  place(joined("Ann"), fish_id, 24, 30.00)
  post_price(flo, fish_id, 25.00)
  flo
}

// Every cell is inside the window, and nothing spills out of one or has to be scrolled to.
fn expect_to_fit(tab: BrowserTab, width: Int) {
  tab.resize(width, 800)
  expect tab.bounding_boxes(css("td")).all(cell => cell.x + cell.width <= F64(width))
  expect not tab.overflows_horizontally(css("html, :has(> table), td:not(:last-child)"))
}

test "at 900 px, People shows every column beside a name of 100 W's" {
  set_time_limit(2m)
  play(() => {
    tab = sell("W".repeat(100), "Cod").open_tab("/people")
    expect_to_fit(tab, 900)
    expect tab.is_visible("W".repeat(100))
  })
}

// A browser won't break a line inside a run of any of the first three, and the last two join into
// one character however many there are.
table Letters | text: Str {
  wide        | "W"
  no_break    | "M\u{a0}"
  ligature    | "\u{fdfd}"
  words       | "Mary Ann "
  chinese     | "鱈"
  joined      | "\u{1f468}\u{200d}"
  hangul      | "\u{1100}"
}

fn Letters.run_of(self, length: Int) -> Text { @text.repeat(length / @text.char_count()) }

// This is what's inside the margins of a sheet of A4.
const paper_width = 718

fn expect_every_table_to_fit(name: UserName, fish: FishName) {
  play(() => {
    tab = sell(name, fish).open_tab("/")
    for path in ["/cutting", "/pickups", "/people"] {
      tab.visit(path)
      for width in [390, 900, 1280] { expect_to_fit(tab, width) }
      tab.set_printing(true)
      expect_to_fit(tab, paper_width)
      tab.set_printing(false)
    }
  })
}

test "the longest names push no column out of a table, on screen or on paper" {
  set_time_limit(5m)
  letters = each(Letters.all)
  expect_every_table_to_fit(letters.run_of(100), letters.run_of(60))
}

test "a long name wraps in the counter's question, and in its notice" {
  set_time_limit(2m)
  play(() => {
    name = "W".repeat(100)
    flo = sell(name, "Cod")
    tab = flo.open_tab("/pickups")
    tab.resize(390, 800)
    press(tab, "Hand over to {name}")
    expect not tab.overflows_horizontally(css("dialog"))
    collect(flo, name)
    press(tab, "Paid $25.00")
    expect not tab.overflows_horizontally(css("#notices, #notices *"))
  })
}
