// Taking money at the counter while other devices are at work. The numbered cases are the owner's.
import test_tabs { BrowserTab, css, role }
import server/scenarios { TestClient, wait }
import ./account { joined, signed_in }
import ./board { fishmonger, friday, list_fish, saturday, set_clock }
import ./cutting { piece_for, stats }
import ./main { play }
import ./orders { place }
import ./pickups { collect }
import ./prices { lower_price, post_price }
import ./histories

with scenarios, test_tabs

// It's Friday, and each of them gets a pound of cod at $25.
fn a_pound_each(names: [Str]) -> (TestClient, Int) {
  set_clock(friday, 10h)
  flo = fishmonger()
  cod = list_fish(flo, "Cod", friday)
  for name in names { place(joined(name), cod, 16, 30.00) }
  post_price(flo, cod, 25.00)
  (flo, cod)
}

fn mark_cut(flo: TestClient, fish_id: Int, customer: Str, is_cut: Bool = true) {
  flo.send(Server.cutting.set_wrapped(piece_for(flo, fish_id, customer), is_cut))
}

// The page drops a press that comes straight after another, or after a change has moved its button.
pub fn press(tab: BrowserTab, button: Str) {
  wait(3s)
  tab.click(button)
}

pub fn notices(tab: BrowserTab) -> List<Text> {
  tab.texts(role(:alert)).filter(text => text != "").map(text => text.replace(" Dismiss", ""))
}

fn taken(tab: BrowserTab) -> Text { copy stats(tab)[2] }

test "case 1: marking a piece cut on another device doesn't stop its payment" {
  set_time_limit(2m)
  play(() => {
    (flo, cod) = a_pound_each(["Ann", "Bo", "Cy"])
    tab = fishmonger().open_tab("/pickups")
    for name in ["Ann", "Bo"] { mark_cut(flo, cod, name) }
    wait(2m)
    for name in ["Ann", "Bo", "Cy"] {
      press(tab, "Hand over to {name}")
      expect tab.is_visible("Take $25.00 from {name}")
      if name == "Cy" { mark_cut(flo, cod, name) }
      press(tab, "Paid $25.00")
      expect notices(tab) == []
    }

    expect taken(tab) == "$75.00"
    tab.close()
    set_clock(saturday, 10h)
    expect flo.send(Server.histories.list()).values().map(history => history.missed) == [0, 0, 0]
  })
}

test "case 2: a lower price only stops a payment if it comes after Hand over" {
  set_time_limit(2m)
  play(() => {
    (flo, cod) = a_pound_each(["Ann", "Bo"])
    tab = fishmonger().open_tab("/pickups")
    lower_price(flo, cod, 24.00)
    wait(2m)
    press(tab, "Hand over to Ann")
    press(tab, "Paid $24.00")
    expect taken(tab) == "$24.00" and notices(tab) == []

    press(tab, "Hand over to Bo")
    lower_price(flo, cod, 22.00)
    press(tab, "Paid $24.00")
    expect taken(tab) == "$24.00"
    expect notices(tab)
      == ["Bo’s payment wasn’t recorded. Their total has changed from $24.00 to $22.00."]
    press(tab, "Hand over to Bo")
    press(tab, "Paid $22.00")
    expect taken(tab) == "$46.00" and notices(tab) == []
  })
}

test "case 3: the second device to take a payment is told who has already paid" {
  set_time_limit(2m)
  play(() => {
    _ = a_pound_each(["Ann"])
    (first, second) = (fishmonger().open_tab("/pickups"), fishmonger().open_tab("/pickups"))
    for tab in [first, second] { press(tab, "Hand over to Ann") }
    for tab in [first, second] { press(tab, "Paid $25.00") }
    expect taken(first) == "$25.00" and taken(second) == "$25.00"
    expect notices(first) == []
    expect notices(second) == ["Ann has already paid, so this payment wasn’t recorded."]
  })
}

test "marking a piece cut, or undoing that, doesn't stop an earlier payment being undone" {
  set_time_limit(2m)
  play(() => {
    (flo, _) = a_pound_each(["Ann"])
    tuna = list_fish(flo, "Tuna", friday)
    place(signed_in("Ann"), tuna, 16, 30.00)
    collect(flo, "Ann")
    post_price(flo, tuna, 30.00)

    (tab, is_cut) = (fishmonger().open_tab("/pickups"), each(true, false))
    mark_cut(flo, tuna, "Ann", not is_cut)
    press(tab, "Undo the pickup by Ann")
    mark_cut(flo, tuna, "Ann", is_cut)
    press(tab, "Mark it unpaid")
    expect stats(tab) == ["1 customer", "$55.00", "$0.00"] and notices(tab) == []
  })
}
