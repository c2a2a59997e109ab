// Taking money at the counter while other devices are at work. The numbered cases are the owner's.
import calls { Seen }
import test_tabs { BrowserTab, css }
import server/scenarios { TestClient, wait }
import ./helpers/accounts { fishmonger, joined, signed_in }
import ./helpers/customers { place }
import ./helpers/days { friday, saturday, set_clock }
import ./helpers/fishmongers {
  bag_of, collect, list_fish, lower_price, mark_cut, mark_ran_out, post_price,
}
import ./helpers/pages { notices, press, stats }
import ./histories
import ./main { play }
import ./offers { Offer }
import ./pickups

with scenarios, test_tabs

// It's Friday, and each of them gets a pound of cod at $25.
fn a_pound_each(names: [Str]) -> (TestClient, Int) {
  set_clock(friday, 10h)
  flo = fishmonger()
  cod = list_fish(flo, "Cod", friday)
  for name in names { place(joined(name), cod, 16, 30.00) }
  post_price(flo, cod, 25.00)
  (flo, cod)
}

fn taken(tab: BrowserTab) -> Text { copy stats(tab)[2] }

test "case 1: marking a piece cut on another device doesn't stop its payment" {
  set_time_limit(2m)
  play(() => {
    (flo, cod) = a_pound_each(["Ann", "Bo", "Cy"])
    tab = fishmonger().open_tab("/pickups")
    for name in ["Ann", "Bo"] { mark_cut(flo, cod, name) }
    wait(2m)
    for name in ["Ann", "Bo", "Cy"] {
      press(tab, "Hand over to {name}")
      expect tab.is_visible("Take $25.00 from {name}")
      if name == "Cy" { mark_cut(flo, cod, name) }
      press(tab, "Paid $25.00")
      expect notices(tab) == []
    }

    expect taken(tab) == "$75.00"
    tab.close()
    set_clock(saturday, 10h)
    expect flo.send(Server.histories.list()).values().map(history => history.missed) == [0, 0, 0]
  })
}

test "case 2: a lower price only stops a payment if it comes after Hand over" {
  set_time_limit(2m)
  play(() => {
    (flo, cod) = a_pound_each(["Ann", "Bo"])
    tab = fishmonger().open_tab("/pickups")
    lower_price(flo, cod, 24.00)
    wait(2m)
    press(tab, "Hand over to Ann")
    press(tab, "Paid $24.00")
    expect taken(tab) == "$24.00" and notices(tab) == []

    press(tab, "Hand over to Bo")
    lower_price(flo, cod, 22.00)
    press(tab, "Paid $24.00")
    expect taken(tab) == "$24.00"
    expect notices(tab)
      == ["Bo’s payment wasn’t recorded. Their total has changed from $24.00 to $22.00."]
    press(tab, "Hand over to Bo")
    press(tab, "Paid $22.00")
    expect taken(tab) == "$46.00" and notices(tab) == []
  })
}

test "case 3: the second device to take a payment is told who has already paid" {
  set_time_limit(2m)
  play(() => {
    _ = a_pound_each(["Ann"])
    (first, second) = (fishmonger().open_tab("/pickups"), fishmonger().open_tab("/pickups"))
    for tab in [first, second] { press(tab, "Hand over to Ann") }
    for tab in [first, second] { press(tab, "Paid $25.00") }
    expect taken(first) == "$25.00" and taken(second) == "$25.00"
    expect notices(first) == []
    expect notices(second) == ["Ann has already paid, so this payment wasn’t recorded."]
  })
}

test "marking a piece cut, or undoing that, doesn't stop an earlier payment being undone" {
  set_time_limit(2m)
  play(() => {
    (flo, _) = a_pound_each(["Ann"])
    tuna = list_fish(flo, "Tuna", friday)
    place(signed_in("Ann"), tuna, 16, 30.00)
    collect(flo, "Ann")
    post_price(flo, tuna, 30.00)

    (tab, is_cut) = (fishmonger().open_tab("/pickups"), each(true, false))
    mark_cut(flo, tuna, "Ann", not is_cut)
    press(tab, "Undo the pickup by Ann")
    mark_cut(flo, tuna, "Ann", is_cut)
    press(tab, "Mark it unpaid")
    expect stats(tab) == ["1 customer", "$55.00", "$0.00"] and notices(tab) == []
  })
}

test "a different weight isn't recorded, even at the same total" {
  play(() => {
    (flo, _) = a_pound_each([])
    (hake, bo) = (list_fish(flo, "Hake", friday), joined("Bo"))
    place(bo, hake, 20, 20.00, :shrink)
    post_price(flo, hake, 25.00)
    shown = bag_of(flo, "Bo")
    lower_price(flo, hake, 20.00)
    bo.send(Server.offers.accept(hake, Seen.of(Offer { ounces: 20, cost: shown.to_pay })))
    expect flo.send(Server.pickups.hand_over(Seen.of(shown))) fails e
      and e.message
        == "Bo’s payment wasn’t recorded. The weight of their fish has changed, and it now comes to $25.00."
    expect bag_of(flo, "Bo").paid == 0
  })
}

test "a different fish isn't recorded, even at the same weight and total" {
  play(() => {
    (flo, cod) = a_pound_each(["Ann"])
    (hake, shown) = (list_fish(flo, "Hake", friday), bag_of(flo, "Ann"))
    place(signed_in("Ann"), hake, 16, 30.00)
    post_price(flo, hake, 25.00)
    mark_ran_out(flo, cod, "Ann")
    expect flo.send(Server.pickups.hand_over(Seen.of(shown))) fails e
      and e.message
        == "Ann’s payment wasn’t recorded. The pieces that are waiting for them have changed, and now come to $25.00."
    expect bag_of(flo, "Ann").paid == 0
  })
}

test "a lower price that leaves the total as it was doesn't stop a payment" {
  play(() => {
    (flo, _) = a_pound_each([])
    hake = list_fish(flo, "Hake", friday)
    place(joined("Bo"), hake, 1, 30.00)
    post_price(flo, hake, 25.00)
    shown = bag_of(flo, "Bo")
    lower_price(flo, hake, 24.99)
    flo.send(Server.pickups.hand_over(Seen.of(shown)))
    expect bag_of(flo, "Bo").paid == 1.56
  })
}

test "a payment is for the day that was shown, even if the screen moves on to the next market" {
  set_time_limit(2m)
  play(() => {
    (flo, _) = a_pound_each(["Ann"])
    _ = list_fish(flo, "Hake", saturday)
    set_clock(friday, 23h + 59m)
    tab = fishmonger().open_tab("/pickups")
    press(tab, "Hand over to Ann")
    set_clock(saturday, 1m)
    wait(3s)
    expect tab.count(css(".to-pay")) == 0
    press(tab, "Paid $25.00")
    expect flo.send(Server.pickups.list(friday)).bags[0].paid == 25.00 and notices(tab) == []
  })
}

test "a payment whose reply is lost is recorded once, with no notice" {
  set_time_limit(2m)
  play(() => {
    _ = a_pound_each(["Ann"])
    tab = fishmonger().open_tab("/pickups")
    press(tab, "Hand over to Ann")
    tab.set_network(each(:lost_reply(1), :lost_request(1), :repeat(5s)))
    press(tab, "Paid $25.00")
    wait(10s)
    expect taken(tab) == "$25.00" and notices(tab) == []
  })
}

test "each payment that isn't recorded has its own notice, on a bad connection too" {
  set_time_limit(2m)
  play(() => {
    (flo, cod) = a_pound_each(["Ann", "Bo"])
    tab = fishmonger().open_tab("/pickups")
    tab.set_network(:offline)
    lower_price(flo, cod, 24.00)
    for name in ["Ann", "Bo"] {
      press(tab, "Hand over to {name}")
      press(tab, "Paid $25.00")
      expect tab.is_disabled("Hand over to {name}")
    }

    (outage, why) = each(
      (0s, "Their total has changed from $25.00 to $24.00."),
      (1m, "The server can't be reached. Please try again."),
    )
    wait(outage)
    tab.set_network(:ok)
    wait(20s)
    expect notices(tab) == ["Ann", "Bo"].map(name => "{name}’s payment wasn’t recorded. {why}")
  })
}

test "a question that's declined records nothing, and can be asked again" {
  set_time_limit(2m)
  play(() => {
    _ = a_pound_each(["Ann"])
    tab = fishmonger().open_tab("/pickups")
    for (answer, expected) in [("Cancel", "$0.00"), ("Paid $25.00", "$25.00")] {
      press(tab, "Hand over to Ann")
      press(tab, answer)
      expect taken(tab) == expected and notices(tab) == []
    }
  })
}
