// The counter: handing over, recording a payment, and undoing one.
import calls { Seen }
import tasks
import test_tabs { BrowserTab, css }
import server/scenarios { TestClient, becomes_true, wait }
import ./helpers/accounts { fishmonger, joined, signed_in }
import ./helpers/customers { place }
import ./helpers/days { friday, next_monday, saturday, set_clock, sunday }
import ./helpers/fishmongers {
  bag_of, collect, list_fish, lower_price, mark_cut, mark_ran_out, move_to, post_price,
  undo_payment,
}
import ./helpers/markets { BusyMarket, busy_market, friday_market }
import ./helpers/pages { notices, press, stats }
import ./histories
import ./main { play }
import ./model/comparisons { check_lists }
import ./model/driver { Driver }
import ./model/plain_model { Model }
import ./model/steps { Kind, Step, Who }
import ./offers { Offer }
import ./pickups

with scenarios, test_tabs

test "the counter adds up each customer's fish, and the day's takings" {
  play(() => {
    tab = busy_market().flo.open_tab("/pickups")
    expect tab.texts(css(".customer b")) == ["ann", "bo"]
    expect tab.texts(css(".bag .what")) == ["8 oz Cod", "1 lb 4 oz Hake", "1 lb 9 oz Cod"]
    expect tab.texts(css(".to-pay")) == ["$27.50", "$39.06"]
    expect stats(tab) == ["2 customers", "$66.56", "$0.00"]

    tab.click("Hand over to ann")
    tab.click("Paid $27.50")
    expect stats(tab) == ["1 customer", "$39.06", "$27.50"]
    expect tab.texts(css(".to-pay")) == ["$39.06"] and tab.texts(css(".paid")) == ["Paid $27.50"]
    tab.click("Undo the pickup by ann")
    tab.click("Mark it unpaid")
    expect stats(tab) == ["2 customers", "$66.56", "$0.00"]
  })
}

test "a customer is found by their ticket" {
  play(() => {
    flo = busy_market().flo
    tab = flo.open_tab("/pickups")
    tab.type("Name or ticket", bag_of(flo, "bo").ticket)
    wait(1s)
    expect tab.texts(css(".customer b")) == ["bo"]
  })
}

test "nobody pays for a piece that ran out, and one that's paid for can't run out" {
  play(() => {
    BusyMarket { flo, cod, .. } = busy_market()
    mark_ran_out(flo, cod, "ann")
    for customer in ["ann", "bo"] { collect(flo, customer) }
    expect bag_of(flo, "ann").paid == 15.00
    for ran_out in [true, false] {
      expect mark_ran_out(flo, cod, "bo", ran_out) fails e
        and e.message == "That piece has already been collected."
    }
  })
}

test "a customer can't see the counter, or say that they've paid" {
  play(() => {
    BusyMarket { flo, ann, .. } = busy_market()
    seen = Seen.of(bag_of(flo, "ann"))
    expect ann.send(Server.pickups.list(none)) fails e and e.kind is :forbidden
    expect ann.send(Server.pickups.hand_over(seen)) fails e and e.kind is :forbidden
  })
}

// ## Taking money while other devices are at work

// It's Friday, and each of them gets a pound of cod at $25.
fn a_pound_each(names: [Str]) -> (TestClient, Int) {
  set_clock(friday, 10h)
  flo = fishmonger()
  cod = list_fish(flo, "Cod", friday)
  for name in names { place(joined(name), cod, 16, 30.00) }
  post_price(flo, cod, 25.00)
  (flo, cod)
}

fn taken(tab: BrowserTab) -> Text { copy stats(tab)[2] }

test "marking a piece cut on another device doesn't stop its payment" {
  set_time_limit(2m)
  play(() => {
    (flo, cod) = a_pound_each(["Ann", "Bo", "Cy"])
    tab = fishmonger().open_tab("/pickups")
    for name in ["Ann", "Bo"] { mark_cut(flo, cod, name) }
    wait(2m)
    for name in ["Ann", "Bo", "Cy"] {
      press(tab, "Hand over to {name}")
      expect tab.is_visible("Take $25.00 from {name}")
      if name == "Cy" { mark_cut(flo, cod, name) }
      press(tab, "Paid $25.00")
      expect notices(tab) == []
    }

    expect taken(tab) == "$75.00"
    tab.close()
    set_clock(saturday, 10h)
    expect flo.send(Server.histories.list()).values().map(history => history.missed) == [0, 0, 0]
  })
}

test "a lower price only stops a payment if it comes after Hand over" {
  set_time_limit(2m)
  play(() => {
    (flo, cod) = a_pound_each(["Ann", "Bo"])
    tab = fishmonger().open_tab("/pickups")
    lower_price(flo, cod, 24.00)
    wait(2m)
    press(tab, "Hand over to Ann")
    press(tab, "Paid $24.00")
    expect taken(tab) == "$24.00" and notices(tab) == []

    press(tab, "Hand over to Bo")
    lower_price(flo, cod, 22.00)
    press(tab, "Paid $24.00")
    expect taken(tab) == "$24.00"
    expect notices(tab)
      == ["Bo’s payment wasn’t recorded. Their total has changed from $24.00 to $22.00."]
    press(tab, "Hand over to Bo")
    press(tab, "Paid $22.00")
    expect taken(tab) == "$46.00" and notices(tab) == []
  })
}

test "the second device to take a payment is told who has already paid" {
  set_time_limit(2m)
  play(() => {
    _ = a_pound_each(["Ann"])
    (first, second) = (fishmonger().open_tab("/pickups"), fishmonger().open_tab("/pickups"))
    for tab in [first, second] { press(tab, "Hand over to Ann") }
    for tab in [first, second] { press(tab, "Paid $25.00") }
    expect taken(first) == "$25.00" and taken(second) == "$25.00"
    expect notices(first) == []
    expect notices(second) == ["Ann has already paid, so this payment wasn’t recorded."]
  })
}

test "a piece that runs out during the question stops its payment, until that's undone" {
  set_time_limit(2m)
  play(() => {
    (flo, cod) = a_pound_each(["Ann", "Bo"])
    tab = fishmonger().open_tab("/pickups")
    press(tab, "Hand over to Ann")
    expect tab.is_visible("Take $25.00 from Ann")
    mark_ran_out(flo, cod, "Ann")
    press(tab, "Paid $25.00")
    expect taken(tab) == "$0.00"
    expect notices(tab) == [
      "Ann’s payment wasn’t recorded. The pieces that are waiting for them have changed, and now come to $0.00.",
    ]

    mark_ran_out(flo, cod, "Ann", false)
    press(tab, "Hand over to Ann")
    press(tab, "Paid $25.00")
    expect taken(tab) == "$25.00" and notices(tab) == []
  })
}

test "a different weight isn't recorded, even at the same total" {
  play(() => {
    (flo, _) = a_pound_each([])
    (hake, bo) = (list_fish(flo, "Hake", friday), joined("Bo"))
    place(bo, hake, 20, 20.00, :shrink)
    post_price(flo, hake, 25.00)
    shown = bag_of(flo, "Bo")
    lower_price(flo, hake, 20.00)
    bo.send(Server.offers.accept(hake, Seen.of(Offer { ounces: 20, cost: shown.to_pay })))
    expect flo.send(Server.pickups.hand_over(Seen.of(shown))) fails e
      and e.message
        == "Bo’s payment wasn’t recorded. The weight of their fish has changed, and it now comes to $25.00."
    expect bag_of(flo, "Bo").paid == 0
  })
}

test "a different fish isn't recorded, even at the same weight and total" {
  play(() => {
    (flo, cod) = a_pound_each(["Ann"])
    (hake, shown) = (list_fish(flo, "Hake", friday), bag_of(flo, "Ann"))
    place(signed_in("Ann"), hake, 16, 30.00)
    post_price(flo, hake, 25.00)
    mark_ran_out(flo, cod, "Ann")
    expect flo.send(Server.pickups.hand_over(Seen.of(shown))) fails e
      and e.message
        == "Ann’s payment wasn’t recorded. The pieces that are waiting for them have changed, and now come to $25.00."
    expect bag_of(flo, "Ann").paid == 0
  })
}

test "a lower price that leaves the total as it was doesn't stop a payment" {
  play(() => {
    (flo, _) = a_pound_each([])
    hake = list_fish(flo, "Hake", friday)
    place(joined("Bo"), hake, 1, 30.00)
    post_price(flo, hake, 25.00)
    shown = bag_of(flo, "Bo")
    lower_price(flo, hake, 24.99)
    flo.send(Server.pickups.hand_over(Seen.of(shown)))
    expect bag_of(flo, "Bo").paid == 1.56
  })
}

test "a payment is for the day that was shown, even if the screen moves on to the next market" {
  set_time_limit(2m)
  play(() => {
    (flo, _) = a_pound_each(["Ann"])
    _ = list_fish(flo, "Hake", saturday)
    set_clock(friday, 23h + 59m)
    tab = fishmonger().open_tab("/pickups")
    press(tab, "Hand over to Ann")
    set_clock(saturday, 1m)
    wait(3s)
    expect tab.count(css(".to-pay")) == 0
    press(tab, "Paid $25.00")
    expect flo.send(Server.pickups.list(friday)).bags[0].paid == 25.00 and notices(tab) == []
  })
}

test "a payment whose reply is lost is recorded once, with no notice" {
  set_time_limit(2m)
  play(() => {
    _ = a_pound_each(["Ann"])
    tab = fishmonger().open_tab("/pickups")
    press(tab, "Hand over to Ann")
    tab.set_network(each(:lost_reply(1), :lost_request(1), :repeat(5s)))
    press(tab, "Paid $25.00")
    wait(10s)
    expect taken(tab) == "$25.00" and notices(tab) == []
  })
}

test "each payment that isn't recorded has its own notice, on a bad connection too" {
  set_time_limit(2m)
  play(() => {
    (flo, cod) = a_pound_each(["Ann", "Bo"])
    tab = fishmonger().open_tab("/pickups")
    tab.set_network(:offline)
    lower_price(flo, cod, 24.00)
    for name in ["Ann", "Bo"] {
      press(tab, "Hand over to {name}")
      press(tab, "Paid $25.00")
      expect tab.is_disabled("Hand over to {name}")
    }

    (outage, why) = each(
      (0s, "Their total has changed from $25.00 to $24.00."),
      (1m, "The server can't be reached. Please try again."),
    )
    wait(outage)
    tab.set_network(:ok)
    wait(20s)
    expect notices(tab) == ["Ann", "Bo"].map(name => "{name}’s payment wasn’t recorded. {why}")
  })
}

test "a question that's declined records nothing, and can be asked again" {
  set_time_limit(2m)
  play(() => {
    _ = a_pound_each(["Ann"])
    tab = fishmonger().open_tab("/pickups")
    for (answer, expected) in [("Cancel", "$0.00"), ("Paid $25.00", "$25.00")] {
      press(tab, "Hand over to Ann")
      press(tab, answer)
      expect taken(tab) == expected and notices(tab) == []
    }
  })
}

test "a total that changes while the fishmonger is taking it isn't recorded" {
  play(() => {
    BusyMarket { flo, tuna, .. } = busy_market()
    tab = flo.open_tab("/pickups")
    tab.click("Hand over to ann")
    post_price(flo, tuna, 30.00)
    wait(3s)
    tab.click("Paid $27.50")
    expect notices(tab) == [
      "ann’s payment wasn’t recorded. The pieces that are waiting for them have changed, and now come to $57.50.",
    ]
    expect bag_of(flo, "ann").paid == 0
    expect tab.texts(css(".to-pay")) == ["$57.50", "$39.06"]
  })
}

test "if two people hand over the same bag at once, it's only paid for once" {
  play(() => {
    flo = busy_market().flo
    handing_over = Server.pickups.hand_over(Seen.of(bag_of(flo, "ann")))
    simulate(only: [], () => {
      replies = tasks.map_index(2, _ => flo.post_call(handing_over))
      expect replies.count(reply => reply.status() == 200) == 1
    })

    expect collect(flo, "ann") fails e and e.message == "ann has nothing left to collect."
  })
}

// ## Undoing a payment

test "a second visit is charged, and undone, by itself" {
  play(() => {
    BusyMarket { flo, tuna, .. } = busy_market()
    collect(flo, "ann")
    wait(1h)
    post_price(flo, tuna, 30.00)
    between_visits = bag_of(flo, "ann")
    expect between_visits.to_pay == 30.00 and between_visits.paid == 27.50
    collect(flo, "ann")
    expect bag_of(flo, "ann").paid == 57.50
    undo_payment(flo, "ann")
    expect bag_of(flo, "ann") == between_visits
  })
}

test "marking a piece cut, or undoing that, doesn't stop an earlier payment being undone" {
  set_time_limit(2m)
  play(() => {
    (flo, _) = a_pound_each(["Ann"])
    tuna = list_fish(flo, "Tuna", friday)
    place(signed_in("Ann"), tuna, 16, 30.00)
    collect(flo, "Ann")
    post_price(flo, tuna, 30.00)

    (tab, is_cut) = (fishmonger().open_tab("/pickups"), each(true, false))
    mark_cut(flo, tuna, "Ann", not is_cut)
    press(tab, "Undo the pickup by Ann")
    mark_cut(flo, tuna, "Ann", is_cut)
    press(tab, "Mark it unpaid")
    expect stats(tab) == ["1 customer", "$55.00", "$0.00"] and notices(tab) == []
  })
}

test "an Undo is refused if its customer pays for more during the question" {
  set_time_limit(2m)
  play(() => {
    (flo, _) = a_pound_each(["Ann"])
    hake = list_fish(flo, "Hake", friday)
    place(signed_in("Ann"), hake, 8, 30.00)
    collect(flo, "Ann")
    wait(1m)
    post_price(flo, hake, 15.00)

    tab = fishmonger().open_tab("/pickups")
    press(tab, "Undo the pickup by Ann")
    expect tab.is_visible("Undo the last pickup by Ann?")
    collect(flo, "Ann")
    press(tab, "Mark it unpaid")
    expect notices(tab) == ["Ann’s pickup wasn’t undone, since what they’ve paid has changed."]
    expect taken(tab) == "$32.50"

    press(tab, "Undo the pickup by Ann")
    press(tab, "Mark it unpaid")
    expect stats(tab) == ["1 customer", "$7.50", "$25.00"]
  })
}

const too_late_for_payment = "A payment can only be undone on the day that it was recorded."

test "a payment can be undone until midnight on the day that it was recorded" {
  play(() => {
    flo = friday_market().flo
    day = each(friday, saturday)
    set_clock(day, 10h + 30m)
    collect(flo, "ann")
    set_clock(day, 23h + 50m)
    tab = flo.open_tab("/pickups")
    tab.click("Undo the pickup by ann")
    tab.click("Mark it unpaid")
    expect tab.texts(css(".to-pay")) == ["$27.50", "$39.06"]
  })
}

test "the next day a payment has no Undo, and a screen that's behind is told why" {
  play(() => {
    flo = friday_market().flo
    (day, next_day) = each((friday, saturday), (saturday, sunday))
    set_clock(day, 10h + 30m)
    collect(flo, "ann")
    tab = flo.open_tab("/pickups")
    tab.set_network(:offline)
    set_clock(next_day, 1m)
    tab.click("Undo the pickup by ann")
    tab.click("Mark it unpaid")
    tab.set_network(:ok)
    expect becomes_true(10s, () => tab.has_text(css("body"), too_late_for_payment))

    tab.reload()
    expect stats(tab) == ["1 customer", "$39.06", "$27.50"]
    expect not tab.is_visible("Undo the pickup by ann")
  })
}

test "a new time zone doesn't bring back the day of a payment" {
  play(() => {
    flo = friday_market().flo
    set_clock(saturday, 10h)
    collect(flo, "ann")
    set_clock(sunday, 30m)
    move_to(flo, "America/Los_Angeles")  // It's still Saturday there.
    expect undo_payment(flo, "ann") fails e and e.message == too_late_for_payment
  })
}

// `ahead` is how far each is ahead of New York in early March.
table Zone   | id: Str              | ahead: Duration {
  honolulu   | "Pacific/Honolulu"   | -5h
  new_york   | "America/New_York"   | 0h
  lisbon     | "Europe/Lisbon"      | 5h
  kiritimati | "Pacific/Kiritimati" | 19h
}

type Hour = Int where 0 <= it <= 23
type Gap = Int where 0 <= it <= 8

test "however the zone moves, a payment is final from the midnight that followed it" (
  first: Zone,
  hour: Hour,
  moves: [(Gap, Zone); 4],
) {
  set_time_limit(2m)
  play(() => {
    flo = friday_market().flo
    set_clock(sunday, 0h)
    move_to(flo, first.id)

    // This is the time in the first zone, counted from the start of the payment's day.
    var time = 1h * hour + 30m
    set_clock(next_monday, time - first.ahead)
    collect(flo, "ann")
    for (gap, zone) in moves {
      time += 1h * gap + 1m
      set_clock(next_monday, time - first.ahead)
      move_to(flo, zone.id)
      expect flo.send(Server.pickups.list(friday)).undoable.is_empty() == (time >= 24h)
    }

    _ = flo.post_call(Server.pickups.undo_hand_over(Seen.of(bag_of(flo, "ann"))))
    expect bag_of(flo, "ann").to_pay == if time >= 24h { 0 } else { 27.50 }
  })
}

// ## Against the model, with any changes from other devices

table Meanwhile | step: Step {
  cut           | :set_cut(:ann, :cod, true)
  uncut         | :set_cut(:ann, :cod, false)
  cut_hake      | :set_cut(:ann, :hake, true)
  run_out       | :set_ran_out(:ann, :cod, true)
  find_more     | :set_ran_out(:ann, :cod, false)
  post_hake     | :post(:hake, :middle, :plenty)
  lower         | :lower(:cod, :low)
  take_offer    | :take_offer(:ann, :cod)
  pay           | :hand_over(:ann, :cod)
  undo          | :undo_hand_over(:ann, :cod)
  bo_pays       | :hand_over(:bo, :cod)
}

type Interlude = List<Meanwhile> where it.size <= 3

const counter_opens: List<Step> = [
  :order(:ann, :cod, :thrifty), :order(:ann, :hake, :lavish), :order(:bo, :cod, :firm),
  :post(:cod, :middle, :plenty),
]

// The pieces that Ann would take, and what she would pay for them.
fn anns_sale(model: Model) -> (List<(Kind, Int)>, Int) {
  due = model.rows_of(:ann, 0).filter(row => row.is_due())
  (due.map(row => (row.kind, row.ounces)), model.to_pay(:ann, 0))
}

fn anns_payments(model: Model) -> List<(Kind, Int)> {
  model.rows_of(:ann, 0).filter_map(row => (row.kind, (try row.paid).1))
}

test "a payment is recorded just when its pieces and its total are as they were shown" (
  before: Interlude,
  while_asking: Interlude,
) {
  set_time_limit(5m)
  play(() => {
    var driver = Driver(), model = Model {}
    driver.follow(edit model, counter_opens)
    tab = driver.flo.open_tab("/pickups")
    driver.follow(edit model, before.map(it => it.step))
    (pieces, cents) = anns_sale(model)
    if pieces.is_empty() { return }

    press(tab, "Hand over to ann")
    driver.follow(edit model, while_asking.map(it => it.step))
    press(tab, "Paid ${cents / 100}.{(cents % 100).zero_pad(2)}")
    if anns_sale(model) == (pieces, cents) {
      expect model.apply(:hand_over(:ann, :cod)) and notices(tab) == []
    } else {
      expect notices(tab) is [notice]
        and notice.starts_with("ann")
        and notice.contains("wasn’t recorded")
    }

    for who in Who.all { check_lists(driver, model, who, 0) }
  })
}

test "an Undo goes through just when what's been paid is as it was shown" (
  before: Interlude,
  while_asking: Interlude,
) {
  set_time_limit(5m)
  play(() => {
    var driver = Driver(), model = Model {}
    driver.follow(edit model, counter_opens + [Meanwhile.pay.step, Meanwhile.post_hake.step])
    tab = driver.flo.open_tab("/pickups")
    driver.follow(edit model, before.map(it => it.step))
    payments = anns_payments(model)
    if payments.is_empty() { return }

    press(tab, "Undo the pickup by ann")
    for meanwhile in while_asking {
      driver.follow(edit model, [meanwhile.step])

      // The question goes once there's nothing left to undo.
      if anns_payments(model).is_empty() {
        expect not tab.is_visible("Mark it unpaid")
        return
      }
    }

    press(tab, "Mark it unpaid")
    if anns_payments(model) == payments {
      expect model.apply(:undo_hand_over(:ann, :cod)) and notices(tab) == []
    } else {
      expect notices(tab) is [notice] and notice.starts_with("ann")
    }

    for who in Who.all { check_lists(driver, model, who, 0) }
  })
}
