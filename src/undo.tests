// How long a payment, or "ran out", can be undone.
import calls { Seen }
import test_tabs { css }
import server/scenarios { becomes_true, wait }
import ./helpers/days { friday, next_monday, saturday, set_clock, sunday }
import ./helpers/fishmongers { bag_of, collect, mark_ran_out, move_to, undo_payment }
import ./helpers/markets { BusyMarket, friday_market }
import ./helpers/pages { stats }
import ./main { play }
import ./pickups

with scenarios, test_tabs

const too_late_for_payment = "A payment can only be undone on the day that it was recorded."
const too_late_for_ran_out = "“Ran out” can only be undone on that fish’s market day."

test "a payment can be undone until midnight on the day that it was recorded" {
  play(() => {
    flo = friday_market().flo
    day = each(friday, saturday)
    set_clock(day, 10h + 30m)
    collect(flo, "ann")
    set_clock(day, 23h + 50m)
    tab = flo.open_tab("/pickups")
    tab.click("Undo the pickup by ann")
    tab.click("Mark it unpaid")
    expect tab.texts(css(".to-pay")) == ["$27.50", "$39.06"]
  })
}

test "the next day a payment has no Undo, and a screen that's behind is told why" {
  play(() => {
    flo = friday_market().flo
    (day, next_day) = each((friday, saturday), (saturday, sunday))
    set_clock(day, 10h + 30m)
    collect(flo, "ann")
    tab = flo.open_tab("/pickups")
    tab.set_network(:offline)
    set_clock(next_day, 1m)
    tab.click("Undo the pickup by ann")
    tab.click("Mark it unpaid")
    tab.set_network(:ok)
    expect becomes_true(10s, () => tab.has_text(css("body"), too_late_for_payment))

    tab.reload()
    expect stats(tab) == ["1 customer", "$39.06", "$27.50"]
    expect not tab.is_visible("Undo the pickup by ann")
  })
}

test "a new time zone doesn't bring back the day of a payment" {
  play(() => {
    flo = friday_market().flo
    set_clock(saturday, 10h)
    collect(flo, "ann")
    set_clock(sunday, 30m)
    move_to(flo, "America/Los_Angeles")  // It's still Saturday there.
    expect undo_payment(flo, "ann") fails e and e.message == too_late_for_payment
  })
}

// `ahead` is how far each is ahead of New York in early March.
table Zone   | id: Str              | ahead: Duration {
  honolulu   | "Pacific/Honolulu"   | -5h
  new_york   | "America/New_York"   | 0h
  lisbon     | "Europe/Lisbon"      | 5h
  kiritimati | "Pacific/Kiritimati" | 19h
}

type Hour = Int where 0 <= it <= 23
type Gap = Int where 0 <= it <= 8

test "however the zone moves, a payment is final from the midnight that followed it" (
  first: Zone,
  hour: Hour,
  moves: [(Gap, Zone); 4],
) {
  set_time_limit(2m)
  play(() => {
    flo = friday_market().flo
    set_clock(sunday, 0h)
    move_to(flo, first.id)

    // This is the time in the first zone, counted from the start of the payment's day.
    var time = 1h * hour + 30m
    set_clock(next_monday, time - first.ahead)
    collect(flo, "ann")
    for (gap, zone) in moves {
      time += 1h * gap + 1m
      set_clock(next_monday, time - first.ahead)
      move_to(flo, zone.id)
      expect flo.send(Server.pickups.list(friday)).undoable.is_empty() == (time >= 24h)
    }

    _ = flo.post_call(Server.pickups.undo_hand_over(Seen.of(bag_of(flo, "ann"))))
    expect bag_of(flo, "ann").to_pay == if time >= 24h { 0 } else { 27.50 }
  })
}

test "running out can be undone until midnight on market day" {
  play(() => {
    BusyMarket { flo, cod, .. } = friday_market()
    mark_ran_out(flo, cod, "bo")
    set_clock(friday, 23h + 50m)
    flo.open_tab("/cutting").click("Undo Cod for bo")
    expect bag_of(flo, "bo").to_pay == 39.06
  })
}

test "after market day running out has no Undo, and a screen that's behind is told why" {
  play(() => {
    BusyMarket { flo, cod, .. } = friday_market()
    mark_ran_out(flo, cod, "bo")
    tab = flo.open_tab("/cutting")
    tab.set_network(:offline)
    set_clock(saturday, 1m)
    tab.click("Undo Cod for bo")
    tab.set_network(:ok)
    expect becomes_true(10s, () => tab.has_text(css("body"), too_late_for_ran_out))

    tab.reload()
    expect not tab.is_visible("Undo Cod for bo") and bag_of(flo, "bo").to_pay == 0
  })
}

test "a fishmonger who runs out after market day is told first that it's final" {
  play(() => {
    flo = friday_market().flo
    day = each(friday, next_monday)
    set_clock(day, 11h)
    tab = flo.open_tab("/cutting")
    tab.click("Ran out of Cod for bo")
    expect tab.has_text(css("dialog"), "final") == (day != friday)
    tab.click("Leave it unfilled")
    expect bag_of(flo, "bo").to_pay == 0
    expect tab.is_visible("Undo Cod for bo") == (day == friday)
  })
}

test "running out isn't made final by a question that didn't say so" {
  play(() => {
    flo = friday_market().flo
    set_clock(friday, 23h + 59m)
    tab = flo.open_tab("/cutting")
    tab.click("Ran out of Cod for bo")
    set_clock(saturday, 1m)
    wait(3s)
    tab.click("Leave it unfilled")
    expect bag_of(flo, "bo").to_pay == 39.06

    wait(1s)
    tab.click("Ran out of Cod for bo")
    expect tab.has_text(css("dialog"), "final")
    tab.click("Leave it unfilled")
    expect bag_of(flo, "bo").to_pay == 0
  })
}
