// The cutting list, and marking its pieces as cut or run out.
import test_tabs { css }
import server/scenarios { becomes_true, wait }
import ./cutting
import ./helpers/accounts { fishmonger }
import ./helpers/customers { settled }
import ./helpers/days { friday, next_monday, saturday, set_clock, wait_days }
import ./helpers/fishmongers { bag_of, list_fish, mark_cut, mark_ran_out, piece_for }
import ./helpers/markets { BusyMarket, busy_market, friday_market }
import ./helpers/pages { stats }
import ./main { play }

with scenarios, test_tabs

test "the cutting list has the orders that stand, heaviest first" {
  play(() => {
    tab = busy_market().flo.open_tab("/cutting")
    expect tab.texts(css("section h2")) == ["Cod", "Hake"]
    expect tab.texts(css(".fish-total"))
      == ["2 lb 1 oz in 2 pieces, at $25.00/lb", "1 lb 4 oz in 1 piece, at $12.00/lb"]
    expect tab.texts(css(".customer b")) == ["bo", "ann", "ann"]
    expect tab.texts(css(".weight")) == ["1 lb 9 oz", "8 oz", "1 lb 4 oz"]
    expect tab.texts(css(".cost")) == ["$39.06", "$12.50", "$15.00"]
    expect stats(tab) == ["3 lb 5 oz", "0 of 3", "$66.56"]
    expect tab.is_visible("No price has been posted for Tuna, so any orders are sealed.")
  })
}

test "a piece that's cut, or that there's no fish for, leaves what's to cut" {
  play(() => {
    BusyMarket { flo, ann, bo, .. } = busy_market()
    tab = flo.open_tab("/cutting")
    tab.click("Mark cut: Cod for ann")
    expect stats(tab) == ["2 lb 13 oz", "1 of 3", "$66.56"]
    expect ann.open_tab("/").texts(css(".fish .badge")) == ["Ready", "Stands", "Sealed"]

    tab.click("Ran out of Cod for bo")
    tab.click("Leave it unfilled")
    expect stats(tab) == ["1 lb 4 oz", "1 of 2", "$27.50"]
    expect tab.is_visible("8 oz in 1 piece, at $25.00/lb")
    expect bo.open_tab("/").texts(css(".own-order b, .fish .badge"))
      == ["Nothing to pay", "Ran out"]

    tab.click("Undo Cod for bo")
    tab.click("Undo Cod for ann")
    expect stats(tab) == ["3 lb 5 oz", "0 of 3", "$66.56"] and settled(bo) == ["25 oz for 39.06"]
  })
}

test "the list opens at the latest market day, and goes to the others" {
  play(() => {
    flo = fishmonger()
    tab = flo.open_tab("/cutting")
    expect tab.is_visible("Nothing to cut")
    tab.close()
    _ = (list_fish(flo, "Cod"), list_fish(flo, "Hake"), list_fish(flo, "Eel", friday))
    wait_days(1)
    later = flo.open_tab("/cutting")
    expect later.is_visible("Monday, Mar 1 · yesterday")
    later.click("Mar 5")
    expect later.is_visible("No price has been posted for Eel, so any orders are sealed.")
    later.click("Mar 1")
    expect later.address() == "/cutting?day=2027-03-01"
  })
}

test "a customer can't read or mark the list, and nor can a screen that's behind" {
  play(() => {
    BusyMarket { flo, ann, cod, .. } = busy_market()
    piece = piece_for(flo, cod, "ann")
    expect ann.send(Server.cutting.list(none)) fails e and e.kind is :forbidden
    expect ann.send(Server.cutting.set_ran_out(piece, true)) fails e and e.kind is :forbidden
    flo.send(Server.cutting.set_ran_out(piece, true))
    expect flo.send(Server.cutting.set_cut(piece, true)) fails e and e.code == "changed_elsewhere"
    expect mark_cut(flo, cod, "ann") fails e and e.message.contains("no longer waiting")
  })
}

// ## When "Ran out" becomes final

const too_late_for_ran_out = "“Ran out” can only be undone on that fish’s market day."

test "running out can be undone until midnight on market day" {
  play(() => {
    BusyMarket { flo, cod, .. } = friday_market()
    mark_ran_out(flo, cod, "bo")
    set_clock(friday, 23h + 50m)
    flo.open_tab("/cutting").click("Undo Cod for bo")
    expect bag_of(flo, "bo").to_pay == 39.06
  })
}

test "after market day running out has no Undo, and a screen that's behind is told why" {
  play(() => {
    BusyMarket { flo, cod, .. } = friday_market()
    mark_ran_out(flo, cod, "bo")
    tab = flo.open_tab("/cutting")
    tab.set_network(:offline)
    set_clock(saturday, 1m)
    tab.click("Undo Cod for bo")
    tab.set_network(:ok)
    expect becomes_true(10s, () => tab.has_text(css("body"), too_late_for_ran_out))

    tab.reload()
    expect not tab.is_visible("Undo Cod for bo") and bag_of(flo, "bo").to_pay == 0
  })
}

test "a fishmonger who runs out after market day is told first that it's final" {
  play(() => {
    flo = friday_market().flo
    day = each(friday, next_monday)
    set_clock(day, 11h)
    tab = flo.open_tab("/cutting")
    tab.click("Ran out of Cod for bo")
    expect tab.has_text(css("dialog"), "final") == (day != friday)
    tab.click("Leave it unfilled")
    expect bag_of(flo, "bo").to_pay == 0
    expect tab.is_visible("Undo Cod for bo") == (day == friday)
  })
}

test "running out isn't made final by a question that didn't say so" {
  play(() => {
    flo = friday_market().flo
    set_clock(friday, 23h + 59m)
    tab = flo.open_tab("/cutting")
    tab.click("Ran out of Cod for bo")
    set_clock(saturday, 1m)
    wait(3s)
    tab.click("Leave it unfilled")
    expect bag_of(flo, "bo").to_pay == 39.06

    wait(1s)
    tab.click("Ran out of Cod for bo")
    expect tab.has_text(css("dialog"), "final")
    tab.click("Leave it unfilled")
    expect bag_of(flo, "bo").to_pay == 0
  })
}
