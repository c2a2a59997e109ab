// What becomes of a customer's orders while their account is disabled.
import test_tabs { BrowserTab, css }
import server/scenarios { checkpoint, wait }
import ./helpers/accounts { fishmonger, joined }
import ./helpers/customers { place }
import ./helpers/days { friday, set_clock }
import ./helpers/emails { only_mail }
import ./helpers/fishmongers {
  bag_of, collect, list_fish, mark_cut, mark_ran_out, post_price, set_disabled,
}
import ./helpers/markets { BusyMarket, friday_market }
import ./helpers/pages { stats }
import ./main { play }
import ./pieces { Stage }

with scenarios, test_tabs

// The customer in each row that has the words.
fn marked(tab: BrowserTab) -> List<Text> {
  rows = tab.texts(css("tbody tr")).filter(row => row.contains("Account disabled"))
  rows.map(row => if row.starts_with("ann") { "ann" } else { "bo" })
}

test "a disabled customer's order stays sealed, and is then marked on both lists" {
  play(() => {
    set_clock(friday, 10h)
    (flo, ann, bo) = (fishmonger(), joined("ann"), joined("bo"))
    (cod, hake) = (list_fish(flo, "Cod", friday), list_fish(flo, "Hake", friday))
    place(ann, cod, 8, 30.00)
    place(ann, hake, 20, 14.00)
    post_price(flo, hake, 12.00)
    (list, counter) = (flo.open_tab("/cutting"), flo.open_tab("/pickups"))
    with_no_order = (list.screen(), counter.screen())

    place(bo, cod, 32, 20.00, :shrink)
    set_disabled(flo, "bo", true)
    wait(3s)
    expect (list.screen(), counter.screen()) == with_no_order

    post_price(flo, cod, 25.00)
    wait(3s)
    expect marked(list) == ["bo"] and marked(counter) == ["bo"]
    expect list.texts(css(".weight")) == ["1 lb 9 oz", "8 oz", "1 lb 4 oz"]
    expect list.texts(css(".cost")) == ["$39.06", "$12.50", "$15.00"]
    expect stats(counter) == ["2 customers", "$66.56", "$0.00"]

    set_disabled(flo, "bo", false)
    wait(3s)
    expect marked(list).is_empty() and marked(counter).is_empty()
  })
}

test "disabling someone marks each of their rows, on screen and in print, and changes nothing else" {
  set_time_limit(3m)
  (path, stage) = (each("/cutting", "/pickups"), each(Stage.all))
  play(() => {
    BusyMarket { flo, cod, .. } = friday_market()
    match stage {
      :to_cut => {}
      :cut => mark_cut(flo, cod, "ann")
      :collected => collect(flo, "ann")
      :ran_out => mark_ran_out(flo, cod, "ann")
    }

    tab = flo.open_tab(path)
    before = tab.screen()
    set_disabled(flo, "ann", true)
    wait(3s)
    expect tab.screen().replace("Account disabled", "") == before

    for is_printing in [false, true] {
      tab.set_printing(is_printing)
      expect marked(tab) == List.filled(if path == "/cutting" { 2 } else { 1 }, "ann")
    }
  })
}

test "a bag can be handed over as it was seen, though its customer has been disabled since" {
  play(() => {
    flo = friday_market().flo
    tab = flo.open_tab("/pickups")
    tab.click("Hand over to bo")
    set_disabled(flo, "bo", true)
    wait(3s)
    tab.click("Paid $39.06")
    expect bag_of(flo, "bo").paid == 39.06
  })
}

test "a disabled customer isn't emailed their price, even once they're enabled" {
  play(() => {
    set_clock(friday, 10h)
    (flo, ann, bo) = (fishmonger(), joined("ann"), joined("bo"))
    cod = list_fish(flo, "Cod", friday)
    place(ann, cod, 16, 30.00)
    set_disabled(flo, "ann", true)
    place(bo, cod, 32, 20.00, :shrink)
    since = checkpoint()
    post_price(flo, cod, 25.00)
    wait(6m)
    expect only_mail(since, "bo")[0] == "Cod: 1 lb 9 oz at $25.00/lb, $39.06."
    expect since.outgoing_calls("MAIL ann@example.com").is_empty()

    set_disabled(flo, "ann", false)
    wait(10m)
    expect since.outgoing_calls("MAIL ann@example.com").is_empty()
  })
}
