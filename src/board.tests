import test_tabs { css, open_tab }
import server/scenarios { wait }
import ./helpers/accounts { fishmonger, joined }
import ./helpers/customers { listings }
import ./helpers/days { friday, monday, next_friday, wait_days }
import ./helpers/fishmongers { list_fish, post_price }
import ./main { play }

test "the board has each day's fish, soonest day first" with scenarios, test_tabs {
  play(() => {
    (flo, tab) = (fishmonger(), joined("ann").open_tab("/"))
    expect tab.is_visible("Nothing is listed yet")
    _ = list_fish(flo, "Tuna", next_friday)
    _ = list_fish(flo, "Hake", friday)
    _ = list_fish(flo, "Cod", friday)
    tab.reload()
    expect tab.texts(css("h2")) == ["Friday, Mar 5", "Friday, Mar 12"]
    expect tab.texts(css(".fish h3")) == ["Hake", "Cod", "Tuna"]
  })
}

test "a day stays on the board until midnight at the stall" with scenarios {
  play(() => {
    _ = list_fish(fishmonger(), "Cod")
    wait(19h + 50m)
    expect listings().size == 1
    wait(10m)
    expect listings().is_empty()
  })
}

test "a fish shows its last four prices, and one far from the last is questioned"
    with scenarios, test_tabs {
  play(() => {
    flo = fishmonger()
    prices: [Price] = [11.00, 12.00, 13.00, 14.00, 15.00]
    for i, day in monday.through(friday) {
      post_price(flo, list_fish(flo, "cod", day), prices[i])
      post_price(flo, list_fish(flo, "Cod cheeks", day), 30.00)
      wait_days(1)
    }

    _ = list_fish(flo, "Cod", friday.plus_days(1) else never)
    tab = flo.open_tab("/")
    expect tab.is_visible("Was $15.00/lb on Mar 5")
    tab.click("Post the price of Cod")
    expect tab.texts(css(".past-prices b")) == ["$15.00", "$14.00", "$13.00", "$12.00"]
    for (typed, is_odd) in [("160", true), ("1.60", true), ("16", false)] {
      tab.type("Today’s price", typed)
      expect tab.is_visible("That’s a long way from $15.00/lb. Is it right?") == is_odd
    }
  })
}

test "a visitor sees the next market's fish beside the sign-in form" with scenarios, test_tabs {
  play(() => {
    flo = fishmonger()
    post_price(flo, list_fish(flo, "Cod"), 18.50)
    _ = (list_fish(flo, "Hake"), list_fish(flo, "Tuna", friday))
    tab = open_tab("/")
    expect tab.texts(css(".chalkboard li > *")) == ["Cod", "$18.50/lb", "Hake", "market price"]
    expect tab.is_visible("Sign in")
  })
}
