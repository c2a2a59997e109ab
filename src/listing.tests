import test_tabs { css }
import server/scenarios { anonymous }
import ./account { joined }
import ./board { fishmonger, friday, list_fish, listings, monday, next_friday }
import ./main { play }

with scenarios

test "a fishmonger lists fish, for Friday unless they say otherwise" with test_tabs {
  play(() => {
    tab = fishmonger().open_tab("/")
    tab.click("List a fish")
    expect tab.value("Market day") == "2027-03-05"
    tab.type("Fish and cut", " Cod fillets ")
    tab.type("Note", "Line caught")
    tab.click("Add to the board")
    expect tab.texts(css("h2")) == ["Friday, Mar 5"] and tab.is_visible("Line caught")
    expect listings().map(fish => fish.name) == ["Cod fillets"]
  })
}

test "nobody else can list a fish" with test_tabs {
  play(() => {
    (ann, adding) = (joined("ann"), Server.listing.add(friday, "Cod", ""))
    expect not ann.open_tab("/").is_visible("List a fish")
    expect ann.send(adding) fails e and e.kind is :forbidden
    expect anonymous().send(adding) fails e and e.kind is :signed_out
  })
}

test "a fish is listed once for a day, however it's capitalized" {
  play(() => {
    flo = fishmonger()
    _ = list_fish(flo, "Cod", friday)
    expect list_fish(flo, " COD", friday) fails e
      and e.message == "Cod is already listed for that day."
    _ = list_fish(flo, "Cod", next_friday)
  })
}

test "a market day is from today to eight weeks ahead" {
  play(() => {
    flo = fishmonger()
    for days in [0, 56] { _ = list_fish(flo, "Cod", monday.plus_days(days) else never) }
    expect list_fish(flo, "Cod", monday.plus_days(-1) else never) fails e
      and e.message == "That day has already passed."
    expect list_fish(flo, "Cod", monday.plus_days(57) else never) fails e
      and e.message == "Choose a day in the next 8 weeks."
  })
}
