import test_tabs { css }
import server/scenarios { anonymous, becomes_true }
import ./account { joined }
import ./board { fishmonger, friday, list_fish, listings, monday, next_friday, wait_days }
import ./main { play }
import ./orders { place, settled }
import ./prices { post_price }

with scenarios

test "a fishmonger lists fish, for Friday unless they say otherwise" with test_tabs {
  play(() => {
    tab = fishmonger().open_tab("/")
    tab.click("List a fish")
    expect tab.value("Market day") == "2027-03-05"
    tab.type("Fish and cut", " Cod fillets ")
    tab.type("Note", "Line caught")
    tab.click("Add to the board")
    expect tab.texts(css("h2")) == ["Friday, Mar 5"] and tab.is_visible("Line caught")
    expect listings().map(fish => fish.name) == ["Cod fillets"]
  })
}

test "nobody else can list a fish" with test_tabs {
  play(() => {
    (ann, adding) = (joined("ann"), Server.listing.add(friday, "Cod", ""))
    expect not ann.open_tab("/").is_visible("List a fish")
    expect ann.send(adding) fails e and e.kind is :forbidden
    expect anonymous().send(adding) fails e and e.kind is :signed_out
  })
}

test "a fish is listed once for a day, however it's capitalized" {
  play(() => {
    flo = fishmonger()
    _ = list_fish(flo, "Cod", friday)
    expect list_fish(flo, " COD", friday) fails e
      and e.message == "Cod is already listed for that day."
    _ = list_fish(flo, "Cod", next_friday)
  })
}

test "a fish with a price can't be listed again with an extra space, to sell for more" {
  play(() => {
    flo = fishmonger()
    post_price(flo, list_fish(flo, "Cod fillets"), 18.00)
    expect list_fish(flo, "Cod  fillets") fails e
      and e.message == "Cod fillets is already listed for that day."
  })
}

test "a market day is from today to eight weeks ahead" {
  play(() => {
    flo = fishmonger()
    for days in [0, 56] { _ = list_fish(flo, "Cod", monday.plus_days(days) else never) }
    expect list_fish(flo, "Cod", monday.plus_days(-1) else never) fails e
      and e.message == "That day has already passed."
    expect list_fish(flo, "Cod", monday.plus_days(57) else never) fails e
      and e.message == "Choose a day in the next 8 weeks."
  })
}

test "a fishmonger changes a note" with test_tabs {
  play(() => {
    flo = fishmonger()
    (cod, tab) = (list_fish(flo, "Cod"), flo.open_tab("/"))
    tab.click("More for Cod")
    tab.click("Change the note")
    tab.type("Note", "Skin on")
    tab.click("Save")
    expect tab.is_visible("Skin on")
    expect flo.send(Server.listing.change_note(cod, Edit.of("", "Stale"))) fails e
      and e.code == "changed_elsewhere"
  })
}

test "calling a fish off cancels its orders, and tells those who placed them" with test_tabs {
  play(() => {
    (flo, ann, bo) = (fishmonger(), joined("ann"), joined("bo"))
    cod = list_fish(flo, "Cod")
    place(ann, cod, 16, 20.00)
    (stall, home) = (flo.open_tab("/"), ann.open_tab("/"))
    stall.click("More for Cod")
    stall.click("It isn’t coming in")
    stall.click("Call it off")
    expect listings().is_empty()
    expect becomes_true(
      5s,
      () => home.is_visible("Cod was called off for Monday, Mar 1, so that order is canceled."),
    )
    expect place(bo, cod, 16, 20.00) fails e and e.message == "Cod isn’t coming in after all."
    expect post_price(flo, cod, 18.00) fails e and e.message == "Cod has been called off."

    // Listing it again starts afresh.
    post_price(flo, list_fish(flo, "Cod"), 18.00)
    expect settled(ann) == ["not landed"]
  })
}

test "a fish with a price can't be called off, to be listed again for more" {
  play(() => {
    flo = fishmonger()
    cod = list_fish(flo, "Cod")
    post_price(flo, cod, 18.00)
    expect flo.send(Server.listing.call_off(cod)) fails e and e.message.contains("Cod has a price.")
  })
}

test "once Friday's prices are going up, its fish can be listed for the next in one press"
    with test_tabs {
  play(() => {
    flo = fishmonger()
    (_, cod) = (list_fish(flo, "Hake", friday), list_fish(flo, "Cod", friday))
    _ = list_fish(flo, "cod")
    wait_days(4)
    expect flo.send(Server.listing.suggestions()) == Suggestions { day: friday, fish: [] }
    post_price(flo, cod, 18.00)
    tab = flo.open_tab("/")
    expect tab.texts(css(".list-again button")) == ["Cod", "Hake"]
    tab.click("List Cod again")
    expect tab.texts(css("h2")) == ["Friday, Mar 5", "Friday, Mar 12"]
    expect tab.texts(css(".list-again button")) == ["Hake"]
  })
}
