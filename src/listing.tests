import test_tabs { css }
import server/scenarios { anonymous, becomes_true }
import ./helpers/accounts { fishmonger, joined }
import ./helpers/customers { listings, place, settled }
import ./helpers/days { friday, monday, next_friday, set_clock, wait_days }
import ./helpers/fishmongers { list_fish, post_price }
import ./listing
import ./main { play }

with scenarios

test "a fishmonger lists fish, for Friday unless they say otherwise" with test_tabs {
  play(() => {
    tab = fishmonger().open_tab("/")
    tab.click("List a fish")
    expect tab.value("Market day") == "2027-03-05"
    tab.type("Fish and cut", " Cod fillets ")
    tab.type("Note", "Line caught")
    tab.click("Add to the board")
    expect tab.texts(css("h2")) == ["Friday, Mar 5"] and tab.is_visible("Line caught")
    expect listings().map(fish => fish.name) == ["Cod fillets"]
  })
}

test "nobody else can list a fish" with test_tabs {
  play(() => {
    (ann, adding) = (joined("ann"), Server.listing.add(friday, "Cod", ""))
    expect not ann.open_tab("/").is_visible("List a fish")
    expect ann.send(adding) fails e and e.kind is :forbidden
    expect anonymous().send(adding) fails e and e.kind is :signed_out
  })
}

test "a fish is listed once for a day, however it's capitalized" {
  play(() => {
    flo = fishmonger()
    _ = list_fish(flo, "Cod", friday)
    expect list_fish(flo, " COD", friday) fails e
      and e.message == "Cod is already listed for that day."
    _ = list_fish(flo, "Cod", next_friday)
  })
}

test "a fish with a price can't be listed again with an extra space, to sell for more" {
  play(() => {
    flo = fishmonger()
    post_price(flo, list_fish(flo, "Cod fillets"), 18.00)
    expect list_fish(flo, "Cod  fillets") fails e
      and e.message == "Cod fillets is already listed for that day."
  })
}

test "a space inside a word makes another kind of fish, and a wider gap doesn't" {
  play(() => {
    set_clock(friday, 10h)
    flo = fishmonger()
    _ = (list_fish(flo, "Swordfish", friday), list_fish(flo, "Sword fish", friday))
    expect list_fish(flo, "SWORD  FISH", friday) fails e
      and e.message == "Sword fish is already listed for that day."
  })
}

// Ways to type a name that a customer would read as the same. Each number picks a place in it.
type Disguise = capitals | loose_accents | padded(Gap) | wider_gaps(Gap) | hidden(u8, Invisible)

table Gap     | text: Str {
  space       | " "
  doubled     | "  "
  tab         | "\t"
  new_line    | "\r\n"
  no_break    | "\u{a0}"
  thin        | "\u{2009}"
  ideographic | "\u{3000}"
}

table Invisible | text: Str {
  soft_hyphen   | "\u{ad}"
  zero_width    | "\u{200b}"
  joiner        | "\u{200d}"
  direction     | "\u{200e}"
  filler        | "\u{3164}"
  selector      | "\u{fe0f}"
  byte_order    | "\u{feff}"
  tag           | "\u{e0041}"
  control       | "\u{1}"
}

fn disguised(name: Str, disguise: Disguise) -> Text {
  match disguise {
    :capitals => unicode.upper(name)
    :loose_accents => unicode.nfd(name)
    :padded(gap) => "{gap.text}{name}{gap.text}"
    :wider_gaps(gap) => name.replace(" ", gap.text)
    :hidden(place, invisible) => {
      start = name.first_bytes(Int(place) % (name.size + 1))
      "{start}{invisible.text}{name[start.size..]}"
    }
  }
}

type Disguises = List<Disguise> where it.size <= 3

test "names that read the same are one kind of fish, and others aren't" (disguises: Disguises) {
  set_time_limit(2m)
  var typed: Text = "Salt cod purée"
  for disguise in disguises { typed = disguised(typed, disguise) }
  name = FishName.of(typed) else never

  play(() => {
    flo = fishmonger()
    post_price(flo, list_fish(flo, "Salt cod purée"), 18.00)
    expect list_fish(flo, name) fails e and e.message.contains("already listed")

    _ = list_fish(flo, name, friday)
    expect listings()[1].past_prices.map(past => past.price) == [18.00]
    expect flo.send(Server.listing.suggestions()).fish.is_empty()
    _ = list_fish(flo, FishName.of("{name} 2") else never)
  })
}

test "a market day is from today to eight weeks ahead" {
  play(() => {
    flo = fishmonger()
    for days in [0, 56] { _ = list_fish(flo, "Cod", monday.plus_days(days) else never) }
    expect list_fish(flo, "Cod", monday.plus_days(-1) else never) fails e
      and e.message == "That day has already passed."
    expect list_fish(flo, "Cod", monday.plus_days(57) else never) fails e
      and e.message == "Choose a day in the next 8 weeks."
  })
}

test "a fishmonger changes a note" with test_tabs {
  play(() => {
    flo = fishmonger()
    (cod, tab) = (list_fish(flo, "Cod"), flo.open_tab("/"))
    tab.click("More for Cod")
    tab.click("Change the note")
    tab.type("Note", "Skin on")
    tab.click("Save")
    expect tab.is_visible("Skin on")
    expect flo.send(Server.listing.change_note(cod, Edit.of("", "Stale"))) fails e
      and e.code == "changed_elsewhere"
  })
}

test "calling a fish off cancels its orders, and tells those who placed them" with test_tabs {
  play(() => {
    (flo, ann, bo) = (fishmonger(), joined("ann"), joined("bo"))
    cod = list_fish(flo, "Cod")
    place(ann, cod, 16, 20.00)
    (stall, home) = (flo.open_tab("/"), ann.open_tab("/"))
    stall.click("More for Cod")
    stall.click("It isn’t coming in")
    stall.click("Call it off")
    expect listings().is_empty()
    expect becomes_true(
      5s,
      () => home.is_visible("Cod was called off for Monday, Mar 1, so that order is canceled."),
    )
    expect place(bo, cod, 16, 20.00) fails e and e.message == "Cod isn’t coming in after all."
    expect post_price(flo, cod, 18.00) fails e and e.message == "Cod has been called off."

    // Listing it again starts afresh.
    post_price(flo, list_fish(flo, "Cod"), 18.00)
    expect settled(ann) == ["not landed"]
  })
}

test "a fish with a price can't be called off, to be listed again for more" {
  play(() => {
    flo = fishmonger()
    cod = list_fish(flo, "Cod")
    post_price(flo, cod, 18.00)
    expect flo.send(Server.listing.call_off(cod)) fails e and e.message.contains("Cod has a price.")
  })
}

test "once Friday's prices are going up, its fish can be listed for the next in one press"
    with test_tabs {
  play(() => {
    flo = fishmonger()
    (_, cod) = (list_fish(flo, "Hake", friday), list_fish(flo, "Cod", friday))
    _ = list_fish(flo, "cod")
    wait_days(4)
    expect flo.send(Server.listing.suggestions()) == Suggestions { day: friday, fish: [] }
    post_price(flo, cod, 18.00)
    tab = flo.open_tab("/")
    expect tab.texts(css(".list-again button")) == ["Cod", "Hake"]
    tab.click("List Cod again")
    expect tab.texts(css("h2")) == ["Friday, Mar 5", "Friday, Mar 12"]
    expect tab.texts(css(".list-again button")) == ["Hake"]
  })
}
