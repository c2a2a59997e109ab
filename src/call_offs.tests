// What a customer is told when a fish is called off and listed again.
import calls { Seen }
import test_tabs
import time { Date }
import server/scenarios { TestClient, checkpoint, last_as_reply, wait }
import ./helpers/accounts { fishmonger, joined }
import ./helpers/customers { orders_of, place }
import ./helpers/days { friday, saturday, set_clock }
import ./helpers/emails { only_mail }
import ./helpers/fishmongers { list_fish, post_price }
import ./helpers/pages { read_page }
import ./listing
import ./main { play }
import ./orders
import ./state { FishName }

with scenarios, test_tabs

fn board_notices(customer: TestClient) -> List<Text> { read_page(customer, "/", ".alert") }

fn canceled(fish: Str, day: Str = "Friday, Mar 5") -> Text {
  "{fish} was called off for {day}, so that order is canceled."
}

test "a called-off order is left out while its customer has one for the new listing" {
  set_time_limit(2m)
  play(() => {
    set_clock(friday, 10h)
    (flo, ann, bo) = (fishmonger(), joined("ann"), joined("bo"))
    cod = list_fish(flo, "Cod", friday)
    for customer in [ann, bo] { place(customer, cod, 16, 30.00) }
    flo.send(Server.listing.call_off(cod))
    wait(6m)

    (again, since) = (list_fish(flo, "COD", friday), checkpoint())
    place(ann, again, 16, 35.00)
    expect board_notices(ann) == [] and board_notices(bo) == [canceled("Cod")]
    ann.send(Server.orders.withdraw(again, Seen.of(orders_of(ann)[1])))
    expect board_notices(ann) == [canceled("Cod")]
    place(ann, again, 16, 35.00)

    is_posted = each(true, false)
    if is_posted { post_price(flo, again, 30.00) } else { flo.send(Server.listing.call_off(again)) }
    wait(6m)
    badges = read_page(ann, "/orders", ".own-order .badge")
    if is_posted {
      expect only_mail(since, "ann")[..2] == ["COD: 1 lb at $30.00/lb, $30.00.", ""]
      expect board_notices(ann) == [] and badges == ["Not landed", "Stands"]
    } else {
      expect only_mail(since, "ann")[..2] == ["COD: it didn't come in.", ""]
      expect board_notices(ann) == [canceled("COD")] and badges == ["Not landed", "Not landed"]
    }
  })
}

test "the board tells of a call-off until midnight, though the fish is ordered for another day" {
  set_time_limit(2m)
  play(() => {
    set_clock(friday, 10h)
    (flo, ann) = (fishmonger(), joined("ann"))
    cod = list_fish(flo, "Cod", friday)
    place(ann, cod, 16, 30.00)
    flo.send(Server.listing.call_off(cod))
    place(ann, list_fish(flo, "Cod", saturday), 16, 30.00)

    set_clock(friday, 23h + 59m)
    expect board_notices(ann) == [canceled("Cod")]
    set_clock(saturday, 1m)
    expect board_notices(ann) == []
    expect read_page(ann, "/orders", "h2, .own-order .badge")
      == ["Saturday, Mar 6", "Sealed", "Earlier", "Friday, Mar 5", "Not landed"]
  })
}

test "an email that goes after midnight still tells of a call-off, and only once" {
  play(() => {
    set_clock(friday, 23h + 58m)
    (flo, ann, since) = (fishmonger(), joined("ann"), checkpoint())
    for name in ["Cod", "COD"] {
      cod = list_fish(flo, name, friday)
      place(ann, cod, 16, 30.00)
      flo.send(Server.listing.call_off(cod))
    }

    wait(6m)
    expect only_mail(since, "ann")[..2] == ["COD: it didn't come in.", ""]
  })
}

// The first three are the same kind on the same day.
table Listed | name: FishName | kind: Str | day: Date {
  cod        | "Cod"          | "cod"     | friday
  capitals   | "COD"          | "cod"     | friday
  hidden     | "C\u{ad}od"    | "cod"     | friday
  hake       | "Hake"         | "hake"    | friday
  later_cod  | "Cod"          | "cod"     | saturday
}

type Ending = called_off | open | posted
type Buyers = ann | bo | both

data Landing { fish: Listed, buyers: Buyers, ending: Ending }

fn Landing.is_like(self, other: Landing) -> Bool {
  @fish.kind == other.fish.kind and @fish.day == other.fish.day
}

// Saturday's fish can't be given a price yet.
fn Landing.is_posted(self) -> Bool { @ending is :posted and @fish.day == friday }

fn Landing.email_line(self) -> Text {
  if @ending is :called_off { return "{@fish.name}: it didn't come in." }
  if @is_posted() { return "{@fish.name}: 1 lb at $25.00/lb, $25.00." }
  "{@fish.name}: no price yet, so it isn't in the total."
}

// They hear once of each kind and day: of its order that isn't called off, or else of the last.
fn to_hear_of(ordered: [Landing]) -> List<Landing> {
  var heard = List<Landing>()
  for landing in ordered {
    heard.retain(earlier => not earlier.is_like(landing))
    heard.push(landing)
  }

  heard
}

type FalseStarts = List<(Listed, Buyers)> where it.size <= 5
type LastTries = List<Landing> where it.size <= 4

test "the board and the email tell of each kind and day once, and never both ways" (
  false_starts: FalseStarts,
  last_tries: LastTries,
) {
  set_time_limit(5m)
  play(() => {
    set_clock(friday, 10h)
    (flo, ann, bo, since) = (fishmonger(), joined("ann"), joined("bo"), checkpoint())
    var listed = List<Landing>()
    called_off = false_starts.map(((fish, buyers)) => Landing { fish, buyers, ending: :called_off })
    for landing in called_off + last_tries {
      if listed.any(other => other.is_like(landing) and other.ending is not :called_off) {
        continue
      }

      listed.push(landing)
      fish_id = list_fish(flo, landing.fish.name, landing.fish.day)
      if landing.buyers is not :bo { place(ann, fish_id, 16, 30.00) }
      if landing.buyers is not :ann { place(bo, fish_id, 16, 30.00) }
      if landing.ending is :called_off { flo.send(Server.listing.call_off(fish_id)) }
      if landing.is_posted() { post_price(flo, fish_id, 25.00) }
    }

    wait(6m)
    ordered = listed.filter(landing => landing.buyers is not :bo)
    heard = to_hear_of(ordered)
    expect board_notices(ann) == heard
      .filter(landing => landing.ending is :called_off)
      .map(
        it => canceled(
          it.fish.name,
          if it.fish.day == friday { "Friday, Mar 5" } else { "Saturday, Mar 6" },
        )
      )
    expect read_page(ann, "/orders", ".own-order").size == ordered.size

    // A day's email only goes once one of her fish has been called off or posted.
    emailed = heard.filter(
      landing => ordered.any(
        other => other.fish.day == landing.fish.day
          and (other.ending is :called_off or other.is_posted())
      )
    )
    sent = since.outgoing_calls("MAIL ann@example.com")
    lines = List
      .filled_by(sent.size, i => last_as_reply(sent[..i + 1]).body)
      .flat_map(body => body.cut_text("\nTo pay").0.lines().map(line => Text(line)))
    expect lines.sorted() == emailed.map(landing => landing.email_line()).sorted()
  })
}
