import calls { Edit, Seen }
import server/access_test { Customer }
import server/request_search
import server/scenarios { TestClient, anonymous }
import server/two_worlds
import ./cutting
import ./helpers/accounts { fishmonger, invited, joined }
import ./helpers/customers { listings, ordering, place }
import ./helpers/days { friday }
import ./helpers/fishmongers { changing_catch, list_fish, lower_price, post_price, set_disabled }
import ./helpers/hard_writes { sell_an_eel, send_the_hard_writes }
import ./listing
import ./main { play }
import ./offers { Offer }
import ./people
import ./pickups
import ./prices

// This fails if a user can see or change what's another's, or use what's only for fishmongers. It
// finds each export by itself, and the list says what the app is meant to share.
test "each route keeps users apart" with scenarios {
  set_time_limit(5m)
  access_test.run(play_with_fish, set_up_users, [
    :shared("/_calls/account/join"),
    :shared("/_calls/reset/*"),
    :shared("/_calls/board/*"),
    :shared("/_calls/stall/details"),
  ])
}

// The test above lets a `:shared` route send anything. This one plays a scene twice, changing only
// a secret, and fails if any route then sends an outsider something different.
test "only a fishmonger can tell what someone's email address is" with scenarios {
  set_time_limit(5m)
  two_worlds.run(play, worlds => {
    (flo, (bo, _)) = (fishmonger(), invited("bo"))
    _ = worlds.secretly_either(
      owner: flo,
      outsiders: [bo, anonymous()],
      () => flo.post_call(Server.people.invite("Ann", "ann@example.com", :customer)),
      () => flo.post_call(Server.people.invite("Ann", "amy@example.com", :customer)),
    )

    send_the_hard_writes(flo, bo)
  })
}

test "nobody else can tell that a fish with no price has been ordered" with scenarios {
  set_time_limit(5m)

  // Posting the tuna's price is meant to tell, so the scene sends the posts that are refused.
  two_worlds.run(play, except: ["POST /_calls/prices/post"], worlds => {
    (flo, ann, bo) = (fishmonger(), joined("ann"), joined("bo"))
    (cod, todays_tuna) = (list_fish(flo, "Cod", friday), list_fish(flo, "Tuna"))
    _ = worlds.secretly(owner: ann, outsiders: [flo, bo, anonymous()], () => {
      place(ann, todays_tuna, 16, 20.00)
      ann.post_call(ordering(cod, 16, 20.00))
    })

    post_price(flo, list_fish(flo, "Hake"), 12.00)
    _ = flo.post_call(ordering(cod, 16, 20.00))
    _ = flo.post_call(Server.prices.post(cod, 18.00))
    for outsider in [bo, anonymous()] {
      _ = outsider.post_call(Server.prices.post(todays_tuna, 18.00))
    }

    _ = flo.post_call(Server.prices.lower(cod, 18.00))
    for fish_id in [cod, todays_tuna] { _ = flo.post_call(changing_catch(fish_id, none, 1)) }
    _ = flo.post_call(Server.offers.accept(cod, Seen.of(Offer { ounces: 16, cost: 18.00 })))
    _ = flo.send(Server.listing.change_note(cod, Edit.of("", "Skin on")))
    _ = (flo.send(Server.cutting.list(friday)), flo.send(Server.pickups.list(friday)))
    place(bo, cod, 16, 20.00)
    send_the_hard_writes(flo, bo)
  })
}

test "even after the price, nobody else can tell a limit, or that an order dropped" with scenarios {
  set_time_limit(5m)
  two_worlds.run(play, worlds => {
    (flo, ann, bo) = (fishmonger(), joined("ann"), joined("bo"))
    (cod, hake) = (list_fish(flo, "Cod"), list_fish(flo, "Hake"))
    _ = worlds.secretly_either(
      owner: ann,
      outsiders: [flo, bo],
      () => ann.post_call(ordering(cod, 16, 20.00)),
      () => {
        place(ann, hake, 16, 10.00)
        ann.post_call(ordering(cod, 16, 90.00, :shrink))
      },
    )

    for fish_id in [cod, hake] { post_price(flo, fish_id, 18.00) }
    send_the_hard_writes(flo, bo)
  })
}

test "no request breaks a rule or panics" (seed: request_search.Seed) with scenarios {
  set_time_limit(10m)
  request_search.run(play_with_fish, seed, set_up_users)
}

// List what a lower role may use after `except`, so that a route that's added later is refused too.
const only_for_owners = """
  /_calls/people/* except /_calls/people/list /_calls/people/invite /_calls/people/withdraw
  /_calls/people/set_disabled /_calls/people/disabled_ids
  """

fn play_with_fish(scene: fn()) {
  play(() => {
    flo = fishmonger()
    _ = list_fish(flo, "Cod")
    sell_an_eel(flo, joined("cy"))  // so that the search has a pickup to copy and to undo
    scene()
  })
}

// This is called for each of two users, on one server. If the test can't make an export work, it
// prints a line to add here, and a release waits for that.
fn set_up_users(name: Str) -> Customer {
  (user, signed_out, flo) = (joined(name), joined("old-{name}"), fishmonger())
  expect signed_out.post("/_calls/sign_out", "").status() == 204
  ((clerk, _), (leaver, leaver_id)) =
    (invited("clerk-{name}", :fishmonger), invited("left-{name}", :fishmonger))
  place(user, listings()[0].id, 16, 20.00)
  take_a_lower_price(flo, user)
  Customer {
    people: [user],
    staff: [copy flo, copy clerk],  // The scenes above test what's hidden from them.
    staff_only: [
      "/_calls/people/*", "/_calls/listing/*", "/_calls/prices/*", "/_calls/cutting/*",
      "/_calls/pickups/*", "/_calls/histories/*", "/_calls/stall/update", "/_calls/stall/zones",
    ],
    refused: [(signed_out, "/_calls/account/my_name"), (clerk, only_for_owners)],
    leavers: [(leaver, flo.new_call(Server.people.set_disabled(leaver_id, true)))],
  }
}

// The test can't reach an offer by itself.
fn take_a_lower_price(flo: TestClient, customer: TestClient) {
  fish_id = list_fish(flo, if listings().size == 2 { "Hake" } else { "Tuna" })
  place(customer, fish_id, 16, 20.00)
  post_price(flo, fish_id, 25.00)
  lower_price(flo, fish_id, 20.00)
  customer.send(Server.offers.accept(fish_id, Seen.of(Offer { ounces: 16, cost: 20.00 })))
}
