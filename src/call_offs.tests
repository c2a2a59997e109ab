// What a customer is told when a fish is called off and listed again. Case 5 is the owner's.
import calls { Seen }
import test_tabs { css }
import server/scenarios { TestClient, checkpoint, wait }
import ./account { joined }
import ./board { fishmonger, friday, list_fish, set_clock }
import ./catches { read_page }
import ./listing
import ./main { play }
import ./order_mail { only_mail }
import ./orders { orders_of, place }
import ./prices { post_price }

with scenarios, test_tabs

fn board_notices(customer: TestClient) -> List<Text> { read_page(customer, "/", ".alert") }

fn canceled(fish: Str, day: Str = "Friday, Mar 5") -> Text {
  "{fish} was called off for {day}, so that order is canceled."
}

test "case 5: a called-off order is left out while its customer has one for the new listing" {
  set_time_limit(2m)
  play(() => {
    set_clock(friday, 10h)
    (flo, ann, bo) = (fishmonger(), joined("ann"), joined("bo"))
    cod = list_fish(flo, "Cod", friday)
    for customer in [ann, bo] { place(customer, cod, 16, 30.00) }
    flo.send(Server.listing.call_off(cod))
    wait(6m)

    (again, since) = (list_fish(flo, "COD", friday), checkpoint())
    place(ann, again, 16, 35.00)
    expect board_notices(ann) == [] and board_notices(bo) == [canceled("Cod")]
    ann.send(Server.orders.withdraw(again, Seen.of(orders_of(ann)[1])))
    expect board_notices(ann) == [canceled("Cod")]
    place(ann, again, 16, 35.00)

    is_posted = each(true, false)
    if is_posted { post_price(flo, again, 30.00) } else { flo.send(Server.listing.call_off(again)) }
    wait(6m)
    badges = read_page(ann, "/orders", ".own-order .badge")
    if is_posted {
      expect only_mail(since, "ann")[..2] == ["COD: 1 lb at $30.00/lb, $30.00.", ""]
      expect board_notices(ann) == [] and badges == ["Not landed", "Stands"]
    } else {
      expect only_mail(since, "ann")[..2] == ["COD: it didn't come in.", ""]
      expect board_notices(ann) == [canceled("COD")] and badges == ["Not landed", "Not landed"]
    }
  })
}
