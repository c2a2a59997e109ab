// These writes need several things to agree, so the searches in access.tests and seal.tests can't
// make them up. They copy them from here, and then vary them.
import calls { Edit, Seen }
import server/scenarios { TestClient }
import ../account
import ../board
import ../listing
import ../offers { Offer }
import ../people
import ./accounts { id_of, invited }
import ./customers { listings, place }
import ./fishmongers {
  changing_catch, collect, list_fish, lower_price, mark_cut, mark_ran_out, post_price, undo_payment,
}

pub fn send_the_hard_writes(flo: TestClient, bo: TestClient) {
  sell_an_eel(flo, bo)
  _ = invited("di")
  flo.send(Server.people.invite("Ed", "ed@example.com", :customer))
  flo.send(Server.people.withdraw(id_of(flo, "ed")))
}

pub fn sell_an_eel(flo: TestClient, customer: TestClient) {
  name = customer.send(Server.account.my_name())
  eel = list_fish(flo, "Eel {listings().size}", flo.send(Server.board.upcoming()).today)
  _ = flo.send(Server.listing.change_note(eel, Edit.of("", "Smoked")))
  place(customer, eel, 16, 20.00)
  post_price(flo, eel, 25.00)
  _ = flo.send(changing_catch(eel, none, 20))
  lower_price(flo, eel, 20.00)
  customer.send(Server.offers.accept(eel, Seen.of(Offer { ounces: 16, cost: 20.00 })))
  for ran_out in [true, false] { mark_ran_out(flo, eel, name, ran_out) }
  mark_cut(flo, eel, name)
  collect(flo, name)
  undo_payment(flo, name)
}
