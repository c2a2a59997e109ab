// What a fishmonger does and is shown, by the calls that their page would make.
import calls { Edit, ExportCall, Seen }
import time { Date }
import server/scenarios { TestClient }
import ../../share/amounts { Catch, Price }
import ../../share/catch_form { CatchForm }
import ../cutting { SeenPiece }
import ../histories { History }
import ../listing
import ../people
import ../pickups { Bag }
import ../prices
import ../stall { Details }
import ../state { FishName }
import ./accounts { id_of }
import ./days { monday }

// ## The board

pub fn list_fish(flo: TestClient, name: FishName, day: Date = monday) -> Int {
  flo.send(Server.listing.add(day, name, ""))
}

pub fn post_price(flo: TestClient, fish_id: Int, price: Price) {
  flo.send(Server.prices.post(fish_id, price))
}

pub fn lower_price(flo: TestClient, fish_id: Int, price: Price) {
  flo.send(Server.prices.lower(fish_id, price))
}

pub fn changing_catch(fish_id: Int, was: Catch?, now: Catch?) -> ExportCall<CatchForm> {
  Server.prices.change_catch(fish_id, Edit.of(CatchForm(was), CatchForm(now)))
}

// ## The cutting list

pub fn piece_for(flo: TestClient, fish_id: Int, customer: Str) -> Seen<SeenPiece> {
  pieces = flo.send(Server.cutting.list(none)).fish.flat_map(fish => fish.pieces)
  cutting.PieceOnList { customer_id, piece, .. } =
    pieces.first_where(it => it.fish_id == fish_id and it.customer == customer) else never
  Seen.of(SeenPiece { fish_id, customer_id, ounces: piece.ounces, stage: piece.stage })
}

pub fn mark_cut(flo: TestClient, fish_id: Int, customer: Str, is_cut: Bool = true) {
  flo.send(Server.cutting.set_cut(piece_for(flo, fish_id, customer), is_cut))
}

pub fn mark_ran_out(flo: TestClient, fish_id: Int, customer: Str, ran_out: Bool = true) {
  flo.send(Server.cutting.set_ran_out(piece_for(flo, fish_id, customer), ran_out))
}

// ## The counter

pub fn bag_of(flo: TestClient, customer: Str) -> Bag {
  copy (flo.send(Server.pickups.list(none)).bags.first_where(it => it.customer == customer)
    else never)
}

pub fn collect(flo: TestClient, customer: Str) {
  flo.send(Server.pickups.hand_over(Seen.of(bag_of(flo, customer))))
}

pub fn undo_payment(flo: TestClient, customer: Str) {
  flo.send(Server.pickups.undo_hand_over(Seen.of(bag_of(flo, customer))))
}

// ## The stall and its people

pub fn move_to(flo: TestClient, zone: Str) {
  saved = flo.send(Server.stall.details())
  _ = flo.send(Server.stall.update(Edit.of(saved, Details { ..saved, zone })))
}

pub fn set_disabled(flo: TestClient, name: Str, is_disabled: Bool) {
  flo.send(Server.people.set_disabled(id_of(flo, name), is_disabled))
}

pub fn history_of(flo: TestClient, name: Str) -> History {
  copy (flo.send(Server.histories.list()).get(id_of(flo, name)) else History {})
}
