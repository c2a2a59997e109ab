// Takes the model's steps on the real server.
import calls { Edit, Seen }
import server/scenarios { TestClient, wait }
import ../../share/amounts { Ounces, Usd }
import ../../share/catch_form { CatchForm }
import ../../share/order_form { OrderForm }
import ../cutting { SeenPiece }
import ../helpers/accounts { fishmonger, id_of, joined, signed_in }
import ../helpers/days { wait_days }
import ../helpers/fishmongers { changing_catch, list_fish }
import ../helpers/server { restart }
import ../listing
import ../offers { Offer }
import ../orders
import ../pickups { Bag }
import ../prices
import ./plain_model { Model, Row, position }
import ./steps { Kind, Step, Terms, Who, market_days }

pub data Driver {
  flo: TestClient,
  customers: List<TestClient>,
  customer_ids: List<Text>,
  fish_ids: List<Int>,
}

pub fn Driver.new() -> Driver {
  (flo, customers) = (fishmonger(), Who.all.map(who => joined(who.name)))
  customer_ids = Who.all.map(who => id_of(flo, who.name))
  fish_ids = Kind.all.map(kind => list_fish(flo, kind.name, market_days[kind.day]))
  Driver { flo, customers, customer_ids, fish_ids }
}

pub fn Driver.bag(self, who: Who, day: Int) -> Bag {
  bags = @flo.send(Server.pickups.list(market_days[day])).bags
  empty = Bag {
    day: market_days[day],
    customer_id: @customer_ids[Int(who)],
    customer: who.name,
    ticket: "",
  }

  copy (bags.first_where(bag => bag.customer == who.name) else empty)
}

fn Driver.piece(self, row: Row) -> Seen<SeenPiece> {
  (fish_id, customer_id) = (@fish_ids[Int(row.kind)], @customer_ids[Int(row.who)])
  Seen.of(SeenPiece {
    fish_id,
    customer_id,
    ounces: Ounces.of(row.ounces) else 1,
    stage: row.stage(),
  })
}

// Sends the step even if a screen wouldn't offer it, with what the model says a screen would show.
pub fn Driver.apply(edit self, model: Model, step: Step) -> Bool {
  reply = match step {
    :order(who, kind, terms) => {
      was = model.rows[position(who, kind)].order.map(order => OrderForm(order))
      change = Edit.of(was, some(OrderForm(terms.order)))
      @customers[Int(who)].post_call(Server.orders.save(@fish_ids[Int(kind)], change))
    }
    :withdraw(who, kind) => {
      seen = Seen.of(model.rows[position(who, kind)].order else Terms.firm.order)
      @customers[Int(who)].post_call(Server.orders.withdraw(@fish_ids[Int(kind)], seen))
    }
    :post(kind, level, haul) =>
      @flo.post_call(Server.prices.post(@fish_ids[Int(kind)], level.price, CatchForm(haul.ounces)))
    :change_catch(kind, haul) => @flo.post_call(
      changing_catch(@fish_ids[Int(kind)], model.fish[Int(kind)].catch_ounces, haul.ounces)
    )
    :lower(kind, level) => @flo.post_call(Server.prices.lower(@fish_ids[Int(kind)], level.price))
    :call_off(kind) => @flo.post_call(Server.listing.call_off(@fish_ids[Int(kind)]))
    :take_offer(who, kind) => {
      row = model.rows[position(who, kind)]
      most = model.offer(row) else row.ounces_at(model.fish[Int(kind)].cents else 0)
      offer = Offer { ounces: Ounces.of(most) else 1, cost: Usd.units(model.cost(kind, most)) }

      @customers[Int(who)].post_call(Server.offers.accept(@fish_ids[Int(kind)], Seen.of(offer)))
    }
    :set_cut(who, kind, is_cut) =>
      @flo.post_call(Server.cutting.set_cut(@piece(model.rows[position(who, kind)]), is_cut))
    :set_ran_out(who, kind, ran_out) =>
      @flo.post_call(Server.cutting.set_ran_out(@piece(model.rows[position(who, kind)]), ran_out))
    :hand_over(who, kind) => @flo.post_call(Server.pickups.hand_over(Seen.of(@bag(who, kind.day))))
    :undo_hand_over(who, kind) =>
      @flo.post_call(Server.pickups.undo_hand_over(Seen.of(@bag(who, kind.day))))
    :next_market => {
      wait_days(4)

      // A session only lasts 30 days.
      @flo = fishmonger()
      @customers = Who.all.map(who => signed_in(who.name))
      return true
    }
    :restart => {
      restart()
      return true
    }
  }

  expect reply.status() < 500
  reply.status() == 200
}

// An open page has time to show each step.
pub fn Driver.follow(edit self, edit model: Model, steps: [Step]) {
  for step in steps {
    expect (step, @apply(model, step)) == (step, model.apply(step))
    wait(3s)
  }
}
