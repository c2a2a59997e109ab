// What's counted for each person, and who may see it.
import calls { Seen }
import server/members
import server/rules
import server/saved_state
import server/scenarios { anonymous, run_command, start }
import server/store
import ./helpers/accounts { fishmonger, id_of }
import ./helpers/customers { place }
import ./helpers/days { friday, next_friday, saturday, set_clock }
import ./helpers/fishmongers { collect, history_of, list_fish, lower_price, post_price }
import ./helpers/markets { CodMarket, BusyMarket, friday_market, short_market }
import ./histories
import ./listing
import ./main { play }
import ./offers { Offer }
import ./state { Cut, OrderKey, Payment, Status }

with scenarios

test "an order isn't counted if it has no price yet, is called off, lapses or drops" {
  play(() => {
    BusyMarket { flo, bo, .. } = friday_market()
    (eel, sole) = (list_fish(flo, "Eel", friday), list_fish(flo, "Sole", next_friday))
    for fish_id in [eel, sole] { place(bo, fish_id, 16, 30.00) }
    flo.send(Server.listing.call_off(eel))
    expect history_of(flo, "ann") == History { orders: 2, latest: friday }
    expect history_of(flo, "bo") == History { orders: 1, latest: friday }

    set_clock(saturday, 10h)
    expect history_of(flo, "ann") == History { orders: 2, latest: friday, missed: 2, to_pay: 27.50 }
    expect history_of(flo, "bo") == History { orders: 1, latest: friday, missed: 1, to_pay: 39.06 }
    expect not flo.send(Server.histories.list()).has(id_of(flo, "cy"))
  })
}

test "an order that's sold out only counts once it takes an offer, and at that weight" {
  play(() => {
    CodMarket { flo, di, cod, .. } = short_market()
    expect not flo.send(Server.histories.list()).has(id_of(flo, "di"))
    di.send(Server.offers.accept(cod, Seen.of(Offer { ounces: 7, cost: 10.93 })))
    set_clock(saturday, 10h)
    expect history_of(flo, "di") == History { orders: 1, latest: friday, missed: 1, to_pay: 10.93 }
  })
}

test "a piece that's posted after its customer has been is the only one that they miss" {
  play(() => {
    BusyMarket { flo, tuna, .. } = friday_market()
    collect(flo, "ann")
    post_price(flo, tuna, 30.00)
    lower_price(flo, tuna, 29.00)
    set_clock(saturday, 10h)
    expect history_of(flo, "ann") == History { orders: 3, latest: friday, missed: 1, to_pay: 29.00 }
  })
}

test "the latest day is the last to come, and not the last to be listed" {
  play(() => {
    BusyMarket { flo, ann, .. } = friday_market()
    (sole, eel) = (list_fish(flo, "Sole", next_friday), list_fish(flo, "Eel", saturday))
    for (fish_id, day) in [(eel, saturday), (sole, next_friday)] {
      place(ann, fish_id, 16, 30.00)
      set_clock(day, 10h)
      post_price(flo, fish_id, 10.00)
    }

    expect history_of(flo, "ann")
      == History { orders: 4, latest: next_friday, missed: 3, to_pay: 37.50 }
  })
}

test "a customer and a visitor are refused the figures" {
  play(() => {
    ann = friday_market().ann
    expect ann.send(Server.histories.list()) fails e and e.kind is :forbidden
    expect anonymous().send(Server.histories.list()) fails e and e.kind is :signed_out
  })
}

// A release that had no tickets, catches or first prices.
data OlderFish { day: Date, name: Text, note: Text = "", status: Status }

type OlderState {
  names: store.Table<Text, Text> = store.Table(),
  fish: store.Table<Int, OlderFish> = store.Table(),
  cuts: store.Table<OrderKey, Cut> = store.Table(),
}

OlderState is store.Tables

OlderState is saved_state.Stored {
  keeps_members = true

  fn rules(_before: OlderState, _after: OlderState, edit _tx: saved_state.Tx) {}
}

// Ann has had a pound of cod on the first of each month of 2025.
fn older_release() {
  older = saved_state.Database<OlderState>.new()
  with saved_state.Store = older.open(state.store_options) {
    password = members.hash_password("a-password", older)
    older.change(rules.no_caller(), (db, tx) => {
      id = members.add_account(edit tx, "ann@example.com", password, older).id
      db.names.insert(id, "ann")
      for month in 1..=12 {
        day = Date.of(2025, month, 1) else never
        db.fish.insert(month, OlderFish { day, name: "Cod", status: :priced(20.00) })
        db.cuts.insert((month, id), match month {
          1 => Cut { ounces: 16 }
          2 => Cut { ounces: 16, is_wrapped: true }
          3 => Cut { ounces: 16, pickup: :ran_out }
          else => Cut {
            ounces: 16,
            pickup: :paid(Payment { price: 20.00, at: day.start_of_day() }),
          }
        })
      }
    })
  }
}

fn either_release() -> u8 {
  if Env.get("OLDER") is none { return main.main() }
  older_release() catch e { panic("{e}") }
  0
}

test "the figures cover all the markets in older data" {
  scenarios.run(either_release, autostart: false, settings: main.settings(), () => {
    expect run_command("OLDER=1").exit_code == 0
    start([])
    latest = Date { year: 2025, month: 12, day: 1 }
    expect history_of(fishmonger(), "ann")
      == History { orders: 12, latest, missed: 2, to_pay: 40.00 }
  })
}
