// The lists as the browser's own print lays them out. test/print.mjs presses the button, and reads
// real paper.
import test_tabs { css }
import server/rules
import server/saved_state
import server/scenarios { run_command, start }
import server/store
import ./helpers/accounts { fishmonger }
import ./helpers/days { monday }
import ./main
import ./state { Cut, Fish, OrderKey }

with scenarios, test_tabs

// Saving the rows directly is far quicker than having thousands of people join and order.
type SeededState {
  names: store.Table<Text, Text> = store.Table(),
  tickets: store.Table<Text, Int> = store.Table(),
  fish: store.Table<Int, Fish> = store.Table(),
  cuts: store.Table<OrderKey, Cut> = store.Table(),
}

SeededState is store.Tables

SeededState is saved_state.Stored {
  keeps_members = true

  fn rules(_before: SeededState, _after: SeededState, edit _tx: saved_state.Tx) {}
}

fn seed(pieces: [Int]) {
  seeded = saved_state.Database<SeededState>.new()
  with saved_state.Store = seeded.open(state.store_options) {
    for i, count in pieces {
      seeded.change(rules.no_caller(), (db, _) => {
        db.fish.insert(i + 1, Fish {
          day: monday,
          name: "Fish {i}",
          note: "",
          status: :priced(25.00),
        })

        for n in 0..count {
          db.names.put("{n}", "Name {n.zero_pad(5)}")
          db.tickets.put("{n}", 20_000 + n)
          db.cuts.insert((i + 1, "{n}"), Cut { ounces: 16 })
        }
      })
    }
  }
}

fn seed_or_serve() -> u8 {
  pieces = Env.get("PIECES") else return main.main()
  seed(pieces.split(',').list().filter_map(count => count.to_int())) catch e { panic("{e}") }
  0
}

fn count_tickets(text: Text) -> Int { text.bytes.count(byte => byte == '#') }

// A data table would print 10,000 rows at most, over all the tables on the page.
test "the browser prints every row of a list that has more than 10,000" {
  set_time_limit(5m)
  pieces = [10_050, 200]
  scenarios.run(seed_or_serve, autostart: false, settings: main.settings(), () => {
    expect run_command("PIECES={pieces.map(count => "{count}").join(",")}").exit_code == 0
    start([])
    tab = fishmonger().open_tab("/cutting")
    tab.set_printing(true)
    tables = tab.texts(css("tbody"))
    expect tables.map(count_tickets) == pieces
    for i, text in tables {
      rows = List.filled_by(pieces[i], n => Text("Name{n.zero_pad(5)}#{20_000 + n}1lb$25.00"))
      expect text.replace(" ", "") == rows.join("")
    }

    tab.set_printing(false)
    tab.visit("/pickups")
    tab.set_printing(true)
    expect tab.texts(css("tbody")).map(count_tickets) == [pieces[0]]
  })
}
