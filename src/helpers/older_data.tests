// Starting the server on data that another release saved, and the shapes that such data has.
import time { Date }
import server/members
import server/private_rows { Private }
import server/rules
import server/saved_state
import server/scenarios { run_command, start }
import server/store
import ../../share/amounts { Ounces }
import ../../share/terms { Order }
import ../main { settings }
import ../roles { Role }
import ../state { Fish, OrderKey, Pickup, Status }

// Saves these accounts and what `add_rows` adds, then starts the real server and runs the scene.
// `add_rows` gets the accounts' ids, by name. Each of them can then be `signed_in`.
pub fn play_on_older_data<Shape: saved_state.Stored>(
  fishmongers: [Text] = [],
  customers: [Text] = [],
  add_rows: concurrent fn(edit Shape, Map<Text, Text>),
  scene: fn(),
) {
  accounts =
    fishmongers.map(name => (name, Role.fishmonger)) + customers.map(name => (name, Role.customer))
  scenarios.run(
    () => save_or_serve(accounts, add_rows),
    autostart: false,
    settings: settings(),
    () => {
      expect run_command("OLDER=1").exit_code == 0
      start([])
      scene()
    },
  )
}

fn save_or_serve<Shape: saved_state.Stored>(
  accounts: [(Text, Role)],
  add_rows: fn(edit Shape, Map<Text, Text>),
) -> u8 {
  if Env.get("OLDER") is none { return main.main() }
  save(accounts, add_rows) catch e { panic("{e}") }
  0
}

fn save<Shape: saved_state.Stored>(
  accounts: [(Text, Role)],
  add_rows: fn(edit Shape, Map<Text, Text>),
) {
  older = saved_state.Database<Shape>.new()
  with saved_state.Store = older.open(state.store_options) {
    password = members.hash_password("a-password", older)
    older.change(rules.no_caller(), (db, tx) => {
      var ids = Map<Text, Text>()
      for (name, role) in accounts {
        id = members.add_account(edit tx, "{name}@example.com", password, older).id
        members.set_role(edit tx, id, role.rank(), members.allowed_by_app(), older)
        ids[name] = id
      }

      add_rows(edit db, ids)
    })
  }
}

// ## The shapes

// Their tables and fields have the names that are on disk, so don't rename them.

// A fish with no catch and no first price.
pub data OlderFish { day: Date, name: Text, note: Text = "", status: Status = :expected }

pub data OlderPiece { ounces: Ounces, is_wrapped: Bool = false, pickup: Pickup = :due }

// Accounts from before tickets were saved.
pub data OnlyNames { names: store.Table<Text, Text> = store.Table() }

pub OnlyNames is store.Tables

pub OnlyNames is saved_state.Stored {
  keeps_members = true

  fn rules(_before: OnlyNames, _after: OnlyNames, edit _tx: saved_state.Tx) {}
}

// Markets from before there were tickets, catches or first prices.
pub data BeforeTickets {
  names: store.Table<Text, Text> = store.Table(),
  fish: store.Table<Int, OlderFish> = store.Table(),
  cuts: store.Table<OrderKey, OlderPiece> = store.Table(),
}

pub BeforeTickets is store.Tables

pub BeforeTickets is saved_state.Stored {
  keeps_members = true

  fn rules(_before: BeforeTickets, _after: BeforeTickets, edit _tx: saved_state.Tx) {}
}

// Orders from before there was a queue or a catch.
pub data BeforeQueues {
  names: store.Table<Text, Text> = store.Table(),
  tickets: store.Table<Text, Int> = store.Table(),
  fish: store.Table<Int, OlderFish> = store.Table(),
  orders: store.Table<OrderKey, Private<Order>> = store.Table(),
}

pub BeforeQueues is store.Tables

pub BeforeQueues is saved_state.Stored {
  keeps_members = true

  fn rules(_before: BeforeQueues, _after: BeforeQueues, edit _tx: saved_state.Tx) {}
}

// Short catches from before part fills were recorded.
pub data BeforePartFills {
  names: store.Table<Text, Text> = store.Table(),
  fish: store.Table<Int, Fish> = store.Table(),
  orders: store.Table<OrderKey, Private<Order>> = store.Table(),
  cuts: store.Table<OrderKey, OlderPiece> = store.Table(),
  shorts: store.Table<OrderKey, Ounces> = store.Table(),
}

pub BeforePartFills is store.Tables

pub BeforePartFills is saved_state.Stored {
  keeps_members = true

  fn rules(_before: BeforePartFills, _after: BeforePartFills, edit _tx: saved_state.Tx) {}
}

// Today's cutting list, without the accounts and orders behind it.
pub data OnlyPieces {
  names: store.Table<Text, Text> = store.Table(),
  tickets: store.Table<Text, Int> = store.Table(),
  fish: store.Table<Int, Fish> = store.Table(),
  cuts: store.Table<OrderKey, OlderPiece> = store.Table(),
}

pub OnlyPieces is store.Tables

pub OnlyPieces is saved_state.Stored {
  keeps_members = true

  fn rules(_before: OnlyPieces, _after: OnlyPieces, edit _tx: saved_state.Tx) {}
}
