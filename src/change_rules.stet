// The rules that every change to the saved data has to pass. Each is tested as the change is saved.
// Where a `proved require` follows, it's also proved that no mutation ever tries to break it.
import server/saved_state { Tx }
import ./roles { Role }
import ./state { State }

fn is_by_fishmonger(tx: Tx) -> Bool { tx.role >= Role.fishmonger.rank() }

pub fn check_names(before: State, after: State, edit tx: Tx) {
  only_own_name = after.names.all_changes(before.names, (id, _, _) => id == tx.user_id)
  tx.guard_rule("only a fishmonger names someone else", only_own_name or is_by_fishmonger(tx))
}

pub fn check_fish(before: State, after: State, edit tx: Tx) {
  by_fishmonger = after.fish.all_changes(before.fish, (_, _, _) => is_by_fishmonger(tx))
  kept_by_fishmonger = tx.keeps_rule("only a fishmonger changes the board", by_fishmonger)
  proved require kept_by_fishmonger

  same_fish = after.fish.all_changes(before.fish, (_, old_fish, new_fish) => {
    was = old_fish else return true
    new_fish is some(fish) and fish.name == was.name and fish.day == was.day
  })

  kept_same_fish = tx.keeps_rule("a fish keeps its name and its day", same_fish)
  proved require kept_same_fish
}
