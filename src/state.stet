// What the server saves. Rows are held in memory, and each change is synced to a log on disk before
// the reply is sent.
import time
import unicode
import server/members
import server/saved_state
import server/store
import ./roles { Role }
import ./change_rules

// A form shows the message that follows each `where`.
pub type UserName = Text
  where not it.is_blank() and it.char_count() <= 100, "Enter a name of up to 100 characters."

pub type FishName = Text
  where not it.is_blank() and it.char_count() <= 60, "Name the fish, in up to 60 characters."

pub type Note = Text where it.char_count() <= 200, "Keep this to 200 characters."

// One kind of fish, on one market day.
pub data Fish { day: time.Date, name: FishName, note: Note }

// `kind` is the name, without regard to case.
pub data FishIndexes { day: store.Index<time.Date>, kind: store.Index<(Text, time.Date)> }

pub FishIndexes is store.Indexes<Int, Fish> {
  fn add_keys(edit self, _id: Int, fish: Fish) {
    @day.add(fish.day)
    @kind.add_unique((unicode.name_key(fish.name), fish.day))
  }
}

pub type State {
  // By user id. Show these to others, and not email addresses.
  pub names: store.Table<Text, UserName> = store.Table(),
  pub fish: store.Table<Int, Fish, store.InMemory, FishIndexes> = store.Table(),
}

pub State is store.Tables

pub const database = saved_state.Database<State>.new()

// Users sign in with an email address that they've shown is theirs. Their session is in a cookie.
pub const store_options: saved_state.Options = saved_state.Options {
  members: members.Options {
    token_transport: :cookie,
    names: :confirmed_emails,
    // So that an admin who leaves can be removed by another. Any admin can then demote or disable
    // the rest, so say that in your README.
    top_role: Role.owner.rank(),
  },
}

pub State is saved_state.Stored {
  keeps_members = true
  keeps_jobs = true
  staff_role = Role.fishmonger.rank()  // The lowest rank for an export that takes `Staff`.

  // This runs after every change, whichever mutation, job or sign-up made it. If a rule is broken,
  // nothing is saved. Each `proved require` also proves that no mutation ever tries.
  fn rules(before: State, after: State, edit tx: saved_state.Tx) {
    // A new table won't compile until it's listed here, which is a reminder to give it rules.
    State { names: _, fish: _ } = after

    tx.guard_rule(
      "only a fishmonger names someone else",
      change_rules.names_are_own(before, after, tx),
    )

    kept_board = tx.keeps_rule(
      "only a fishmonger changes the board",
      change_rules.board_is_fishmongers(before, after, tx),
    )
    proved require kept_board

    kept_fish = tx.keeps_rule(
      "a fish keeps its name and its day",
      change_rules.fish_stay_the_same(before, after),
    )
    proved require kept_fish
  }
}
