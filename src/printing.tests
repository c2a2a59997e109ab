// The lists as the browser's own print lays them out. test/print.mjs presses the button, and reads
// real paper.
import test_tabs { css }
import server/scenarios
import ./helpers/accounts { fishmonger }
import ./helpers/days { monday }
import ./helpers/older_data { OlderPiece, OnlyPieces, play_on_older_data }
import ./state { Fish }

with scenarios, test_tabs

// How many each fish has.
const pieces: List<Int> = [10_050, 200]

// Saving the rows directly is far quicker than having thousands of people join and order.
fn thousands_of_pieces(edit db: OnlyPieces, _ids: Map<Text, Text>) {
  for i, count in pieces {
    db.fish.insert(i + 1, Fish { day: monday, name: "Fish {i}", note: "", status: :priced(25.00) })
    for n in 0..count {
      db.names.put("{n}", "Name {n.zero_pad(5)}")
      db.tickets.put("{n}", 20_000 + n)
      db.cuts.insert((i + 1, "{n}"), OlderPiece { ounces: 16 })
    }
  }
}

fn count_tickets(text: Text) -> Int { text.bytes.count(byte => byte == '#') }

// A data table would print 10,000 rows at most, over all the tables on the page.
test "the browser prints every row of a list that has more than 10,000" {
  set_time_limit(5m)
  play_on_older_data(thousands_of_pieces, () => {
    tab = fishmonger().open_tab("/cutting")
    tab.set_printing(true)
    tables = tab.texts(css("tbody"))
    expect tables.map(count_tickets) == pieces
    for i, text in tables {
      rows = List.filled_by(pieces[i], n => Text("Name{n.zero_pad(5)}#{20_000 + n}1lb$25.00"))
      expect text.replace(" ", "") == rows.join("")
    }

    tab.set_printing(false)
    tab.visit("/pickups")
    tab.set_printing(true)
    expect tab.texts(css("tbody")).map(count_tickets) == [pieces[0]]
  })
}
