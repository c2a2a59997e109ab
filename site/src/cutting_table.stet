// The pieces to cut from one fish.
import calls
import extra/data_table
import widgets/dialog
import ../../share/amounts { dollars, weight }
import ../../src/cutting { FishToCut, Line, Piece }
import ./parts { Customer }
import ./printing { PrintableTable }

pub view CuttingTable(fish: FishToCut, disabled: Set<Text>, is_market_day: Bool) {
  live columns = [
    data_table.column("customer", "For", sortable: false, cell_class: "wrap"),
    data_table.column("portion.ounces", "Weight", sortable: false, width: 140),
    data_table.column("portion.cost", "Cost", sortable: false, width: 140),
    data_table.actions_column("Progress", width: 240),
  ]
  live table = data_table.table(fish.lines, line => line.customer_id, @columns, is_paged: false)

  <PrintableTable table={@table} label={fish.name}>
    view cell(line, field) {
      match field {
        "customer" => <Customer
          name={line.customer}
          ticket={line.ticket}
          is_disabled={disabled.has(line.customer_id)}
        />
        "portion.ounces" => <b class="weight" class.done={line.portion.stage is not :to_cut}>
          {weight(line.portion.ounces)}
        </b>
        "portion.cost" => <span class="cost">{dollars(line.portion.cost)}</span>
        else => <PieceButtons
          line={line}
          label="{fish.name} for {line.customer}"
          is_market_day={is_market_day}
        />
      }
    }
  </PrintableTable>
}

view PieceButtons(line: Line, label: Str, is_market_day: Bool) {
  live decision = calls.deciding_on(Piece {
    fish_id: line.fish_id,
    customer_id: line.customer_id,
    ounces: line.portion.ounces,
    stage: line.portion.stage,
  })

  fn run_out() {
    // Midnight may pass while the question is up.
    expects_undo = is_market_day
    var detail: Text = "They’ll see that you ran out, and won’t be charged for it."
    if not expects_undo { detail += " This is final, since market day is over." }
    if await dialog.confirm(
      "No {label}?",
      detail: detail,
      accept: "Leave it unfilled",
      is_destructive: true,
    ) {
      await Server.cutting.set_ran_out(@decision.seen, true, expects_undo)
    }
  }

  // A badge takes the place of Mark cut, so that a double tap doesn't land on Undo.
  <div class="row-buttons">
    match line.portion.stage {
      :to_cut => {
        <button class="ghost" aria-label="Ran out of {label}" on.click={await run_out()}>
          "Ran out"
        </button>
        <button
          aria-label="Mark cut: {label}"
          on.click={await Server.cutting.set_wrapped(@decision.seen, true)}
        >
          "Mark cut"
        </button>
      }
      :wrapped => {
        <button
          class="ghost"
          aria-label="Undo {label}"
          on.click={await Server.cutting.set_wrapped(@decision.seen, false)}
        >
          "Undo"
        </button>
        <span class="badge success">"Ready"</span>
      }
      :collected => <span class="badge">"Collected"</span>
      :ran_out => {
        if is_market_day {
          <button
            class="ghost"
            aria-label="Undo {label}"
            on.click={await Server.cutting.set_ran_out(@decision.seen, false)}
          >
            "Undo"
          </button>
        }
        <span class="badge danger">"Ran out"</span>
      }
    }
  </div>
}
