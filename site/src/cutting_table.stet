// The pieces to cut from one fish.
import calls
import extra/data_table
import widgets/dialog
import ../../share/amounts { dollars, weight }
import ../../src/cutting { FishToCut, PieceOnList, SeenPiece }
import ./parts { Customer }
import ./printing { PrintableTable }

pub view CuttingTable(fish: FishToCut, disabled: Set<Text>, is_market_day: Bool) {
  live columns = [
    data_table.column("customer", "For", sortable: false, cell_class: "wrap"),
    data_table.column("piece.ounces", "Weight", sortable: false, width: 140),
    data_table.column("piece.cost", "Cost", sortable: false, width: 140),
    data_table.actions_column("Progress", width: 240),
  ]
  live table = data_table.table(fish.pieces, it => it.customer_id, @columns, is_paged: false)

  <PrintableTable table={@table} label={fish.name}>
    view cell(row, field) {
      match field {
        "customer" => <Customer
          name={row.customer}
          ticket={row.ticket}
          is_disabled={disabled.has(row.customer_id)}
        />
        "piece.ounces" => <b class="weight" class.done={row.piece.stage is not :to_cut}>
          {weight(row.piece.ounces)}
        </b>
        "piece.cost" => <span class="cost">{dollars(row.piece.cost)}</span>
        else => <PieceButtons
          row={row}
          label="{fish.name} for {row.customer}"
          is_market_day={is_market_day}
        />
      }
    }
  </PrintableTable>
}

view PieceButtons(row: PieceOnList, label: Str, is_market_day: Bool) {
  live decision = calls.deciding_on(SeenPiece {
    fish_id: row.fish_id,
    customer_id: row.customer_id,
    ounces: row.piece.ounces,
    stage: row.piece.stage,
  })

  fn run_out() {
    // Midnight may pass while the question is up.
    expects_undo = is_market_day
    var detail: Text = "They’ll see that you ran out, and won’t be charged for it."
    if not expects_undo { detail += " This is final, since market day is over." }
    if await dialog.confirm(
      "No {label}?",
      detail: detail,
      accept: "Leave it unfilled",
      is_destructive: true,
    ) {
      await Server.cutting.set_ran_out(@decision.seen, true, expects_undo)
    }
  }

  // A badge takes the place of Mark cut, so that a double tap doesn't land on Undo.
  <div class="row-buttons">
    match row.piece.stage {
      :to_cut => {
        <button class="ghost" aria-label="Ran out of {label}" on.click={await run_out()}>
          "Ran out"
        </button>
        <button
          aria-label="Mark cut: {label}"
          on.click={await Server.cutting.set_cut(@decision.seen, true)}
        >
          "Mark cut"
        </button>
      }
      :cut => {
        <button
          class="ghost"
          aria-label="Undo {label}"
          on.click={await Server.cutting.set_cut(@decision.seen, false)}
        >
          "Undo"
        </button>
        <span class="badge success">"Ready"</span>
      }
      :collected => <span class="badge">"Collected"</span>
      :ran_out => {
        if is_market_day {
          <button
            class="ghost"
            aria-label="Undo {label}"
            on.click={await Server.cutting.set_ran_out(@decision.seen, false)}
          >
            "Undo"
          </button>
        }
        <span class="badge danger">"Ran out"</span>
      }
    }
  </div>
}
