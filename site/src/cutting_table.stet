// The pieces to cut from one fish.
import calls
import icons { Icon }
import extra/data_table
import widgets/dialog
import ../../share/amounts { dollars, weight }
import ../../src/cutting { FishToCut, Line, Piece }
import ./parts { Customer }

pub view CuttingTable(fish: FishToCut) {
  live columns = [
    data_table.column("customer", "For", width: 280),
    data_table.column("portion.ounces", "Weight", width: 130),
    data_table.column("portion.cost", "Cost", width: 110),
    data_table.actions_column("Progress", width: 220),
  ]
  live table = data_table.table(fish.lines, line => line.customer_id, @columns, is_paged: false)

  <data_table.Table table={@table} label={fish.name}>
    view cell(line, field) {
      match field {
        "customer" => <Customer name={line.customer} ticket={line.ticket}/>
        "portion.ounces" => <b class="weight" class.done={line.portion.stage is not :to_cut}>
          {weight(line.portion.ounces)}
        </b>
        "portion.cost" => <span class="cost">{dollars(line.portion.cost)}</span>
        else => <PieceButtons line={line} label="{fish.name} for {line.customer}"/>
      }
    }
  </data_table.Table>
}

view PieceButtons(line: Line, label: Str) {
  live decision = calls.deciding_on(Piece {
    fish_id: line.fish_id,
    customer_id: line.customer_id,
    ounces: line.portion.ounces,
    stage: line.portion.stage,
  })

  fn run_out() {
    detail = "They’ll see that you ran out, and won’t be charged for it."
    if await dialog.confirm(
      "No {label}?",
      detail: detail,
      accept: "Leave it unfilled",
      is_destructive: true,
    ) {
      await Server.cutting.set_ran_out(@decision.seen, true)
    }
  }

  <div class="row-buttons">
    match line.portion.stage {
      :to_cut => {
        <button class="ghost" aria-label="Ran out of {label}" on.click={await run_out()}>
          "Ran out"
        </button>
        <button
          aria-label="Cut {label}"
          on.click={await Server.cutting.set_wrapped(@decision.seen, true)}
        >
          <Icon name={icons.check}/>"Cut"
        </button>
      }
      :wrapped => {
        <span class="badge success">"Ready"</span>
        <button
          class="ghost"
          aria-label="Undo {label}"
          on.click={await Server.cutting.set_wrapped(@decision.seen, false)}
        >
          "Undo"
        </button>
      }
      :collected => <span class="badge">"Collected"</span>
      :ran_out => {
        <span class="badge danger">"Ran out"</span>
        <button
          class="ghost"
          aria-label="Undo {label}"
          on.click={await Server.cutting.set_ran_out(@decision.seen, false)}
        >
          "Undo"
        </button>
      }
    }
  </div>
}
