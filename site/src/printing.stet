// A long table only draws the rows that are in view. For paper it adds the rest by itself, but it
// stops at 10,000 on a page, and adds none if a handler starts the print.
import fields
import extra/data_table

var is_printing = false

task before_printing {
  loop {
    await Window.wait_for(["beforeprint"])
    @is_printing = true
  }
}

task after_printing {
  loop {
    await Window.wait_for(["afterprint"])
    @is_printing = false
  }
}

// The page can't be redrawn once `Window.print` has been called, so this draws the rows first.
pub action print() {
  skip if running

  @is_printing = true
  _ = await Window.next_frame()
  Window.print()
}

// A table that has every row on paper. That's a second copy, so the screen's rows stay as they are.
pub view PrintableTable<T: fields.Fields + Owned + Copy>(
  table: data_table.table<T>,
  label: Str,
  cell: view(T, Text),
) {
  <data_table.Table table={table} label={label} cell={cell} class.screen-only={@is_printing}/>
  if @is_printing {
    <data_table.Table table={table} label={label} class="paper-only">
      view body() {
        for index, row in table.page key row.id {
          <data_table.TableRow table={table} index={index} row={row} cell={cell}/>
        }
      }
    </data_table.Table>
  }
}
