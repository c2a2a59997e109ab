// The counter, where the fishmonger finds a customer's fish and takes their money.
import calls { CallError, Seen }
import icons { Icon }
import time { Date }
import extra/data_table
import widgets/dialog
import ../../share/amounts { dollars, weight }
import ../../src/people
import ../../src/pickups { Bag }
import ../../src/pieces { Piece }
import ./day_header { DayHeader }
import ./parts { Customer, Empty, Stat }
import ./printing { PrintableTable }
import ./shell { Shell }

view PickupsScreen(day: Date? = none) at "/pickups" in Shell {
  live counter = await Server.pickups.list(day)
  live disabled = await Server.people.disabled_ids()
  live bags = @counter.bags

  // The bag as it was when Hand over was pressed, while its question is up.
  var asking: Bag? = none

  // A question that the button asked would go with the button, perhaps as the money is being taken.
  task ask_for_payment {
    restart on @asking

    shown = @asking else return
    total = dollars(shown.to_pay)
    if await dialog.confirm("Take {total} from {shown.customer}", accept: "Paid {total}") {
      record_payment(shown.customer_id, shown)
    }

    @asking = none
  }

  <DayHeader title="Pickups" path="pickups" days={@counter.days}/>
  if @bags.is_empty() {
    <Empty icon={icons.shopping_bag} title="Nothing to hand over">
      "Customers are listed here once a posted price makes their order stand."
    </Empty>
  } else {
    <dl class="stats">
      <Stat
        label="Still to come"
        value={@bags.count(bag => bag.is_waiting).with_noun("customer", "customers")}
      />
      <Stat label="Still to pay" value={dollars(@bags.sum(bag => bag.to_pay))}/>
      <Stat label="Taken" value={dollars(@bags.sum(bag => bag.paid))}/>
    </dl>
    <BagTable
      bags={@bags}
      undoable={@counter.undoable}
      disabled={@disabled}
      on.hand_over={@asking = value}
    />
  }
}

// The notice that a payment wasn't recorded stays until it's dismissed, or that customer pays
// again.
action record_payment(customer_id: Text, shown: Bag) {
  restart if running for customer_id

  // allow(unchecked-edit): this is the bag whose total was in the question
  await Server.pickups.hand_over(Seen.of(shown)) catch e {
    if e.kind is not :unreachable { fail e }
    fail CallError { ..e, message: "{shown.customer}’s payment wasn’t recorded. {e.message}" }
  }
}

view BagTable(bags: List<Bag>, undoable: Set<Text>, disabled: Set<Text>, on.hand_over: Bag) {
  live columns = [
    data_table.column("customer", "Customer", cell_class: "wrap", also_shows: ["ticket"]),
    data_table.column("fish", "Fish", cell_class: "wrap", has_data: false),
    data_table.column("to_pay", "To pay", searchable: false),
    data_table.actions_column("Hand over", width: 170),
  ]
  live table = data_table.table(
    bags,
    bag => bag.customer_id,
    @columns,
    default_sort: "customer",
    is_paged: false,
  )

  <div class="screen-only"><data_table.Search table={@table} label="Name or ticket"/></div>
  <PrintableTable table={@table} label="Pickups">
    view cell(bag, field) {
      match field {
        "customer" => <Customer
          name={bag.customer}
          ticket={bag.ticket}
          is_disabled={disabled.has(bag.customer_id)}
        />
        "fish" => <ul class="bag">
          for it in bag.pieces { <BaggedPiece fish_name={it.name} piece={it.piece}/> }
        </ul>
        "to_pay" => {
          if bag.is_waiting { <b class="to-pay">{dollars(bag.to_pay)}</b> }
          if has_collected(bag) { <span class="paid success">"Paid {dollars(bag.paid)}"</span> }
        }
        else => <BagButtons
          bag={bag}
          can_undo={undoable.has(bag.customer_id)}
          on.hand_over={on.hand_over(bag)}
        />
      }
    }
  </PrintableTable>
}

fn has_collected(bag: Bag) -> Bool { bag.pieces.any(it => it.piece.stage is :collected) }

view BaggedPiece(fish_name: Str, piece: Piece) {
  <li>
    <span class="what any-length">"{weight(piece.ounces)} {fish_name}"</span>
    match piece.stage {
      :to_cut => <small class="warning">"not cut yet"</small>
      :cut => <small class="success">"ready"</small>
      :collected => <small class="muted">"collected"</small>
      :ran_out => <small class="danger">"ran out"</small>
    }
  </li>
}

view BagButtons(bag: Bag, can_undo: Bool, on.hand_over) {
  fn undo() {
    // allow(unchecked-edit): this is the bag as it was at the press, and not after the question
    seen = Seen.of(bag)
    if await dialog.confirm("Undo the last pickup by {bag.customer}?", accept: "Mark it unpaid") {
      await Server.pickups.undo_hand_over(seen)
    }
  }

  <div class="row-buttons">
    if bag.is_waiting {
      <button
        aria-label="Hand over to {bag.customer}"
        disabled={record_payment.running_for(bag.customer_id)}
        on.click={on.hand_over()}
      >
        <Icon name={icons.shopping_bag}/>"Hand over"
      </button>
    }
    if can_undo {
      <button class="ghost" aria-label="Undo the pickup by {bag.customer}" on.click={await undo()}>
        "Undo"
      </button>
    }
  </div>
}
