// A customer's orders, as a receipt for each market day.
import icons
import ../../share/amounts { Usd, dollars, per_pound }
import ../../src/orders { OwnOrder }
import ../../src/receipts { Receipt }
import ../../src/stall
import ./order_panel { WithdrawButton }
import ./order_summary { OrderSummary }
import ./parts { Empty, PickupPlace, day_name }
import ./shell { Shell }

view OrdersScreen() at "/orders" in Shell {
  live details = await Server.stall.details()
  live mine = await Server.receipts.mine()

  <title>"Your orders"</title>
  <hgroup>
    <h1>"Your orders"</h1>
    <p>"Give your name or your ticket at the stall, and pay there."</p>
    <PickupPlace text={@details.pickup}/>
  </hgroup>
  if @mine.upcoming.is_empty() {
    <Empty icon={icons.receipt_text} title="No orders coming up">
      <a href="/">"See what’s coming in"</a>
    </Empty>
  } else {
    <div class="slab receipts">
      for receipt in @mine.upcoming { <ReceiptCard receipt={receipt} ticket={@mine.ticket}/> }
    </div>
  }
  if not @mine.past.is_empty() {
    <section>
      <h2>"Earlier"</h2>
      <div class="slab receipts">
        for receipt in @mine.past { <ReceiptCard receipt={receipt} ticket={@mine.ticket}/> }
      </div>
    </section>
  }
}

view ReceiptCard(receipt: Receipt, ticket: Str) {
  <article class="card receipt">
    <header>
      <h2>{day_name(receipt.day)}</h2>
      <p>"Ticket {ticket}"</p>
    </header>
    <ul>
      for own in receipt.orders {
        <li>
          <h3>{heading(own)}</h3>
          <OrderSummary own={own}/>
          if own.outcome is :waiting { <WithdrawButton own={own}/> }
        </li>
      }
    </ul>
    <Totals receipt={receipt}/>
  </article>
}

fn heading(own: OwnOrder) -> Text {
  match own.outcome {
    :filled(piece) => "{own.fish_name} at {per_pound(piece.price)}"
    :dropped(price) => "{own.fish_name} at {per_pound(price)}"
    :waiting | :lapsed | :called_off(_) | :sold_out => own.fish_name
  }
}

view Totals(receipt: Receipt) {
  <dl class="totals">
    if receipt.paid > 0 { <Total label="Paid" amount={receipt.paid}/> }
    if receipt.orders.any(own => own.outcome is :waiting) {
      if receipt.to_pay > 0 { <Total label="To pay so far" amount={receipt.to_pay}/> }
      <Total label="At most, once it’s all priced" amount={receipt.to_pay + receipt.undecided}/>
    } else if receipt.to_pay > 0 or receipt.paid == 0 {
      <Total label="To pay at the stall" amount={receipt.to_pay}/>
    }
  </dl>
}

view Total(label: Str, amount: Usd) { <div><dt>{label}</dt><dd>{dollars(amount)}</dd></div> }
