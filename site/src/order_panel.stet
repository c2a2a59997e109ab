// The part of a fish's card that's for a customer.
import calls
import widgets/dialog
import ../../src/board { Listing }
import ../../src/orders { OwnOrder }
import ./order_dialog { OrderDialog }
import ./order_summary { OrderSummary }

pub view OrderPanel(fish: Listing, mine: OwnOrder?, may_order: Bool) {
  var is_ordering = false

  if mine is some(own) {
    <OrderSummary own={own}/>
    if own.outcome is :waiting {
      <div class="row">
        if may_order {
          <button aria-label="Change {fish.name}" on.click={@is_ordering = true}>"Change"</button>
        }
        <WithdrawButton own={own}/>
      </div>
    }
  } else if fish.price is not none {
    <p class="muted">"Orders are closed."</p>
  } else {
    <button class="primary" aria-label="Order {fish.name}" on.click={@is_ordering = true}>
      "Order"
    </button>
  }
  if @is_ordering {
    <OrderDialog fish={fish} saved={mine?.order} on.close={@is_ordering = false}/>
  }
}

pub view WithdrawButton(own: OwnOrder) {
  live decision = calls.deciding_on(own.order)

  <button
    class="ghost"
    aria-label="Withdraw {own.fish_name}"
    on.click={
      question = "Withdraw your order for {own.fish_name}?"
      if await dialog.confirm(question, accept: "Withdraw it", decline: "Keep it") {
        await Server.orders.withdraw(own.fish_id, @decision.seen)
      }
    }
  >
    "Withdraw"
  </button>
}
