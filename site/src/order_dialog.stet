// The form that places an order or changes one.
import editing { Draft }
import widgets/dialog
import ../../share/amounts { Price, Usd, cost, dollars, per_pound, weight }
import ../../share/order_form { OrderForm }
import ../../share/terms { Order }
import ../../src/board { Listing }
import ../../src/orders
import ./fish_card { PastPrices }
import ./parts { PriceField, WeightField }

pub view OrderDialog(fish: Listing, saved: Order?, on.close) {
  var draft = Draft.of(saved.map(order => OrderForm(order)))

  <dialog.Dialog aria-label="Your order" on.close={on.close()}>
    <form
      edits={edit @draft}
      key={fish.id}
      on.submit={
        await Server.orders.save(fish.id, form)
        await on.close()
      }
    >
      <hgroup>
        <h2>{fish.name}</h2>
        <p>"You can change your mind until the price is posted."</p>
      </hgroup>
      <div class="pair">
        <WeightField label="Pounds" unit="lb" placeholder="0" value={edit @draft.pounds} autofocus/>
        <WeightField label="Ounces" unit="oz" placeholder="0" value={edit @draft.ounces}/>
      </div>
      <small class="muted">
        "If there isn’t enough, it’s first come, first served. Raising your weight sends you to the back of the queue, and so does withdrawing and ordering again."
      </small>
      <PriceField label="The most you’d pay" value={edit @draft.limit}/>
      <PastPrices fish={fish}/>
      <fieldset>
        <legend>"If the price is higher than that"</legend>
        <label>
          <input type="radio" value="cancel" checked={edit @draft.if_higher}/>
          "Cancel my order"
        </label>
        <label>
          <input type="radio" value="shrink" checked={edit @draft.if_higher}/>
          "Shrink it to the same spend"
        </label>
      </fieldset>
      if @draft.value()?.order() is some(order) { <Forecast order={order}/> }
      <footer>
        <button type="button" on.click={on.close()}>"Close"</button>
        <button class="primary">
          if saved is none { "Place order" } else { "Save order" }
        </button>
      </footer>
    </form>
  </dialog.Dialog>
}

// Lets the customer try prices on either side of their limit.
view Forecast(order: Order) {
  var percent_of_limit = 125
  live price = Price.of(Usd.units(order.limit.units * @percent_of_limit / 100)) else order.limit

  <div class="forecast">
    <p>"You’ll never pay more than " <b>{dollars(order.ceiling())}</b> ". Try a price:"</p>
    <input
      type="range"
      aria-label="Try a price"
      aria-valuetext={per_pound(@price)}
      min="50"
      max="200"
      step="5"
      value={edit @percent_of_limit}
    />
    <output>
      "If it’s {per_pound(@price)}, "
      if order.ounces_at(@price) is some(ounces) {
        "you get " <b>{weight(ounces)}</b> " for " <b>{dollars(cost(ounces, @price))}</b> "."
      } else {
        "your order drops and you pay nothing."
      }
    </output>
  </div>
}
