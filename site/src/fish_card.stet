// One fish on the board.
import locale
import ../../share/amounts { dollars, per_pound }
import ../../src/board { Listing }

pub view FishCard(fish: Listing, children: view()) {
  <article class="card fish" aria-label={fish.name}>
    <header>
      <div>
        <h3>{fish.name}</h3>
        if not fish.note.is_blank() { <p class="muted">{fish.note}</p> }
        if fish.past_prices.first() is some(last) {
          <p class="last-price">
            "Was {per_pound(last.price)} on {locale.date(last.day, :month_and_day)}"
          </p>
        }
      </div>
      <PriceTag fish={fish}/>
    </header>
    children()
  </article>
}

pub view PastPrices(fish: Listing) {
  if not fish.past_prices.is_empty() {
    <ul class="past-prices" aria-label="Recent prices">
      for past in fish.past_prices {
        <li><small>{locale.date(past.day, :month_and_day)}</small><b>{dollars(past.price)}</b></li>
      }
    </ul>
  }
}

view PriceTag(fish: Listing) {
  match fish.price {
    none => <p class="tag"><b>"Market"</b><small>"price"</small></p>
    some(price) => <p class="tag posted"><b>{dollars(price)}</b><small>"a pound"</small></p>
  }
}
