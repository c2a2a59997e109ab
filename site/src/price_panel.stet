// The part of a fish's card that's for the fishmonger.
import icons { Icon }
import ../../src/board { Listing }
import ./price_dialogs { LowerPriceDialog, PostPriceDialog }

pub view PricePanel(fish: Listing, is_market_day: Bool) {
  var is_posting = false
  var is_lowering = false

  if fish.status is :expected {
    <p class="sealed">
      <Icon name={icons.lock}/>
      if is_market_day {
        "Orders are sealed."
      } else {
        "Orders are sealed. Post the price on the day."
      }
    </p>
    if is_market_day {
      <button
        class="primary"
        aria-label="Post the price of {fish.name}"
        on.click={@is_posting = true}
      >
        "Post the price"
      </button>
    }
  }
  if fish.status is :priced(_) {
    <div class="row">
      <a class="button" href="/cutting">"Cutting list"</a>
      <button
        class="ghost"
        aria-label="Lower the price of {fish.name}"
        on.click={@is_lowering = true}
      >
        "Lower the price"
      </button>
    </div>
  }
  if @is_lowering {
    <LowerPriceDialog fish={fish} on.close={@is_lowering = false}/>
  }
  if @is_posting {
    <PostPriceDialog fish={fish} on.close={@is_posting = false}/>
  }
}
