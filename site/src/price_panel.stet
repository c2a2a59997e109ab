// The part of a fish's card that's for the fishmonger.
import icons { Icon }
import widgets/dialog
import widgets/menus
import ../../src/board { Listing }
import ../../src/listing
import ./listing_dialogs { NoteDialog }
import ./price_dialogs { LowerPriceDialog, PostPriceDialog }

type OpenDialog = post | lower | note

pub view PricePanel(fish: Listing, is_market_day: Bool) {
  var open: OpenDialog? = none

  action call_off() {
    skip if running

    detail = "Any orders for it will be canceled, and can’t be brought back."
    if await dialog.confirm(
      "Call off {fish.name}?",
      detail: detail,
      accept: "Call it off",
      is_destructive: true,
    ) {
      await Server.listing.call_off(fish.id)
    }
  }

  <div class="row">
    if fish.price is not none {
      <a class="button" href="/cutting"><Icon name={icons.slice}/>"Cutting list"</a>
    } else if is_market_day {
      <button class="primary" aria-label="Post the price of {fish.name}" on.click={@open = :post}>
        "Post the price"
      </button>
    } else {
      <p class="sealed"><Icon name={icons.lock}/>"Post its price on the day."</p>
    }
    <menus.Menu aria-label="More for {fish.name}" class="ghost icon end">
      view label() { <Icon name={icons.ellipsis}/> }
      <menus.MenuItem on.click={@open = :note}>"Change the note"</menus.MenuItem>
      if fish.price is none {
        <menus.MenuItem on.click={call_off()}>"It isn’t coming in"</menus.MenuItem>
      } else {
        <menus.MenuItem on.click={@open = :lower}>"Lower the price"</menus.MenuItem>
      }
    </menus.Menu>
  </div>
  match @open {
    some(:post) => <PostPriceDialog fish={fish} on.close={@open = none}/>
    some(:lower) => <LowerPriceDialog fish={fish} on.close={@open = none}/>
    some(:note) => <NoteDialog fish={fish} on.close={@open = none}/>
    none => {}
  }
}
