// The first screen, which has the fish for each market day to come.
import icons
import locale
import ../../src/account
import ../../src/board
import ../../src/orders
import ../../src/stall
import ./fish_card { FishCard }
import ./list_again { ListAgain }
import ./listing_dialogs { NewFishButton }
import ./order_panel { OrderPanel }
import ./parts { Empty, PickupPlace, day_name }
import ./price_panel { PricePanel }
import ./shell { Shell }

view BoardScreen() at "/" in Shell {
  live details = await Server.stall.details()
  live upcoming = await Server.board.upcoming()
  live is_fishmonger = await Server.account.is_fishmonger()
  live my_orders = await Server.orders.mine()

  <title>"The board"</title>
  <header>
    <hgroup>
      <h1>"What’s coming in"</h1>
      <p>
        if @is_fishmonger {
          "Each fish’s orders stay sealed until you post its price."
        } else {
          "Name the most you’d pay. The fishmonger sets the price without seeing any orders."
        }
      </p>
      <PickupPlace text={@details.pickup}/>
    </hgroup>
    if @is_fishmonger {
      <NewFishButton/>
    }
  </header>
  if @is_fishmonger and @details.pickup.is_blank() {
    <p class="alert primary">
      <span>
        <a href="/stall">"Set up your stall"</a>
        " with its name, its time zone and where to collect."
      </span>
    </p>
  }
  for own in @my_orders if own.outcome is :called_off(is_left_out: false) {
    <p class="alert warning">
      "{own.fish_name} was called off for {day_name(own.day)}, so that order is canceled."
    </p>
  }
  if @upcoming.days.is_empty() {
    <Empty icon={icons.sailboat} title="Nothing is listed yet">
      if @is_fishmonger {
        "List the fish that you expect, and customers can start ordering."
      } else {
        "The boats are still out. Look again before Friday."
      }
    </Empty>
  }
  for market in @upcoming.days {
    <section>
      <header class="day-heading">
        <h2>{day_name(market.day)}</h2>
        <span class="badge" class.primary={market.day == @upcoming.today}>
          {locale.relative_date(market.day, @upcoming.today)}
        </span>
      </header>
      <div class="slab">
        for fish in market.fish {
          <FishCard fish={fish}>
            // A fishmonger may still have an order from when they were a customer.
            mine = @my_orders.first_where(own => own.fish_id == fish.id)
            if not @is_fishmonger or mine is not none {
              <OrderPanel fish={fish} mine={mine} may_order={not @is_fishmonger}/>
            }
            if @is_fishmonger {
              <PricePanel fish={fish} is_market_day={market.day == @upcoming.today}/>
            }
          </FishCard>
        }
      </div>
    </section>
  }
  if @is_fishmonger { <ListAgain/> }
}
