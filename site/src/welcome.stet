// What a visitor sees: how ordering works, the next market's fish, and a way in.
import ../../share/amounts { per_pound }
import ../../src/board { MarketDay }
import ../../src/stall
import ./parts { PickupPlace, day_name }
import ./sign_in { SignInForm }

pub view Welcome() {
  live details = Server.stall.details()
  live upcoming = Server.board.upcoming()

  <div class="awning"></div>
  <main class="welcome">
    <hgroup>
      <h1>{@details?.name else ""}</h1>
      <p>"Order your fish before it has a price, and never pay more than you meant to."</p>
      <PickupPlace text={@details?.pickup else ""}/>
    </hgroup>
    <SignInForm/>
    <div class="stack">
      if @upcoming is some(upcoming) and upcoming.days.first() is some(market) {
        <Chalkboard market={market}/>
      }
      <ol class="steps">
        <li><b>"Name your limit."</b> " Choose a weight, and the most you’d pay a pound."</li>
        <li>
          <b>"Your order is sealed."</b>
          " The fishmonger can’t see it until the price is posted, and can’t raise the price after."
        </li>
        <li>
          <b>"Pay the market price."</b>
          " If that’s over your limit, your order shrinks or cancels, as you chose."
        </li>
      </ol>
    </div>
  </main>
}

view Chalkboard(market: MarketDay) {
  <div class="chalkboard">
    <h2>{day_name(market.day)}</h2>
    <ul>
      for fish in market.fish {
        <li>
          <span>{fish.name}</span>
          if fish.price is some(price) { <b>{per_pound(price)}</b> } else { <i>"market price"</i> }
        </li>
      }
    </ul>
  </div>
}
