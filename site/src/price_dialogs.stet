// The fishmonger's forms for a price and a catch.
import editing { Draft }
import widgets/dialog
import ../../share/amounts { Catch, Price, per_pound }
import ../../share/catch_form { CatchForm }
import ../../src/board { Listing }
import ../../src/prices
import ./fish_card { PastPrices }
import ./parts { PriceField, WeightField }

pub view PostPriceDialog(fish: Listing, on.close) {
  var draft = Draft<Price>.blank()

  <dialog.Dialog aria-label="Post a price" on.close={on.close()}>
    <form
      edits={edit @draft}
      key={fish.id}
      on.submit={
        await Server.prices.post(fish.id, form)
        await on.close()
      }
    >
      <hgroup>
        <h2>{fish.name}</h2>
        <p>
          "Posting settles every order. You can’t raise the price afterward, and lowering it won’t bring dropped orders back unless their customers ask. You can change the catch later today, on the cutting list."
        </p>
      </hgroup>
      <PriceField label="Today’s price" value={edit @draft} autofocus/>
      <PastPrices fish={fish}/>
      <TypoWarning typed={@draft.value()} usual={fish.past_prices.first()?.price}/>
      <CatchFields>
        <WeightField label="Pounds" unit="lb" name="catch_form.pounds" autocomplete="off"/>
        <WeightField label="Ounces" unit="oz" name="catch_form.ounces" autocomplete="off"/>
      </CatchFields>
      <footer>
        <button type="button" on.click={on.close()}>"Cancel"</button>
        <button class="primary">
          if @draft.value() is some(price) { "Post at {per_pound(price)}" } else { "Post" }
        </button>
      </footer>
    </form>
  </dialog.Dialog>
}

pub view LowerPriceDialog(fish: Listing, on.close) {
  var draft = Draft<Price>.blank()

  <dialog.Dialog aria-label="Lower a price" on.close={on.close()}>
    <form
      edits={edit @draft}
      key={fish.id}
      on.submit={
        await Server.prices.lower(fish.id, form)
        await on.close()
      }
    >
      <hgroup>
        <h2>{fish.name}</h2>
        <p>
          "Everyone who hasn’t collected yet will pay the lower price. You can’t put it back up."
        </p>
      </hgroup>
      <PriceField label="New price" value={edit @draft} autofocus/>
      <TypoWarning typed={@draft.value()} usual={fish.price}/>
      <footer>
        <button type="button" on.click={on.close()}>"Cancel"</button>
        <button class="primary">
          if @draft.value() is some(price) { "Lower to {per_pound(price)}" } else { "Lower" }
        </button>
      </footer>
    </form>
  </dialog.Dialog>
}

pub view CatchDialog(fish_id: Int, name: Str, saved: Catch?, on.close) {
  var draft = Draft.of(CatchForm(saved))

  <dialog.Dialog aria-label="Change a catch" on.close={on.close()}>
    <form
      edits={edit @draft}
      key={fish_id}
      on.submit={
        await Server.prices.change_catch(fish_id, form)
        await on.close()
      }
    >
      <hgroup>
        <h2>{name}</h2>
        <p>"This changes no piece. Any more fish is offered to those who would get it."</p>
      </hgroup>
      <CatchFields>
        <WeightField label="Pounds" unit="lb" value={edit @draft.pounds} autofocus/>
        <WeightField label="Ounces" unit="oz" value={edit @draft.ounces}/>
      </CatchFields>
      <footer>
        <button type="button" on.click={on.close()}>"Cancel"</button>
        <button class="primary">"Save"</button>
      </footer>
    </form>
  </dialog.Dialog>
}

view CatchFields(children: view()) {
  <fieldset>
    <legend>"The catch"</legend>
    <div class="pair">children()</div>
    <small class="muted">
      "How much you have for orders, which are served first come, first served. Leave it blank if there’s enough for everyone."
    </small>
  </fieldset>
}

// A slipped decimal point can't be put right afterward.
view TypoWarning(typed: Price?, usual: Price?) {
  if typed is some(price) and usual is some(last) and (price > last * 2 or price * 2 < last) {
    <p class="alert warning">"That’s a long way from {per_pound(last)}. Is it right?"</p>
  }
}
