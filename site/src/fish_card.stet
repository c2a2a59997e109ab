// One fish on the board.
import ../../share/amounts { dollars }
import ../../src/board { Listing }

pub view FishCard(fish: Listing, children: view()) {
  <article class="card fish" aria-label={fish.name}>
    <header>
      <div>
        <h3>{fish.name}</h3>
        if not fish.note.is_blank() { <p class="muted">{fish.note}</p> }
      </div>
      <PriceTag fish={fish}/>
    </header>
    children()
  </article>
}

view PriceTag(fish: Listing) {
  match fish.price {
    none => <p class="tag"><b>"Market"</b><small>"price"</small></p>
    some(price) => <p class="tag posted"><b>{dollars(price)}</b><small>"a pound"</small></p>
  }
}
