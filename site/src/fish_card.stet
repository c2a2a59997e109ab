// One fish on the board.
import ../../src/board { Listing }

pub view FishCard(fish: Listing, children: view()) {
  <article class="card fish" aria-label={fish.name}>
    <header>
      <div>
        <h3>{fish.name}</h3>
        if not fish.note.is_blank() { <p class="muted">{fish.note}</p> }
      </div>
    </header>
    children()
  </article>
}
