// Lists a recent fish for the coming Friday in one press.
import icons { Icon }
import ../../src/listing
import ./parts { day_name }

pub view ListAgain() {
  live suggested = Server.listing.suggestions()

  if @suggested is some(suggested) and not suggested.fish.is_empty() {
    <aside class="list-again stack">
      <h3>"List again for {day_name(suggested.day)}"</h3>
      <div class="row">
        for fish in suggested.fish {
          <button
            aria-label="List {fish.name} again"
            on.click={_ = await Server.listing.add(suggested.day, fish.name, fish.note)}
          >
            <Icon name={icons.plus}/>
            {fish.name}
          </button>
        }
      </div>
    </aside>
  }
}
