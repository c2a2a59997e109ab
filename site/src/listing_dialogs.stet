// The fishmonger's forms for what's on the board.
import editing { Draft }
import icons { Icon }
import time { Date }
import widgets/dialog
import ../../src/board { Listing }
import ../../src/listing
import ./layout { Field }

pub view NewFishButton() {
  live suggested = Server.listing.suggestions()
  var is_open = false

  <button on.click={@is_open = true}><Icon name={icons.plus}/>"List a fish"</button>
  if @is_open and @suggested is some(suggested) {
    <NewFishDialog suggested_day={suggested.day} on.close={@is_open = false}/>
  }
}

view NewFishDialog(suggested_day: Date, on.close) {
  <dialog.Dialog aria-label="A new fish" on.close={on.close()}>
    <form
      on.submit={
        // allow(unchecked-edit): the day is only a suggestion
        _ = await Server.listing.add(form)
        await on.close()
      }
    >
      <hgroup>
        <h2>"What are you expecting?"</h2>
        <p>"People order by the name and the day, so those can’t be changed later."</p>
      </hgroup>
      <Field
        label="Fish and cut"
        name="name"
        placeholder="Cod fillets"
        required
        autofocus
        autocomplete="off"
      />
      <Field
        label="Note"
        name="note"
        placeholder="Where it’s from, or how to cook it"
        autocomplete="off"
      />
      <Field label="Market day" name="day" type="date" value="{suggested_day}" required/>
      <footer>
        <button type="button" on.click={on.close()}>"Cancel"</button>
        <button class="primary">"Add to the board"</button>
      </footer>
    </form>
  </dialog.Dialog>
}

pub view NoteDialog(fish: Listing, on.close) {
  var draft = Draft.of(fish.note)

  <dialog.Dialog aria-label="Change a note" on.close={on.close()}>
    <form
      edits={edit @draft}
      key={fish.id}
      on.submit={
        await Server.listing.change_note(fish.id, form)
        await on.close()
      }
    >
      <h2>{fish.name}</h2>
      <Field label="Note" value={edit @draft} autofocus/>
      <footer>
        <button type="button" on.click={on.close()}>"Cancel"</button>
        <button class="primary">"Save"</button>
      </footer>
    </form>
  </dialog.Dialog>
}
