// Where a fishmonger describes the stall.
import editing { Draft }
import router
import ../../src/stall
import ./layout { Field }
import ./shell { Shell }

view StallScreen() at "/stall" in Shell {
  live details = await Server.stall.details()
  live zones = await Server.stall.zones()
  var draft = Draft.of(@details)

  <title>"Your stall"</title>
  <h1>"Your stall"</h1>
  <form
    class="card short-form"
    edits={edit @draft}
    key={1}
    on.submit={
      await Server.stall.update(form)
      router.push("/")
    }
  >
    <Field label="Name" value={edit @draft.name} required/>
    <Field
      label="Where and when to collect"
      value={edit @draft.pickup}
      placeholder="Harbor Square, noon to 6"
    />
    <label>
      "Time zone"
      <select aria-label="Time zone" value={edit @draft.zone}>
        for zone in @zones { <option value={zone}>{zone}</option> }
      </select>
      <small>
        "Each market day begins and ends at midnight here. After your first price, this can only change while the board is empty."
      </small>
    </label>
    <button class="primary">"Save"</button>
  </form>
}
