// Who a player's conversations belong to, and the ways to change that.
import calls
import locale
import widgets/dialog
import ../../src/players { PlayerFile }
import ../../src/scouts

pub view ScoutPanel(file: PlayerFile) {
  live deciding = calls.deciding_on(file.assignment)
  var is_handing_over = false

  <div class="row">
    <hgroup>
      <h2>"Conversations"</h2>
      <p>
        if file.card.scout is some(name) {
          "These belong to {name}."
        } else {
          "Nobody is scouting this player."
        }
      </p>
      if file.card.follow_up is some(day) { <p>"Follow up on {locale.date(day)}"</p> }
    </hgroup>
    <div class="row end">
      if file.may.has(:take_on) {
        <button class="small" on.click={await Server.scouts.take_on(file.card.id)}>
          "Take on"
        </button>
      }
      if file.may.has(:hand_over) {
        <button class="small" on.click={@is_handing_over = true}>"Change scout"</button>
      }
    </div>
  </div>
  if @is_handing_over {
    <HandOverDialog
      file={file}
      on.choose={await Server.scouts.hand_over(@deciding.seen, value)}
      on.close={@is_handing_over = false}
    />
  }
}

view HandOverDialog(file: PlayerFile, on.choose: Text?, on.close) {
  live everyone = Server.scouts.list()

  fn choose(scout_id: Text?) {
    await on.choose(scout_id)
    await on.close()
  }

  <dialog.Dialog aria-label="Hand over the conversations" on.close={on.close()}>
    <h2>"Who should talk to {file.card.profile.name}?"</h2>
    <form on.submit={await choose(form)}>
      <label>
        "New scout"
        <select name="scout_id">
          for scout in @everyone else [] if file.assignment.scout_id != scout.id {
            <option value={scout.id}>{scout.name}</option>
          }
          <option value="">"Nobody, so any scout can take them on"</option>
        </select>
      </label>
      <p class="muted">
        "The conversations so far go with them. The old scout can no longer read them."
      </p>
      <footer>
        <button type="button" on.click={on.close()}>"Cancel"</button>
        <button class="primary" disabled={@everyone is none}>"Hand over"</button>
      </footer>
    </form>
  </dialog.Dialog>
}
