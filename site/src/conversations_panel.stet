// A player's conversations, for their scout and the manager.
import avatar { Avatar }
import icons { Icon }
import widgets/dialog
import widgets/relative_time { RelativeTime }
import ../../share/talks { Channel, Interest }
import ../../src/cards { Card }
import ../../src/conversations { Logged }
import ../../src/players { PlayerFile }
import ./layout { Field }
import ./scout_panel { ScoutPanel }

pub view ConversationsPanel(file: PlayerFile) {
  <section class="stack">
    <ScoutPanel file={file}/>
    if file.may.has(:talk) { <ConversationForm card={file.card}/> }
    if file.may.has(:read_talks) {
      <ConversationList player_id={file.card.id}/>
    } else {
      <p class="row muted">
        <Icon name={icons.lock}/>"Only their scout and the manager can read these."
      </p>
    }
  </section>
}

view ConversationForm(card: Card) {
  usual_interest = if card.interest is :not_contacted { Interest.undecided } else { card.interest }

  // allow(unchecked-edit): Only this scout says how talks are going, and does so afresh each time.
  <form
    class="card"
    key={card.id}
    on.submit={
      await Server.conversations.log(card.id, form)
      form.reset()
    }
  >
    <div><label>"What came up?" <textarea name="summary" rows="3" required></textarea></label></div>
    <div class="field-pair">
      <label>
        "How you talked"
        <select name="channel">
          for channel in Channel.all { <option value={channel.name}>{channel.label}</option> }
        </select>
      </label>
      <label>
        "How talks are going"
        <select name="interest" value={usual_interest.name}>
          for interest in Interest.all { <option value={interest.name}>{interest.label}</option> }
        </select>
      </label>
      // A hidden field is still sent, unless it's disabled too.
      <div hidden={not card.standing.is_open()}>
        <Field
          label="Follow up on"
          name="follow_up"
          type="date"
          disabled={not card.standing.is_open()}
        />
      </div>
    </div>
    <div class="row">
      <small class="muted">"Only this player's scout and the manager can read what came up."</small>
      <button class="end">"Log conversation"</button>
    </div>
  </form>
}

view ConversationList(player_id: Str) {
  live loaded = Server.conversations.list(player_id)

  all = @loaded else return

  if all.is_empty() { <p class="muted">"No conversations have been logged."</p> }
  for logged in all {
    <ConversationRow logged={logged} player_id={player_id}/>
  }
}

view ConversationRow(logged: Logged, player_id: Str) {
  <article class="conversation">
    <Avatar name={logged.author}/>
    <div>
      <b>{logged.author}</b>
      <small class="muted">
        " · {logged.channel.label} · " <RelativeTime at={logged.at} is_past={true}/>
      </small>
      <p class="written">{logged.summary}</p>
    </div>
    if logged.may_delete {
      <button
        class="ghost icon small"
        aria-label="Delete this conversation"
        on.click={
          if await dialog.confirm(
            "Delete this conversation?",
            accept: "Delete",
            is_destructive: true,
          ) {
            await Server.conversations.delete(player_id, logged.id)
          }
        }
      >
        <Icon name={icons.trash}/>
      </button>
    }
  </article>
}
