// The manager's controls for the lineup. Each one that would move anybody shows what would change,
// and asks first.
import calls
import widgets/dialog
import ../../share/positions { Position }
import ../../src/cards { Card }
import ../../src/keeping
import ../../src/lineup { Choice, Proposal }
import ../../src/places { Change }
import ../../src/rows { Keeping }
import ./field_drawing { FieldDrawing }
import ./player_parts { Changes }

pub view LineupPanel(players: [Card]) {
  live best = Server.lineup.preview(:best_positions)
  live signed = players.filter(it => it.standing is :signed).sorted_by(it => it.profile.name[..])
  var picked = ""
  var is_asking = false

  if @signed.is_empty() { return }
  <section class="card stack lineup" aria-label="Lineup">
    <h2>"Lineup"</h2>
    <div class="row">
      <p class="gain" role="status">
        if @best is some(:possible(proposal)) { {describe_gain(proposal.gain)} }
      </p>
      <button class="small end" on.click={@is_asking = true}>"Use best positions"</button>
    </div>
    <label>
      "Place a player"
      <select value={edit @picked} data-never-store="">
        <option value="">"Choose one"</option>
        for card in @signed {
          <option value={card.id}>"{card.profile.name} ({describe_place(card)})"</option>
        }
      </select>
    </label>
    if @signed.first_where(it => it.id == @picked) is some(card) {
      <PlaceButtons card={card} key={card.id}/>
    }
  </section>
  if @is_asking {
    <LineupQuestion
      title="Use best positions?"
      choice={:best_positions}
      if_unchanged={describe_gain(0)}
      on.close={@is_asking = false}
    />
  }
}

fn describe_gain(gain: Int) -> Text {
  if gain == 0 { return "Best positions would gain nothing." }
  "{gain} more could be at their best position."
}

fn describe_place(card: Card) -> Text {
  if card.fit is :plays(position) { position.label.lower_ascii() } else { "reserve" }
}

// `card` is a signed player's.
pub view PlaceButtons(card: Card) {
  var asking: Position? = none

  <div class="row">
    for position in card.profile.positions() {
      <button class="small" on.click={@asking = position}>
        "Place at {position.label.lower_ascii()}"
      </button>
    }
  </div>
  if @asking is some(position) {
    <LineupQuestion
      title="Place {card.profile.name} at {position.label.lower_ascii()}?"
      choice={:place(card.id, position)}
      if_unchanged="They already play there, so nothing would change."
      on.close={@asking = none}
    />
  }
}

// It's one button either way, so that it keeps the focus.
pub view KeepButton(keeping: Keeping, is_kept: Bool) {
  live deciding = calls.deciding_on(keeping)

  <button
    class="small end"
    on.click={
      if is_kept {
        await Server.keeping.stop(@deciding.seen)
      } else {
        await Server.keeping.start(@deciding.seen)
      }
    }
  >
    if is_kept { "Stop keeping" } else { "Keep here" }
  </button>
}

// This follows other people's changes, and then stops the next press of Confirm.
view LineupQuestion(title: Str, choice: Choice, if_unchanged: Str, on.close) {
  live preview = Server.lineup.preview(choice)
  live changes: List<Change> = if @preview is some(:possible(it)) { it.changes } else { [] }
  live deciding = calls.deciding_on(@changes)

  fn confirm() {
    await Server.lineup.choose(choice, @deciding.seen)
    await on.close()
  }

  <dialog.AlertDialog class="lineup-question" aria-label={title} on.close={on.close()}>
    <h2>{title}</h2>
    <div class="stack outcome">
      match @preview {
        some(:refused(reason)) => <p class="alert warning" role="alert">{reason}</p>
        some(:possible(proposal)) => if proposal.changes.is_empty() {
          <p role="status">{if_unchanged}</p>
        } else {
          <Outcome proposal={proposal}/>
        }
        none => <p class="muted">{@preview.failure?.message else "Working it out…"}</p>
      }
    </div>
    <form on.submit={await confirm()}>
      <footer>
        <button type="button" autofocus on.click={on.close()}>"Cancel"</button>
        if not @changes.is_empty() { <button class="primary">"Confirm"</button> }
      </footer>
    </form>
  </dialog.AlertDialog>
}

view Outcome(proposal: Proposal) {
  Proposal { spots, changes, .. } = proposal
  emptied =
    spots.filter(spot => spot.player is none and changes.any(it => it.from == spot.position))

  <div class="stack" role="status">
    <Changes changes={changes}/>
    for spot in emptied {
      <p class="emptied">"{spot.position.label} becomes empty."</p>
    }
    <p class="muted">"The field stays at {spots.count(spot => spot.player is not none)} of 9."</p>
  </div>
  <div class="stack new-field">
    <FieldDrawing
      spots={spots}
      changes={changes}
      newcomers={changes.filter(it => it.from is none).map(it => it.player.id)}
      newcomers_are="Comes on"
    />
  </div>
}
