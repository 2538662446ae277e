// The manager's buttons for a player. Each one says what will follow, and asks first.
import calls
import icons { Icon }
import router
import widgets/dialog
import widgets/menus
import ../../share/standing { Decision }
import ../../src/decisions
import ../../src/offers
import ../../src/players { PlayerFile }
import ./offer_dialog { OfferDialog }
import ./player_parts { describe_change, describe_changes }
import ./player_screen { describe_impact }

pub view DecisionButtons(file: PlayerFile) {
  live deciding = calls.deciding_on(file.status)
  live choices = Decision.all.filter(it => it.applies_to(file.card.standing))
  var is_offering = false

  action record(decision: Decision) {
    skip if running

    (title, detail) = question(file, decision)
    if await dialog.confirm(
      title,
      detail: detail,
      accept: "Confirm",
      is_destructive: decision is :release,
    ) {
      await Server.decisions.record(@deciding.seen, decision)
    }
  }

  action delete() {
    skip if running

    is_sure = await dialog.confirm(
      "Delete {file.card.profile.name}?",
      detail: "Their conversations, offers and history go too. This can't be undone.",
      accept: "Delete",
      is_destructive: true,
    )

    if not is_sure { return }
    await Server.decisions.delete(@deciding.seen)
    router.replace("/players")
  }

  if @choices.has(:sign) {
    <button on.click={record(:sign)}>{Decision.sign.label}</button>
  }
  if file.card.standing.is_open() {
    <button class="primary" on.click={@is_offering = true}>
      if file.card.standing is :offered { "Revise the offer" } else { "Make an offer" }
    </button>
  }
  <menus.Menu class="icon" aria-label="More decisions">
    view label() { <Icon name={icons.ellipsis}/> }
    for decision in @choices if decision is not :sign {
      <menus.MenuItem on.click={record(decision)}>{decision.label}</menus.MenuItem>
    }
    if file.card.standing.is_over() {
      <menus.MenuItem on.click={delete()}>"Delete player"</menus.MenuItem>
    }
  </menus.Menu>
  if @is_offering {
    <OfferDialog
      file={file}
      on.offer={await Server.offers.make(@deciding.seen, value)}
      on.close={@is_offering = false}
    />
  }
}

fn question(file: PlayerFile, decision: Decision) -> (Text, Text) {
  name = file.card.profile.name
  match decision {
    :sign => ("Has {name} signed?", describe_signing(file))
    :refuse => ("Has {name} refused?", "You can reopen talks if they change their mind.")
    :withdraw => ("Withdraw the offer to {name}?", "They'll stay on the list as a prospect.")
    :drop => ("Stop pursuing {name}?", "You can reopen talks later.")
    :release => ("Release {name}?", "{describe_impact(file)} {describe_release(file)}")
    :reopen => ("Reopen talks with {name}?", describe_impact(file))
  }
}

fn describe_signing(file: PlayerFile) -> Text {
  describe_impact(file) + file.impact.kept_moved.map(it => " {describe_change(it)}.").join("")
}

fn describe_release(file: PlayerFile) -> Text {
  if file.impact.changes.is_empty() { return "Nobody would move." }
  describe_changes(file.impact.changes)
}
