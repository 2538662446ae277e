// One player: how they fit the field, who scouts them, and what can be done about them.
import icons { Icon }
import ../../src/field
import ../../src/history
import ../../src/impact { Impact }
import ../../src/players { PlayerFile }
import ../../src/rows { Keeping }
import ./conversations_panel { ConversationsPanel }
import ./decision_buttons { DecisionButtons }
import ./field_drawing { FieldWith }
import ./history_panel { HistoryPanel }
import ./layout { Shell }
import ./lineup_controls { KeepButton, PlaceButtons }
import ./offers_panel { OffersPanel }
import ./player_parts { arrival_of, Changes, InterestStatus, PositionChips, StandingBadge, Steps }

view PlayerScreen(id: Text) at "/players/{id}" in Shell {
  live file = await Server.players.get(id)
  live overview = await Server.field.overview()
  live events = await Server.history.of_player(id)
  live card = @file.card

  <title>{@card.profile.name}</title>
  <main class="flow">
    <header>
      <hgroup>
        <h1>{@card.profile.name}</h1>
        <p class="row">
          <StandingBadge standing={@card.standing}/>
          <PositionChips profile={@card.profile}/>
          if not @card.profile.club.is_empty() { <span>{@card.profile.club}</span> }
          if @card.standing.is_open() { <InterestStatus interest={@card.interest}/> }
        </p>
      </hgroup>
      <div class="row">
        if @file.may.has(:update) {
          <a class="button" href="/players/{id}/edit">"Edit"</a>
        }
        if @file.may.has(:decide) { <DecisionButtons file={@file}/> }
      </div>
    </header>
    <div class="beside-field field-last">
      <div class="stack panels">
        <FitPanel file={@file}/>
        if not @card.profile.report.is_empty() {
          <section class="stack">
            <h2>"Scouting report"</h2><p class="written">{@card.profile.report}</p>
          </section>
        }
        if @file.may.has(:decide) { <OffersPanel player_id={id}/> }
        <ConversationsPanel file={@file}/>
        <HistoryPanel lines={@events}/>
      </div>
      <div class="field-column stack">
        <FieldWith spots={@overview.spots} arrival={arrival_of(@card)}/>
      </div>
    </div>
  </main>
}

view FitPanel(file: PlayerFile) {
  <section class="card stack fit" class.is-needed={file.card.fit is :needed(_)}>
    <div class="row">
      <h2>
        match file.card.fit {
          :plays(position) => "Plays {position.label.lower_ascii()}"
          :reserve => "In reserve"
          :needed(reshuffle) => "Needed: fills {reshuffle.fills.label.lower_ascii()}"
          :not_needed => "Wouldn't fill another position"
          :out_of_talks => "Out of talks"
        }
      </h2>
      if file.is_kept {
        <span class="badge primary kept"><Icon name={icons.pin}/>"Kept"</span>
      }
      if file.card.fit is :plays(position) and file.may.has(:decide) {
        <KeepButton keeping={Keeping { player_id: file.card.id, position }} is_kept={file.is_kept}/>
      }
    </div>
    if arrival_of(file.card) is some(arrival) { <Steps arrival={arrival}/> }
    if file.card.standing is :signed and file.may.has(:decide) { <PlaceButtons card={file.card}/> }
    <p class="impact">{describe_impact(file)}</p>
    if file.card.standing is :signed {
      if file.impact.changes.is_empty() {
        <p>"Releasing them would move nobody."</p>
      } else {
        <p>"If they're released:"</p>
        <Changes changes={file.impact.changes}/>
      }
    }
  </section>
}

// Says what signing this player would do to the field, or releasing them if they've signed.
pub fn describe_impact(file: PlayerFile) -> Text {
  Impact { before, after, rivals, .. } = file.impact
  cause = if file.card.standing is :signed { "Without them" } else { "With them" }
  if before == after { return "{cause}, the field would stay at {before} of 9." }
  change = "{cause}, the field would go from {before} to {after} of 9."
  if rivals.is_empty() { return change }
  "{change} {rivals.join(", ")} would no longer be needed."
}
