// The small pieces that describe a player on several screens.
import ../../share/profile { Profile }
import ../../share/standing { Standing }
import ../../share/talks { Interest }
import ../../src/cards { Card }
import ../../src/places { Change, Named }
import ./field_drawing { Arrival }

// This is none unless they're needed.
pub fn arrival_of(card: Card) -> Arrival? {
  :needed(reshuffle) = card.fit else return none
  Arrival { prospect: Named { id: card.id, name: card.profile.name }, reshuffle }
}

// A player's name and positions, over a line that has their club and their scout.
pub view PlayerHeading(card: Card) {
  scout = if card.scout is some(name) { "Scout: {name}" } else { "No scout" }

  <div class="player-heading">
    <div class="row">
      <a class="player-name" href="/players/{card.id}">{card.profile.name}</a>
      <PositionChips profile={card.profile}/>
    </div>
    <small class="muted">
      if not card.profile.club.is_empty() { "{card.profile.club} · " }
      {scout}
    </small>
  </div>
}

pub view PositionChips(profile: Profile) {
  <span class="codes">
    for position in profile.positions() {
      <span
        class="code"
        class.best={position == profile.best_position}
        data-tip="{position.label} ({position.finnish})"
      >
        {position.code}
      </span>
    }
  </span>
}

pub view StandingBadge(standing: Standing) {
  <span
    class="badge"
    class.primary={standing is :offered}
    class.success={standing is :signed}
    class.danger={standing is :refused}
  >
    {standing.label}
  </span>
}

pub view InterestStatus(interest: Interest) {
  <span
    class="status"
    class.success={interest is :keen}
    class.primary={interest is :interested}
    class.warning={interest is :undecided}
    class.danger={interest is :cooling}
  >
    {interest.label}
  </span>
}

// How far the club has got with a prospect.
pub view Progress(card: Card) {
  <InterestStatus interest={card.interest}/>
  if card.standing is not :prospect { <StandingBadge standing={card.standing}/> }
}

// The position changes that make room for a prospect, in words.
pub view Steps(arrival: Arrival) {
  <ol class="steps">
    <li class="arrival">
      "{arrival.prospect.name} takes " <b>{arrival.reshuffle.takes.label.lower_ascii()}</b>
    </li>
    for move in arrival.reshuffle.moves key move.player.id { <MoveStep move={move}/> }
  </ol>
}

// The sentence for a change, cut before and after the new place.
fn words_for(change: Change) -> (Text, Text, Text) {
  name = change.player.name
  ending = if change.ends_keeping { ", which ends their keeping" } else { "" }
  to = change.to?.label.lower_ascii() else return ("{name} goes to ", "the reserve", ending)
  from = change.from?.label.lower_ascii() else return ("{name} comes on at ", to, ending)
  ("{name} moves from {from} to ", to, ending)
}

pub view MoveStep(move: Change) {
  (opening, place, ending) = words_for(move)

  <li>{opening}<b>{place}</b>{ending}</li>
}

pub fn describe_change(change: Change) -> Text {
  (opening, place, ending) = words_for(change)
  opening + place + ending
}

pub fn describe_changes(changes: [Change]) -> Text {
  changes.map(change => "{describe_change(change)}.").join(" ")
}

pub view Changes(changes: [Change]) {
  <ul class="steps changes">
    for change in changes key change.player.id { <li>{describe_change(change)}</li> }
  </ul>
}
