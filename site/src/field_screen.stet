// The first screen: next season's field, and the prospects who would fill one more position.
import icons { Icon }
import ../../src/account
import ../../src/cards { Card }
import ../../src/field { Overview }
import ../../src/places { Spot }
import ./field_drawing { Arrival, FieldWith }
import ./layout { Shell }
import ./lineup_controls { LineupPanel }
import ./player_forms { AddPlayerLink }
import ./player_parts { arrival_of, PlayerHeading, Progress, Steps }

// `show` is the id of the prospect who is drawn on the field.
view FieldScreen(edit show: Text = "") at "/" in Shell {
  live me = await Server.account.me()
  live overview = await Server.field.overview()
  live needed = @overview.players
    .filter(card => card.fit is :needed(_))
    .sorted_by(card => (Int(card.interest), arrival_of(card)?.reshuffle.moves.size else 0))
  live others = @overview.players.filter(card => card.fit is :not_needed)
  live arrival = @needed.filter_map(arrival_of).first_where(it => it.prospect.id == @show)

  <title>"The field"</title>
  <main class="flow">
    <header>
      <hgroup>
        <h1>"{@overview.filled} of 9 positions filled"</h1>
        <p>{describe_gaps(@overview.spots)}</p>
      </hgroup>
      if @me.can_scout { <AddPlayerLink/> }
    </header>
    <div class="beside-field">
      <div class="field-column stack" id="field" tabindex="-1">
        <FieldWith spots={@overview.spots} arrival={@arrival}/>
        if @arrival is some(shown) {
          <p class="row" role="status">
            <b>"With {shown.prospect.name}: {@overview.filled + 1} of 9"</b>
            <button class="small end" on.click={@show = ""}>"Show signed only"</button>
          </p>
        }
        <Reserves players={@overview.players.filter(card => card.fit is :reserve)}/>
      </div>
      <div class="stack">
        if @me.can_manage { <LineupPanel players={@overview.players}/> }
        <h2>"Would fill one more"</h2>
        if @needed.is_empty() { <p class="empty">{why_nobody_is_needed(@overview)}</p> }
        for card in @needed {
          <NeededCard
            card={card}
            is_shown={@show == card.id}
            on.toggle={
              @show = if @show == card.id { "" } else { card.id }
              if @show != "" { Window.scroll_into_view("field") }
            }
          />
        }
        if not @others.is_empty() { <NotNeeded players={@others}/> }
      </div>
    </div>
  </main>
}

pub fn describe_gaps(spots: [Spot]) -> Text {
  gaps = spots.filter(spot => spot.player is none).map(spot => spot.position.label.lower_ascii())
  if gaps.size == spots.size { return "Nobody has signed for next season yet." }
  if gaps.is_empty() { "Every position is covered." } else { "Still empty: {gaps.join(", ")}." }
}

fn why_nobody_is_needed(overview: Overview) -> Text {
  wanted =
    overview.spots.filter(spot => spot.is_wanted).map(spot => spot.position.label.lower_ascii())
  match overview.filled {
    0 => "Start by entering the current players, for the manager to record as signed. Then enter the prospects."
    9 => "The field is full, so no signing could fill more of it."
    else =>
      "Nobody on the list would. Look for someone who can play any of these: {wanted.join(", ")}."
  }
}

view NeededCard(card: Card, is_shown: Bool, on.toggle) {
  arrival = arrival_of(card) else return

  <article class="card needed-card" class.shown={is_shown}>
    <PlayerHeading card={card}/>
    <div class="row">
      <Progress card={card}/>
      <span class="badge needed">"Fills {arrival.reshuffle.fills.label.lower_ascii()}"</span>
    </div>
    <Steps arrival={arrival}/>
    <button
      class="small"
      aria-label="Show on field: {card.profile.name}"
      aria-pressed={is_shown}
      on.click={on.toggle()}
    >
      <Icon name={icons.eye}/>"Show on field"
    </button>
  </article>
}

view NotNeeded(players: [Card]) {
  <hgroup class="subheading">
    <h2>"Wouldn't fill another"</h2>
    <p>"Their positions are covered, and no chain of moves leads from those to an empty one."</p>
  </hgroup>
  <ul class="list not-needed">
    for card in players {
      <li><PlayerHeading card={card}/><Progress card={card}/></li>
    }
  </ul>
}

view Reserves(players: [Card]) {
  if players.is_empty() { return }
  <p class="reserves">
    <span class="muted">"Signed, in reserve: "</span>
    for i, card in players {
      if i > 0 { ", " }
      <a href="/players/{card.id}">{card.profile.name}</a>
    }
  </p>
}
