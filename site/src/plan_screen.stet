// Ticking prospects shows the field that they'd make together.
import icons { Icon }
import ../../src/cards { Card }
import ../../src/plan
import ./field_drawing { FieldDrawing }
import ./field_screen { describe_gaps }
import ./layout { Shell }
import ./player_parts { MoveStep, PlayerHeading, Progress }

// The picks are in the address, so a plan can be sent to a colleague as a link.
view PlanScreen(edit picks: List<Text> = []) at "/plan" in Shell {
  live outcome = await Server.plan.outcome(@picks)

  // The last plan stays on the screen until the one for the new picks has come.
  live is_behind = @outcome.picks != @picks

  <title>"What if"</title>
  <main class="flow">
    <header>
      <hgroup>
        <h1>"What if they signed?"</h1>
        <p>"Tick prospects to see what they'd fill together. Nothing here is saved."</p>
      </hgroup>
      <div class="row">
        <button class="ghost" disabled={@picks.is_empty()} on.click={@picks = []}>"Clear"</button>
        <button
          class="primary"
          disabled={@is_behind or @outcome.suggested.is_empty()}
          data-tip="Fills all that the list can, sparing kept players, and then choosing offers that are out and the warmest talks"
          on.click={@picks += @outcome.suggested}
        >
          <Icon name={icons.sparkles}/>"Fill the gaps"
        </button>
      </div>
    </header>
    <div class="beside-field">
      <div class="field-column stack">
        <FieldDrawing
          spots={@outcome.spots}
          changes={@outcome.moves}
          newcomers={@outcome.prospects.map(it => it.id)}
        />
      </div>
      <div class="stack">
        <section
          class="card stack fit"
          class.is-needed={@outcome.filled > @outcome.filled_now}
          role="status"
        >
          <h2>"{@outcome.filled} of 9 with this plan, from {@outcome.filled_now} today"</h2>
          <p>{describe_gaps(@outcome.spots)}</p>
        </section>
        if @outcome.prospects.is_empty() {
          <p class="empty">"There are no prospects to try yet."</p>
        }
        <ul class="list picks">
          for card in @outcome.prospects { <PickRow card={card} picks={edit @picks}/> }
        </ul>
        if not @outcome.moves.is_empty() {
          <h2>"Position changes"</h2>
          <ul class="steps">
            for move in @outcome.moves key move.player.id { <MoveStep move={move}/> }
          </ul>
        }
      </div>
    </div>
  </main>
}

view PickRow(card: Card, edit picks: List<Text>) {
  <li>
    <input
      type="checkbox"
      aria-label="Try {card.profile.name}"
      checked={@picks.has(card.id)}
      on.change={if checked { @picks.push(card.id) } else { @picks.retain(id => id != card.id) }}
    />
    <PlayerHeading card={card}/>
    <span class="row">
      <Progress card={card}/>
      match card.fit {
        :plays(position) => <span class="badge needed effect">
          "Takes {position.label.lower_ascii()}"
        </span>
        :reserve => <span class="badge warning effect">"Only a reserve"</span>
        :needed(_) => <span class="badge success effect">"Fills one more"</span>
        :not_needed | :out_of_talks => <span class="badge effect">"Fills no more"</span>
      }
    </span>
  </li>
}
