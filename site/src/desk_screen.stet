// A scout's own prospects, and those that they could take on.
import locale
import ../../src/cards { Card }
import ../../src/desk
import ../../src/scouts
import ./layout { Shell }
import ./player_parts { PlayerHeading, Progress }

view DeskScreen() at "/talks" in Shell {
  live mine = await Server.desk.mine()

  <title>"My talks"</title>
  <main class="flow">
    <header>
      <hgroup>
        <h1>"My talks"</h1><p>"Open a prospect to log a conversation and plan the next one."</p>
      </hgroup>
    </header>
    <div class="lanes">
      <Lane
        id="due"
        title="Follow up now"
        empty="Nobody is waiting to hear from you."
        cards={@mine.due}
      />
      <Lane
        id="later"
        title="Coming up"
        empty="No later follow-ups are planned."
        cards={@mine.later}
      />
      <Lane
        id="unplanned"
        title="No date set"
        empty="Prospects that you enter or take on start here."
        cards={@mine.unplanned}
      />
    </div>
    if not @mine.unclaimed.is_empty() { <Unclaimed cards={@mine.unclaimed}/> }
  </main>
}

view Lane(title: Str, empty: Str, cards: [Card], ...section) {
  <section class="stack" ...>
    <h2>"{title} " <span class="badge">"{cards.size}"</span></h2>
    if cards.is_empty() { <p class="muted">{empty}</p> }
    for card in cards {
      <article class="card stack">
        <PlayerHeading card={card}/>
        <div class="row">
          <Progress card={card}/>
          if card.fit is :needed(_) { <span class="badge needed">"Needed"</span> }
          if card.follow_up is some(day) { <small class="end">{locale.date(day)}</small> }
        </div>
      </article>
    }
  </section>
}

view Unclaimed(cards: [Card]) {
  <section id="unclaimed">
    <h2>"Waiting for a scout"</h2>
    <ul class="list">
      for card in cards {
        <li>
          <PlayerHeading card={card}/>
          if card.fit is :needed(_) { <span class="badge needed">"Needed"</span> }
          <button
            aria-label="Take on {card.profile.name}"
            on.click={await Server.scouts.take_on(card.id)}
          >
            "Take on"
          </button>
        </li>
      }
    </ul>
  </section>
}
