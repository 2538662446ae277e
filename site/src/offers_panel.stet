// The offers on a player's screen, which only the manager sees.
import icons { Icon }
import locale
import widgets/relative_time { RelativeTime }
import ../../src/offers { Outcome }

pub fn euros(amount: Int) -> Text { "€{amount.with_commas()}" }

pub view OffersPanel(player_id: Str) {
  live loaded = Server.offers.to_player(player_id)

  made = @loaded else return

  if made.is_empty() { return }
  <section class="stack">
    <hgroup>
      <h2>"Offers"</h2>
      <p class="row"><Icon name={icons.lock}/>"Only the manager sees the terms."</p>
    </hgroup>
    <ul class="list offers">
      for offer in made {
        <li>
          <div>
            <p class="written"><b>{euros(offer.terms.pay)}</b> " {offer.terms.extras}"</p>
            <small>
              "Made " <RelativeTime at={offer.made_at} is_past={true}/>
              if offer.terms.answer_by is some(day) { " · Answer by {locale.date(day)}" }
            </small>
          </div>
          <OutcomeBadge outcome={offer.outcome}/>
        </li>
      }
    </ul>
  </section>
}

pub view OutcomeBadge(outcome: Outcome) {
  match outcome {
    :overdue => <span class="badge danger">"Answer overdue"</span>
    :waiting => <span class="badge primary">"Waiting"</span>
    :accepted => <span class="badge success">"Accepted"</span>
    :closed => <span class="badge">"Closed"</span>
  }
}
