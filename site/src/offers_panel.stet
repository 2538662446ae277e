// The offers on a player's screen, which only the manager sees.
import icons { Icon }
import locale
import widgets/dialog
import widgets/relative_time { RelativeTime }
import ../../share/terms { Terms }
import ../../src/offers { Outcome }
import ../../src/players { PlayerFile }
import ./layout { Field }
import ./player_screen { describe_impact }

pub fn euros(amount: Int) -> Text { "€{amount.with_commas()}" }

pub view OfferDialog(file: PlayerFile, on.offer: Terms, on.close) {
  <dialog.AlertDialog aria-label="Offer" on.close={on.close()}>
    <h2>"An offer to {file.card.profile.name}"</h2>
    <form
      key={file.card.id}
      data-never-store=""
      on.submit={
        await on.offer(form)
        await on.close()
      }
    >
      <p class={if file.card.fit is :needed(_) { "muted" } else { "alert warning" }}>
        {describe_impact(file)}
      </p>
      <div class="field-pair">
        <Field
          label="Pay for the season (€)"
          name="pay"
          inputmode="numeric"
          required
          autocomplete="off"
        />
        <Field label="Answer by" name="answer_by" type="date"/>
      </div>
      <label>
        "Other terms"
        <textarea
          name="extras"
          rows="2"
          placeholder="A flat, a summer job, travel costs"
        ></textarea>
      </label>
      <footer>
        <button type="button" on.click={on.close()}>"Cancel"</button>
        <button class="primary">"Record offer"</button>
      </footer>
    </form>
  </dialog.AlertDialog>
}

pub view OffersPanel(player_id: Str) {
  live loaded = Server.offers.to_player(player_id)

  made = @loaded else return

  if made.is_empty() { return }
  <section class="stack">
    <hgroup>
      <h2>"Offers"</h2>
      <p class="row"><Icon name={icons.lock}/>"Only the manager sees the terms."</p>
    </hgroup>
    <ul class="list offers">
      for offer in made {
        <li>
          <div>
            <p class="written"><b>{euros(offer.terms.pay)}</b> " {offer.terms.extras}"</p>
            <small>
              "Made " <RelativeTime at={offer.made_at} is_past={true}/>
              if offer.terms.answer_by is some(day) { " · Answer by {locale.date(day)}" }
            </small>
          </div>
          <OutcomeBadge outcome={offer.outcome}/>
        </li>
      }
    </ul>
  </section>
}

pub view OutcomeBadge(outcome: Outcome) {
  match outcome {
    :overdue => <span class="badge danger">"Answer overdue"</span>
    :waiting => <span class="badge primary">"Waiting"</span>
    :accepted => <span class="badge success">"Accepted"</span>
    :closed => <span class="badge">"Closed"</span>
  }
}
