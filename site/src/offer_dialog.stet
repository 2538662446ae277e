// The form for making an offer, or revising the one that's out.
import widgets/dialog
import ../../share/terms { Terms }
import ../../src/offers
import ../../src/players { PlayerFile }
import ./layout { Field }
import ./player_screen { describe_impact }

pub view OfferDialog(file: PlayerFile, on.offer: Terms, on.close) {
  live made = Server.offers.to_player(file.card.id)

  current = (@made else return).first_where(offer => offer.outcome is not :closed)

  <dialog.AlertDialog aria-label="Offer" on.close={on.close()}>
    <h2>"An offer to {file.card.profile.name}"</h2>
    // allow(unchecked-edit): The offer goes with a Seen, which refuses it if the terms have changed.
    <form
      key={file.card.id}
      data-never-store=""
      on.submit={
        await on.offer(form)
        await on.close()
      }
    >
      <p class={if file.card.fit is :needed(_) { "muted" } else { "alert warning" }}>
        {describe_impact(file)}
      </p>
      <TermsFields start={current?.terms}/>
      <footer>
        <button type="button" on.click={on.close()}>"Cancel"</button>
        <button class="primary">"Record offer"</button>
      </footer>
    </form>
  </dialog.AlertDialog>
}

view TermsFields(start: Terms?) {
  <div class="field-pair">
    <Field
      label="Pay for the season (€)"
      name="pay"
      value={start?.pay}
      inputmode="numeric"
      required
      autocomplete="off"
    />
    <Field label="Answer by" name="answer_by" value={start?.answer_by} type="date"/>
  </div>
  <label>
    "Other terms"
    <textarea
      name="extras"
      value={start?.extras else ""}
      rows="2"
      placeholder="A flat, a summer job, travel costs"
    ></textarea>
  </label>
}
