// The screens for entering a player and for editing one.
import calls { Edit }
import editing { Draft }
import form_state
import icons { Icon }
import router
import widgets/dialog
import ../../share/details { Details }
import ../../share/profile { ClubName, PlayerName, Profile, Report }
import ../../share/refusals
import ../../src/lineup
import ../../src/players
import ./layout { Field, Shell }
import ./player_parts { describe_changes }
import ./position_fields { PositionFields, PositionsEditor }

pub view AddPlayerLink() {
  <a class="button primary" href="/players/new"><Icon name={icons.plus}/>"Add a player"</a>
}

view NewPlayerScreen() at "/players/new" in Shell {
  var draft = Draft<Profile>.blank()

  <title>"Add a player"</title>
  <main class="flow narrow">
    <header>
      <hgroup>
        <h1>"Add a player"</h1><p>"They start as a prospect, with you as their scout."</p>
      </hgroup>
    </header>
    <form
      edits={edit @draft}
      key={1}
      on.submit={
        id = await Server.players.add(form)
        router.replace("/players/{id}")
      }
    >
      <ProfileFields name={edit @draft.name} club={edit @draft.club} report={edit @draft.report}>
        <PositionFields best={edit @draft.best_position} others={edit @draft.other_positions}/>
      </ProfileFields>
      <footer>
        <button type="button" on.click={router.return_to("/players")}>"Cancel"</button>
        <button class="primary">"Add player"</button>
      </footer>
    </form>
  </main>
}

view EditPlayerScreen(id: Text) at "/players/{id}/edit" in Shell {
  live file = await Server.players.get(id)
  live saved = Details.of(@file.card.profile)
  var draft = Draft.of(@saved)

  <title>"Edit {@file.card.profile.name}"</title>
  <main class="flow narrow">
    <h1>"Edit {@file.card.profile.name}"</h1>
    <form
      edits={edit @draft}
      key={id}
      on.submit={if await save(id, form) { router.return_to("/players/{id}") }}
    >
      <ProfileFields name={edit @draft.name} club={edit @draft.club} report={edit @draft.report}>
        <PositionsEditor positions={edit @draft.positions} saved={@saved.positions}/>
      </ProfileFields>
      <footer>
        <button type="button" on.click={router.return_to("/players/{id}")}>"Cancel"</button>
        <button class="primary">"Save"</button>
      </footer>
    </form>
  </main>
}

// Returns false if the manager cancels. It's the server that says whether to ask, since this screen
// may not have heard of a keeping yet.
fn save(id: Text, change: Edit<Details>) -> Bool {
  await Server.players.update(id, change) catch refusal {
    if refusal.code != refusals.unconfirmed { fail refusal }
    changes = await Server.lineup.warning(id, form_state.typed(change).profile())

    // The keeping may have ended since the refusal, which leaves nothing to ask.
    is_sure = changes.is_empty()
      or await dialog.confirm(
        "Save, and move a kept player?",
        detail: describe_changes(changes),
        accept: "Confirm",
      )
    if not is_sure { return false }
    await Server.players.update(id, change, confirmed: changes)
  }

  true
}

// `children` has the fields for their positions.
view ProfileFields(
  edit name: Draft<PlayerName>,
  edit club: Draft<ClubName>,
  edit report: Draft<Report>,
  children: view(),
) {
  <div class="field-pair">
    <Field label="Name" name="name" value={edit @name} required autocomplete="off"/>
    <Field label="Current club" value={edit @club}/>
  </div>
  children()
  <label>
    "Scouting report"
    <textarea aria-label="Scouting report" rows="4" value={edit @report}></textarea>
    <small>"Everyone in the club can read this."</small>
  </label>
}
