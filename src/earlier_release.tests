// Saves data as an earlier release could, for a scene to start today's server on.
import server/members
import server/password_reset
import server/rules
import server/saved_state { Tx }
import server/scenarios { checkpoint, main_host, start }
import server/store
import ../share/positions { Position }
import ../share/profile { Profile }
import ../share/roles { Role }
import ./account { address_of, mailed_code }
import ./main { play }
import ./rows { Player }
import ./state

// It had no rule about names, and didn't save who sent an invitation, or the lineup.
type Earlier {
  names: store.Table<Text, Text> = store.Table(),
  players: store.Table<Text, Player> = store.Table(),
}

Earlier is store.Tables

Earlier is saved_state.Stored {
  keeps_members = true
  keeps_jobs = true

  fn rules(_before: Earlier, _after: Earlier, edit _tx: Tx) {}
}

const earlier = saved_state.Database<Earlier>.new()

// The one after it saved the lineup, and couldn't keep a player.
type WithLineup { players: store.Table<Text, Player> = store.Table(), lineup: List<Text?> = [] }

WithLineup is store.Tables

WithLineup is saved_state.Stored {
  keeps_members = true
  keeps_jobs = true

  fn rules(_before: WithLineup, _after: WithLineup, edit _tx: Tx) {}
}

const with_lineup = saved_state.Database<WithLineup>.new()

pub data Invitee { login: Text, name: Text, role: Role = :scout }

// Runs a scene on data that has just these invitations. It's given the code in each one's link.
pub fn play_after_upgrade(invitees: [Invitee], scene: fn([Text])) {
  play(autostart: false, () => {
    main_host().run_function(() => {
      with saved_state.Store = earlier.open_in("data", state.store_options) {
        for invitee in invitees { invite(invitee) }
      }
    })

    since = checkpoint()
    start([])
    scene(invitees.map(it => mailed_code(it.login, since)))
  })
}

fn invite(invitee: Invitee) {
  earlier.change(rules.no_caller(), (db, tx) => {
    allowed = members.allowed_by_app()
    member = password_reset.invite(edit tx, address_of(invitee.login), allowed, earlier)
    members.set_role(edit tx, member.id, invitee.role.rank(), allowed, earlier)
    db.names.put(member.id, invitee.name)
  })
}

// Runs a scene on data that has just these players, who signed in this order. Each one's id is
// their name. The data has a saved lineup only if one is given.
pub fn play_with_signed(signed: [(Text, List<Position>)], lineup: [Text?] = [], scene: fn()) {
  play(autostart: false, () => {
    main_host().run_function(() => {
      with saved_state.Store = earlier.open_in("data", state.store_options) {
        for (name, positions) in signed {
          profile = Profile { name, best_position: positions[0], other_positions: positions[1..] }
          earlier.change(rules.no_caller(), (db, tx) => {
            revision = tx.new_id()
            db.players.put(name, Player { profile, scout_id: none, standing: :signed, revision })
          })
        }
      }

      if lineup.is_empty() { return }
      with saved_state.Store = with_lineup.open_in("data", state.store_options) {
        with_lineup.change(rules.no_caller(), (db, _) => { db.lineup = lineup })
      }
    })

    start([])
    scene()
  })
}
