import calls { Edit }
import tasks
import test_tabs
import server/scenarios
import ../share/profile { Profile }
import ../share/standing { Standing }
import ./account { manager }
import ./club { decide, enter, file_of, offer, talk }
import ./conversations
import ./main { play }
import ./people { invited }
import ./players

with scenarios

test "only the manager records a decision, or edits a player who has signed" {
  play(() => {
    (sari, _) = invited("sari")
    aho = enter(sari, "Aho", [:pitcher])
    for decision in Decision.all {
      expect decide(sari, aho, decision) fails e and e.message == "Only the manager can do that."
    }

    decide(manager(), aho, :sign)
    profile = file_of(sari, aho).card.profile
    moving = Server.players.update(aho, club.edit_of(profile, Profile {
      ..profile,
      best_position: :catcher,
    }))

    expect sari.send(moving) fails e and e.message == "Only the manager edits a signed player."
    _ = manager().send(moving)
    expect file_of(sari, aho).card.fit == :plays(:catcher)
  })
}

test "someone who has refused isn't needed, and can't be signed, until talks are reopened" {
  play(() => {
    boss = manager()
    aho = enter(boss, "Aho", [:pitcher])
    decide(boss, aho, :refuse)
    expect file_of(boss, aho).card.fit is :out_of_talks
    expect decide(boss, aho, :sign) fails e
      and e.message == "“Record signing” doesn't apply to someone who is marked “Refused”."
    decide(boss, aho, :reopen)
    expect file_of(boss, aho).card.fit is :needed(_)
  })
}

test "a scout can't undo a refusal, by renaming the player and entering them afresh" {
  play(() => {
    (sari, _) = invited("sari")
    aho = enter(sari, "Aho", [:pitcher])
    decide(manager(), aho, :refuse)
    expect club.rename(sari, aho, "Berg") fails e and e.kind is :forbidden
    expect enter(sari, "Aho", [:pitcher]) fails e and e.kind is :invalid
  })
}

test "a decision is refused if the gap has been filled, or the standing has changed and come back" {
  play(() => {
    boss = manager()
    (aho, berg) = (enter(boss, "Aho", [:pitcher]), enter(boss, "Berg", [:pitcher]))
    late = Server.decisions.record(Seen.of(file_of(boss, aho).status), :sign)
    if each(true, false) {
      decide(boss, berg, :sign)
    } else {
      decide(boss, aho, :refuse)
      decide(boss, aho, :reopen)
    }

    expect boss.send(late) fails e and e.code == "changed_elsewhere"
  })
}

test "a decision is refused if the player's positions have changed" {
  play(() => {
    (boss, (sari, _)) = (manager(), invited("sari"))
    aho = enter(sari, "Aho", [:pitcher])
    shown = file_of(boss, aho)
    moved = Profile { ..shown.card.profile, best_position: :catcher }
    _ = sari.send(Server.players.update(aho, club.edit_of(shown.card.profile, moved)))
    expect boss.send(Server.decisions.record(Seen.of(shown.status), :sign)) fails e
      and e.code == "changed_elsewhere"
  })
}

fn choices_for(standing: Standing) -> Text {
  Decision.all
    .filter(it => it.applies_to(standing))
    .map(it => "{it.name}: {it.outcome.name}")
    .join(", ")
}

test choices_for {
  :prospect => "sign: signed, refuse: refused, drop: dropped"
  :offered  => "sign: signed, refuse: refused, withdraw: prospect"
  :signed   => "release: dropped"
  :refused  => "reopen: prospect"
  :dropped  => "reopen: prospect"
}

test "if a signing and a refusal are recorded at once, only one is saved" {
  play(() => {
    bosses = [manager(), invited("deputy", :manager).0]
    aho = enter(bosses[0], "Aho", [:pitcher])
    (seen, choices) = (Seen.of(file_of(bosses[0], aho).status), [Decision.sign, Decision.refuse])
    simulate(only: [], () => {
      replies = tasks.map_index(
        2,
        i => bosses[i].post_call(Server.decisions.record(seen, choices[i])).status(),
      )
      expect replies.count(it => it == 200) == 1
      expect file_of(bosses[0], aho).card.standing == choices[replies.find(200) else never].outcome
    })
  })
}

test "a player is deleted only once talks are over, and nobody else's rows go with them"
    with test_tabs {
  play(() => {
    (boss, (sari, _)) = (manager(), invited("sari"))
    (aho, berg) = (enter(sari, "Aho", [:pitcher]), enter(sari, "Berg", [:pitcher]))
    for id in [copy aho, copy berg] {
      sari.send(talk(id, "Hello"))
      boss.send(offer(boss, id, 900))
    }

    expect boss.send(Server.decisions.delete(Seen.of(file_of(boss, aho).status))) fails e
      and e.message == "Only a player who has refused or been dropped can be deleted."
    decide(boss, aho, :refuse)
    expect sari.send(Server.decisions.delete(Seen.of(file_of(sari, aho).status))) fails e
      and e.kind is :forbidden

    tab = boss.open_tab("/players/{aho}")
    tab.click("More decisions")
    tab.click("Delete player")
    tab.click("Delete")
    expect tab.address() == "/players" and tab.is_visible("Berg") and not tab.is_visible("Aho")
    expect sari.send(talk(aho, "Still there?")) fails e
      and e.message == "That player isn't on the list."
    expect sari.send(Server.conversations.list(berg)).size == 1
  })
}
