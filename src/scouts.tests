import calls { Edit }
import tasks
import server/scenarios
import ../share/profile { Profile }
import ./account { manager }
import ./club { enter, file_of }
import ./main { play }
import ./people { invited }
import ./players

with scenarios

test "a prospect belongs to the scout who entered them, until that scout hands them on" {
  play(() => {
    ((sari, _), (timo, timo_id)) = (invited("sari"), invited("timo"))
    aho = enter(sari, "Aho", [:pitcher])
    profile = file_of(sari, aho).card.profile
    renaming =
      Server.players.update(aho, club.edit_of(profile, Profile { ..profile, name: "Ahonen" }))
    expect timo.send(Server.scouts.take_on(aho)) fails e
      and e.message == "Another scout has already taken them on."
    expect club.hand_over(timo, aho, timo_id) fails e and e.kind is :forbidden
    expect timo.send(renaming) fails e and e.message == "You aren't this player's scout."

    club.hand_over(sari, aho, timo_id)
    expect file_of(sari, aho).card.scout == "timo"
    expect sari.send(renaming) fails e and e.kind is :forbidden
    expect timo.send(renaming).name == "Ahonen"
  })
}

test "of three scouts who reach for a prospect at once, exactly one gets them" {
  play(() => {
    (boss, names) = (manager(), ["sari", "timo", "ulla"])
    rivals = names.map(name => invited(name).0)
    aho = enter(boss, "Aho", [:pitcher])
    club.hand_over(boss, aho, none)
    simulate(only: [], () => {
      replies = tasks.map_index(3, i => rivals[i].post_call(Server.scouts.take_on(aho)).status())
      expect replies.sorted() == [200, 403, 403]
      expect file_of(boss, aho).card.scout == names[replies.find(200) else never]
    })
  })
}

test "a scout can't take on a player whose talks are over, and so read their conversations" {
  play(() => {
    (boss, (sari, _)) = (manager(), invited("sari"))
    aho = enter(boss, "Aho", [:pitcher])
    club.hand_over(boss, aho, none)
    club.decide(boss, aho, each(:sign, :refuse, :drop))
    expect sari.send(Server.scouts.take_on(aho)) fails e
      and e.message == "This player is no longer a prospect."
  })
}

test "a handover from a screen that's out of date is refused" {
  play(() => {
    (boss, (sari, _), (_, timo_id)) = (manager(), invited("sari"), invited("timo"))
    aho = enter(sari, "Aho", [:pitcher])
    seen = Seen.of(file_of(boss, aho).assignment)
    club.hand_over(sari, aho, timo_id)
    expect boss.send(Server.scouts.hand_over(seen, none)) fails e and e.code == "changed_elsewhere"
  })
}

test "a prospect is only handed to someone who is scouting" {
  play(() => {
    (boss, _, _, (_, gone_id)) =
      (manager(), invited("sari"), invited("kai", :coach), invited("gone"))
    boss.send(Server.people.set_disabled(gone_id, true))
    boss.send(Server.people.invite("new", "new@example.com", :scout))
    scouting = boss.send(Server.scouts.list()).map(it => it.name)
    expect scouting == ["Manager", "sari"]

    aho = enter(boss, "Aho", [:pitcher])
    others = boss.send(Server.people.list()).filter(it => not scouting.has(it.name))
    for id in others.map(it => it.id) + ["made-up"] {
      expect club.hand_over(boss, aho, id) fails e
        and e.message == "That person isn't scouting for the club."
    }
  })
}

test "when someone stops scouting, their prospects are left for others, and nobody else's are" {
  play(() => {
    (boss, (sari, sari_id), (timo, timo_id)) = (manager(), invited("sari"), invited("timo"))
    (aho, _) = (enter(sari, "Aho", [:pitcher]), enter(timo, "Berg", [:catcher]))
    boss.send(Server.people.set_role(timo_id, :manager))
    boss.send(
      each(Server.people.set_role(sari_id, :coach), Server.people.set_disabled(sari_id, true))
    )
    expect boss.send(Server.players.list()).map(it => it.scout else "-") == ["-", "timo"]
    expect sari.send(Server.scouts.take_on(aho)) fails _
    timo.send(Server.scouts.take_on(aho))
  })
}

test "inviting a scout again as a coach doesn't leave a coach with their prospects" {
  play(() => {
    (boss, (sari, _)) = (manager(), invited("sari"))
    expect boss.send(Server.people.invite("sari", "sari@example.com", :coach)) fails _
    expect sari.send(Server.account.me()).role is :scout
  })
}

test "a scout who is demoted just as they take on a prospect doesn't keep them" {
  play(() => {
    (boss, (sari, sari_id)) = (manager(), invited("sari"))
    aho = enter(boss, "Aho", [:pitcher])
    club.hand_over(boss, aho, none)
    racers = [
      (sari, Server.scouts.take_on(aho)),
      (copy boss, Server.people.set_role(sari_id, :coach)),
    ]
    simulate(only: [], () => {
      replies = tasks.map_index(2, i => racers[i].0.post_call(racers[i].1).status())
      expect replies[0] is 200 | 403 and replies[1] == 200
      expect file_of(boss, aho).card.scout is none
    })
  })
}
