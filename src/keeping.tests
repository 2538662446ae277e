import tasks
import server/scenarios { TestClient }
import ../share/positions { Position }
import ../share/standing { Decision }
import ./account { manager }
import ./club {
  at_first, choice_as_shown, decide, file_of, history_of, keep, kept_on_field, on_field, place,
  proposal_for, sample_club, set_positions, sign, stop_keeping, warning_for,
}
import ./earlier_release { play_with_signed }
import ./lineup { Choice }
import ./main { play, restart }
import ./places { Change }
import ./people { invited }
import ./decisions
import ./players
import ./field

with scenarios

test "keeping a player moves nobody, lasts through a restart, and is in their history" {
  play(() => {
    sample = sample_club()
    (sari, juha) = (sample.sari, sample.id_of("Rantanen"))
    earlier = history_of(sari, juha)
    sample.boss.send(keep(juha, :pitcher))
    restart()
    expect on_field(sari) == at_first and kept_on_field(sari) == "L Juha"
    expect file_of(sari, juha).is_kept and not file_of(sari, sample.id_of("Salo")).is_kept
    expect history_of(sari, juha) == [Text("Manager kept them at pitcher")] + earlier

    sample.boss.send(stop_keeping(juha, :pitcher))
    restart()
    expect on_field(sari) == at_first and kept_on_field(sari) == ""
    expect history_of(sari, juha)
      == [Text("Manager stopped keeping them at pitcher"), "Manager kept them at pitcher"] + earlier
  })
}

test "a scout and a coach can neither keep a player nor stop keeping one" {
  play(() => {
    sample = sample_club()
    (juha, onni) = (sample.id_of("Rantanen"), sample.id_of("Hämäläinen"))
    sample.boss.send(keep(juha, :pitcher))
    for client in [copy sample.sari, invited("Kai", :coach).0] {
      for call in [keep(onni, :right_field), keep(juha, :pitcher), stop_keeping(juha, :pitcher)] {
        expect client.send(call) fails e and e.kind is :forbidden
      }
    }

    expect kept_on_field(sample.boss) == "L Juha"
  })
}

test "a reserve and a prospect can't be kept" {
  play(() => {
    sample = sample_club()
    boss = sample.boss
    expect boss.send(keep(sample.id_of("Kinnunen"), :pitcher)) fails e
      and e.message == "Topi Kinnunen isn't at pitcher now."
    expect boss.send(keep(sample.id_of("Virtanen"), :third_base)) fails e and e.kind is :invalid
    expect boss.send(keep("made-up", :pitcher)) fails e and e.kind is :not_found
    expect kept_on_field(boss) == ""
  })
}

test "a request is refused once the player has left the position that the manager saw" {
  play(() => {
    sample = sample_club()
    (boss, onni) = (sample.boss, sample.id_of("Hämäläinen"))
    place(boss, onni, :left_field)
    expect boss.send(keep(onni, :right_field)) fails e and e.kind is :invalid
    expect kept_on_field(boss) == ""
    boss.send(keep(onni, :left_field))
    expect boss.send(stop_keeping(onni, :right_field)) fails e and e.kind is :invalid
    expect kept_on_field(boss) == "3K Onni"
  })
}

fn refusal_of(boss: TestClient, choice: Choice) -> Text? {
  :refused(reason) = boss.send(Server.lineup.preview(choice)) else return none
  reason
}

test "placing someone is refused while a kept player is in the way" {
  play(() => {
    sample = sample_club()
    (boss, juha, topi) = (sample.boss, sample.id_of("Rantanen"), sample.id_of("Kinnunen"))
    late = choice_as_shown(boss, :place(topi, :pitcher))
    boss.send(keep(juha, :pitcher))
    reason = "A kept player is in the way: Juha Rantanen would have to move."
    expect refusal_of(boss, :place(topi, :pitcher)) == reason
    expect boss.send(late) fails e and e.message == reason
    place(boss, juha, :pitcher)
    expect on_field(boss) == at_first and kept_on_field(boss) == "L Juha"

    boss.send(stop_keeping(juha, :pitcher))
    place(boss, topi, :pitcher)
    expect on_field(boss).starts_with("L Topi") and file_of(boss, juha).card.fit is :reserve
    expect boss.send(keep(juha, :pitcher)) fails e and e.kind is :invalid
    expect kept_on_field(boss) == ""
  })
}

test "a refusal names the kept players further down a chain, but only if they're the reason" {
  play(() => {
    sample = sample_club()
    (boss, aleksi) = (sample.boss, sample.id_of("Koskela"))
    boss.send(keep(aleksi, :catcher))
    boss.send(keep(sample.id_of("Mäkelä"), :first_base))
    boss.send(keep(sample.id_of("Heikkinen"), :second_base))
    expect refusal_of(boss, :place(aleksi, :first_base))
      == "A kept player is in the way: Eetu Mäkelä would have to move."
    expect refusal_of(boss, :place(sample.id_of("Salo"), :second_base))
      == "With Miika Salo at second base, only 5 positions could be filled, and 6 are now."

    set_positions(boss, sample.id_of("Hämäläinen"), [:right_field, :catcher])
    expect refusal_of(boss, :place(sample.id_of("Hämäläinen"), :catcher))
      == "A kept player is in the way: Aleksi Koskela and Eetu Mäkelä would have to move."
  })
}

test "best positions leave a kept player alone, and placing them elsewhere ends the keeping" {
  play(() => {
    sample = sample_club()
    (boss, onni) = (sample.boss, sample.id_of("Hämäläinen"))
    place(boss, sample.id_of("Koskela"), :first_base)
    place(boss, onni, :left_field)
    expect proposal_for(boss, :best_positions)?.gain == 3
    unwarned = choice_as_shown(boss, :place(onni, :right_field))
    boss.send(keep(onni, :left_field))
    expect proposal_for(boss, :best_positions)?.gain == 2
    boss.send(choice_as_shown(boss, :best_positions))
    expect on_field(boss) == "L Juha, S Aleksi, 1V Eetu, 2V Lauri, 2P Miika, 3K Onni"
    expect proposal_for(boss, :best_positions)?.gain == 0

    expect boss.send(unwarned) fails _
    expect kept_on_field(boss) == "3K Onni"
    expect proposal_for(boss, :place(onni, :right_field))?.changes.map(it => it.ends_keeping)
      == [true]
    place(boss, onni, :right_field)
    expect on_field(boss) == at_first and kept_on_field(boss) == ""
  })
}

// Who takes what, and then the moves. A move that ends a keeping has a "!".
fn moves_for(client: TestClient, id: Str) -> Text? {
  :needed(shown) = file_of(client, id).card.fit else return none
  moves = shown.moves.map(it => {
    to = it.to else panic("a signing sends nobody to the reserve")
    Text(", {to.code} {it.player.name.cut(' ').0}{if it.ends_keeping { "!" } else { "" }}")
  })

  "{shown.takes.code}{moves.join("")}"
}

test "a signing makes room around a kept player, even if that takes more moves" {
  play(() => {
    sample = sample_club()
    (boss, samu) = (sample.boss, sample.id_of("Lehtonen"))
    set_positions(boss, samu, [:right_field, :catcher])
    expect moves_for(boss, samu) == "2K, 3K Onni"
    boss.send(keep(sample.id_of("Hämäläinen"), :right_field))
    expect moves_for(boss, samu) == "S, 1V Aleksi, 3V Eetu"
    decide(boss, samu, :sign)
    expect on_field(boss) == "L Juha, S Samu, 1V Aleksi, 2V Lauri, 3V Eetu, 2P Miika, 2K Onni"
    expect kept_on_field(boss) == "2K Onni"
  })
}

test "a prospect who only fits if a kept player moves is still needed, and ends that keeping" {
  play(() => {
    sample = sample_club()
    (boss, samu) = (sample.boss, sample.id_of("Lehtonen"))
    unwarned = file_of(boss, samu).status
    boss.send(keep(sample.id_of("Rantanen"), :pitcher))
    expect file_of(boss, samu).status == unwarned
    boss.send(keep(sample.id_of("Hämäläinen"), :right_field))
    expect boss.send(Server.decisions.record(Seen.of(unwarned), :sign)) fails _
    expect moves_for(boss, samu) == "2K, 3K Onni!"
    decide(boss, samu, :sign)
    expect on_field(boss) == "L Juha, S Aleksi, 1V Eetu, 2V Lauri, 2P Miika, 2K Samu, 3K Onni"
    expect kept_on_field(boss) == "L Juha"
  })
}

test "a release moves a kept player if the field would otherwise be less full, and shows that" {
  play(() => {
    sample = sample_club()
    (boss, lauri) = (sample.boss, sample.id_of("Heikkinen"))
    _ = sign(boss, "Pekka Aho", [:right_shortstop])
    boss.send(keep(sample.id_of("Salo"), :right_shortstop))
    expect file_of(boss, lauri).impact.changes.map(it => (it.player.name, it.ends_keeping))
      == [("Miika Salo", true), ("Pekka Aho", false)]
    decide(boss, lauri, :release)
    expect on_field(boss) == "L Juha, S Aleksi, 1V Eetu, 2V Miika, 2P Pekka, 2K Onni"
    expect kept_on_field(boss) == ""
  })
}

test "new positions move a kept player if the field would otherwise be less full" {
  play(() => {
    sample = sample_club()
    (boss, juha) = (sample.boss, sample.id_of("Rantanen"))
    boss.send(keep(juha, :pitcher))
    shown = warning_for(boss, juha, [:pitcher, :left_shortstop])
    set_positions(boss, juha, [:pitcher, :left_shortstop], confirmed: shown)
    expect on_field(boss) == "L Topi, S Aleksi, 1V Eetu, 2V Lauri, 2P Miika, 3P Juha, 2K Onni"
    expect kept_on_field(boss) == ""
  })
}

type Signed = Int where 0 <= it < 7

test "no change of positions ends a keeping that the manager wasn't shown" (
  edits: [(Signed, Position, Position); 6],
  is_free: [Bool; 9],
) {
  set_time_limit(2m)
  play(() => {
    boss = sample_club().boss
    ids = boss.send(Server.players.list()).map(it => it.id)
    for (player, best, other) in edits {
      for spot in boss.send(Server.field.overview()).spots {
        if spot.player is some(it) and not is_free[Int(spot.position)] {
          boss.send(keep(it.id, spot.position))
        }
      }

      (id, before) = (ids[player], boss.send(Server.field.overview()).spots)
      shown = warning_for(boss, id, [best, other])
      if not shown.is_empty() {
        for wrong in [List<Change>(), shown[1..], shown.filter(it => not it.ends_keeping)] {
          expect set_positions(boss, id, [best, other], confirmed: wrong) fails _
        }
      }

      set_positions(boss, id, [best, other], confirmed: shown)
      after = boss.send(Server.field.overview()).spots
      ended = before.filter(it => it.is_kept and not after[Int(it.position)].is_kept)
      expect shown.filter(it => it.ends_keeping).filter_map(it => it.from).sorted_by(it => Int(it))
        == ended.map(it => it.position)
      expect shown.is_empty() == ended.is_empty()
    }
  })
}

test "if one manager keeps a player as another edits around them, the keeping isn't lost" {
  play(() => {
    sample = sample_club()
    (mia, topi, onni) =
      (invited("Mia", :manager).0, sample.id_of("Kinnunen"), sample.id_of("Hämäläinen"))
    simulate(only: [], () => {
      saved = tasks.map_index(2, i => {
        if i == 0 {
          return mia.post_call(keep(onni, :right_field)).status() == 200
        }

        set_positions(sample.boss, topi, [:pitcher, :right_field]) catch _ { return false }
        true
      })

      expect saved[0] != saved[1] and kept_on_field(mia) == (if saved[0] { "2K Onni" } else { "" })
    })
  })
}

test "if one manager keeps a player as another replaces them, only one is saved" {
  play(() => {
    bosses = [manager(), invited("Mia", :manager).0]
    (juha, topi) = (sign(bosses[0], "Juha", [:pitcher]), sign(bosses[0], "Topi", [:pitcher]))
    requests = [keep(juha, :pitcher), choice_as_shown(bosses[1], :place(topi, :pitcher))]
    simulate(only: [], () => {
      saved = tasks.map_index(2, i => bosses[i].post_call(requests[i]).status() == 200)
      expect saved[0] != saved[1]
      expect (on_field(bosses[0]), kept_on_field(bosses[0]))
        == (if saved[0] { ("L Juha", "L Juha") } else { ("L Topi", "") })
    })
  })
}

test "a release makes room around a kept player, as their screen showed" {
  play(() => {
    sample = sample_club()
    (boss, joonas, lauri) = (sample.boss, sample.id_of("Virtanen"), sample.id_of("Heikkinen"))
    decide(boss, joonas, :sign)
    _ = sign(boss, "Pekka Aho", [:first_base])
    decide(boss, sample.id_of("Järvinen"), :sign)
    set_positions(boss, lauri, [:second_base, :third_base])
    shown = file_of(boss, joonas)
    expect shown.impact.changes.map(it => (it.player.name, it.to))
      == [("Niko Järvinen", :second_base), ("Lauri Heikkinen", :third_base)]

    boss.send(keep(lauri, :second_base))
    expect boss.send(Server.decisions.record(Seen.of(shown.status), :release)) fails _
    expect file_of(boss, joonas).impact.changes.map(it => (it.player.name, it.to))
      == [("Pekka Aho", :first_base), ("Eetu Mäkelä", :third_base)]
    decide(boss, joonas, :release)
    expect on_field(boss) == "L Juha, S Aleksi, 1V Pekka, 2V Lauri, 3V Eetu, 2P Miika, 2K Onni"
    expect kept_on_field(boss) == "2V Lauri"
  })
}

test "a keeping ends, with no entry, when its player can't play there or is released" {
  play(() => {
    sample = sample_club()
    (boss, juha, lauri) = (sample.boss, sample.id_of("Rantanen"), sample.id_of("Heikkinen"))
    boss.send(keep(juha, :pitcher))
    boss.send(keep(lauri, :second_base))
    set_positions(boss, juha, [:pitcher, :second_base])
    expect on_field(boss) == at_first and kept_on_field(boss) == "L Juha, 2V Lauri"

    set_positions(boss, juha, [:second_base], confirmed: warning_for(boss, juha, [:second_base]))
    expect on_field(boss) == "L Topi, S Aleksi, 1V Eetu, 2V Lauri, 2P Miika, 2K Onni"
    expect kept_on_field(boss) == "2V Lauri" and file_of(boss, juha).card.fit is :reserve
    expect history_of(boss, juha)[..3] == [
      "Manager set their positions to 2V",
      "Manager set their positions to L, 2V",
      "Manager kept them at pitcher",
    ]

    for decision in [Decision.release, :reopen, :sign] { decide(boss, lauri, decision) }
    expect kept_on_field(boss) == ""
    place(boss, lauri, :second_base)
    expect kept_on_field(boss) == "" and not file_of(boss, lauri).is_kept
  })
}

test "if two managers keep a player at once, or stop, the history has one entry for it" {
  play(() => {
    bosses = [manager(), invited("Mia", :manager).0]
    juha = sign(bosses[0], "Juha", [:pitcher])
    simulate(only: [], () => {
      for done, call in [keep(juha, :pitcher), stop_keeping(juha, :pitcher)] {
        expect tasks.map_index(2, i => bosses[i].post_call(call).status()) == [200, 200]
        expect history_of(bosses[0], juha).size == 3 + done
        expect kept_on_field(bosses[0]) == ["L Juha", ""][done]
      }
    })
  })
}

const two_pitchers: List<(Text, List<Position>)> = [
  ("Juha", [:pitcher]),
  ("Aleksi", [:catcher, :first_base]),
  ("Topi", [:pitcher]),
]

test "data from before players were kept opens with its lineup, and nobody kept" {
  lineup: List<Text?> = ["Topi", "Aleksi", none, none, none, none, none, none, none]
  play_with_signed(two_pitchers, lineup: lineup, () => {
    boss = manager()
    expect on_field(boss) == "L Topi, S Aleksi" and kept_on_field(boss) == ""
    boss.send(keep("Topi", :pitcher))
    expect on_field(boss) == "L Topi, S Aleksi" and kept_on_field(boss) == "L Topi"
  })
}

test "a player can be kept in data that has no lineup saved, and nobody moves" {
  play_with_signed(two_pitchers + [("Veeti", [:catcher])], () => {
    boss = manager()
    boss.send(keep("Aleksi", :first_base))
    restart()
    expect on_field(boss) == "L Juha, S Veeti, 1V Aleksi" and kept_on_field(boss) == "1V Aleksi"
  })
}
