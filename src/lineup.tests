import tasks
import server/scenarios { TestClient }
import ./account { manager }
import ./club {
  at_first, choice_as_shown, decide, enter, history_of, on_field, place, sample_club, set_positions,
  sign,
}
import ./earlier_release { play_with_signed }
import ./main { play, restart }
import ./people { invited }
import ./players
import ./field

with scenarios

// The history's entries about the lineup, for the whole list.
fn placings(client: TestClient) -> List<Text> {
  client.send(Server.players.list()).flat_map(card => {
    history_of(client, card.id)
      .filter(line => line.contains(" moved them "))
      .map(line => Text("{card.profile.name.cut(' ').0}: {line}"))
  })
}

fn needed(client: TestClient) -> List<Text> {
  cards = client.send(Server.field.overview()).players
  cards.filter(card => card.fit is :needed(_)).map(card => Text(card.profile.name.cut(' ').0))
}

fn gain(boss: TestClient) -> Int? { club.proposal_for(boss, :best_positions)?.gain }

test "a choice lasts through a restart, and is in the history of those whom it moved" {
  play(() => {
    sample = sample_club()
    place(sample.boss, sample.id_of("Kinnunen"), :pitcher)
    restart()
    expect on_field(sample.sari) == "L Topi, S Aleksi, 1V Eetu, 2V Lauri, 2P Miika, 2K Onni"
    expect club.file_of(sample.sari, sample.id_of("Rantanen")).card.fit is :reserve
    expect needed(sample.sari) == ["Veeti", "Samu", "Joonas", "Elias"]
    expect placings(sample.sari) == [
      "Juha: Manager moved them from pitcher to the reserve",
      "Topi: Manager moved them from the reserve to pitcher",
    ]
  })
}

test "a scout and a coach can't choose, even with the manager's own request" {
  play(() => {
    sample = sample_club()
    choice = each(Choice.place(sample.id_of("Kinnunen"), :pitcher), :best_positions)
    for client in [copy sample.sari, invited("Kai", :coach).0] {
      expect client.send(Server.lineup.preview(choice)) fails e and e.kind is :forbidden
      expect client.send(choice_as_shown(sample.boss, choice)) fails e
        and e.message == "Only the manager chooses the lineup."
    }

    expect on_field(sample.boss) == at_first
  })
}

test "a place is refused if the field would be less full, or the player can't have it" {
  play(() => {
    sample = sample_club()
    boss = sample.boss
    refusals: List<(Text, Position, Text)> = [
      (
        "Salo",
        :second_base,
        "With Miika Salo at second base, only 5 positions could be filled, and 6 are now.",
      ),
      ("Heikkinen", :pitcher, "Lauri Heikkinen doesn't play pitcher."),
      ("Virtanen", :third_base, "Joonas Virtanen isn't signed."),
    ]

    for (surname, position, reason) in refusals {
      choice = Choice.place(sample.id_of(surname), position)
      expect boss.send(Server.lineup.preview(choice)) == :refused(reason)
      expect boss.send(Server.lineup.choose(choice, Seen.of([]))) fails e and e.message == reason
    }

    expect place(boss, "made-up", :pitcher) fails e and e.kind is :not_found
    place(boss, sample.id_of("Rantanen"), :pitcher)
    decide(boss, sample.id_of("Järvinen"), :sign)
    expect on_field(boss) == at_first and placings(boss).is_empty()

    place(boss, sample.id_of("Salo"), :second_base)
    expect on_field(boss) == "L Juha, S Aleksi, 1V Eetu, 2V Miika, 2P Niko, 2K Onni"
    expect placings(boss).size == 3
  })
}

test "releases make the fewest changes, and leave the manager's choice alone" {
  play(() => {
    sample = sample_club()
    boss = sample.boss
    place(boss, sample.id_of("Hämäläinen"), :left_field)
    decide(boss, sample.id_of("Virtanen"), :sign)
    _ = sign(boss, "Pekka Aho", [:first_base])
    expect on_field(boss) == "L Juha, S Aleksi, 1V Eetu, 2V Lauri, 3V Joonas, 2P Miika, 3K Onni"
    for surname in ["Virtanen", "Kinnunen"] {
      decide(boss, sample.id_of(surname), :release)
      expect on_field(boss) == "L Juha, S Aleksi, 1V Pekka, 2V Lauri, 3V Eetu, 2P Miika, 3K Onni"
    }

    decide(boss, sample.id_of("Heikkinen"), :release)
    expect on_field(boss) == "L Juha, S Aleksi, 1V Pekka, 3V Eetu, 2P Miika, 3K Onni"
    expect placings(boss) == ["Onni: Manager moved them from right field to left field"]
  })
}

test "new positions make the fewest changes, and leave the manager's choice alone" {
  play(() => {
    sample = sample_club()
    boss = sample.boss
    place(boss, sample.id_of("Kinnunen"), :pitcher)
    set_positions(boss, sample.id_of("Heikkinen"), [:second_base, :left_field])
    expect on_field(boss) == "L Topi, S Aleksi, 1V Eetu, 2V Lauri, 2P Miika, 2K Onni"
    set_positions(boss, sample.id_of("Rantanen"), [:pitcher, :catcher])
    expect on_field(boss) == "L Topi, S Juha, 1V Aleksi, 2V Lauri, 3V Eetu, 2P Miika, 2K Onni"
    set_positions(boss, sample.id_of("Hämäläinen"), [:left_field])
    expect on_field(boss) == "L Topi, S Juha, 1V Aleksi, 2V Lauri, 3V Eetu, 2P Miika, 3K Onni"
  })
}

test "a choice isn't stopped by a change elsewhere on the field, and doesn't undo it" {
  play(() => {
    sample = sample_club()
    late = choice_as_shown(sample.boss, :place(sample.id_of("Kinnunen"), :pitcher))
    place(sample.boss, sample.id_of("Hämäläinen"), :left_field)
    sample.boss.send(late)
    expect on_field(sample.boss) == "L Topi, S Aleksi, 1V Eetu, 2V Lauri, 2P Miika, 3K Onni"
  })
}

test "if two managers choose a pitcher at once, only one is saved" {
  play(() => {
    bosses = [manager(), invited("Mia", :manager).0]
    names: List<Text> = ["Topi", "Pekka"]
    _ = sign(bosses[0], "Juha", [:pitcher])
    ids = names.map(name => sign(bosses[0], name, [:pitcher]))
    choices = ids.map(id => choice_as_shown(bosses[0], :place(id, :pitcher)))
    simulate(only: [], () => {
      replies = tasks.map_index(2, i => bosses[i].post_call(choices[i]).status())
      expect replies.count(it => it == 200) == 1
      expect on_field(bosses[0]) == "L {names[replies.find(200) else never]}"
      expect placings(bosses[0]).size == 2
    })
  })
}

const signed_with_veeti: List<(Text, List<Position>)> = [
  ("Juha", [:pitcher]),
  ("Aleksi", [:catcher, :first_base]),
  ("Eetu", [:first_base, :third_base]),
  ("Lauri", [:second_base]),
  ("Miika", [:right_shortstop, :second_base]),
  ("Onni", [:right_field, :left_field]),
  ("Topi", [:pitcher]),
  ("Veeti", [:catcher]),
]

test "data with no saved lineup opens as it was shown, and a release starts from that" {
  play_with_signed(signed_with_veeti, () => {
    boss = manager()
    expect on_field(boss) == "L Juha, S Veeti, 1V Aleksi, 2V Lauri, 3V Eetu, 2P Miika, 2K Onni"
    decide(boss, "Veeti", :release)
    restart()
    expect on_field(boss) == "L Juha, 1V Aleksi, 2V Lauri, 3V Eetu, 2P Miika, 2K Onni"
    expect gain(boss) == 2
    boss.send(choice_as_shown(boss, :best_positions))
    expect on_field(boss) == at_first and gain(boss) == 0
    expect placings(boss) == [
      "Aleksi: Manager moved them from first base to catcher",
      "Eetu: Manager moved them from third base to first base",
    ]
  })
}

test "with no saved lineup, other edits move nobody, and each kind of change starts from it" {
  play_with_signed(signed_with_veeti, () => {
    boss = manager()
    club.rename(boss, "Juha", "Jussi")
    samu = enter(boss, "Samu", [:right_field])
    unmoved = "S Veeti, 1V Aleksi, 2V Lauri, 3V Eetu, 2P Miika"
    expect on_field(boss) == "L Jussi, {unmoved}, 2K Onni"
    match each(0..3) {
      0 => {
        decide(boss, samu, :sign)
        expect on_field(boss) == "L Jussi, {unmoved}, 2K Samu, 3K Onni"
      }
      1 => {
        set_positions(boss, "Onni", [:left_field, :right_field])
        expect on_field(boss) == "L Jussi, {unmoved}, 2K Onni"
      }
      else => {
        place(boss, "Topi", :pitcher)
        expect on_field(boss) == "L Topi, {unmoved}, 2K Onni"
      }
    }
  })
}

test "a signed player's new positions move only those who have to" {
  play(() => {
    sample = sample_club()
    boss = sample.boss
    set_positions(boss, sample.id_of("Hämäläinen"), [:left_field, :right_field])
    expect on_field(boss) == "L Juha, S Aleksi, 1V Eetu, 2V Lauri, 2P Miika, 2K Onni"
    set_positions(boss, sample.id_of("Rantanen"), [:catcher])
    expect on_field(boss) == "L Topi, S Juha, 1V Aleksi, 2V Lauri, 3V Eetu, 2P Miika, 2K Onni"
    set_positions(boss, sample.id_of("Rantanen"), [:pitcher])
    expect on_field(boss) == "L Topi, 1V Aleksi, 2V Lauri, 3V Eetu, 2P Miika, 2K Onni"
  })
}
