import random
import test_tabs { BrowserTab, css, wait }
import server/scenarios
import ../share/positions { Position }
import ../share/profile { Profile }
import ../share/standing { Standing }
import ./club { decide, describe, enter, keep, offer, pinned, sample_club, set_positions, talk }
import ./main { play }
import ./rows { Keeping }

// Their number is their id, and their place in the order of signing.
fn numbered_player(
  number: Int,
  is_signed: Bool,
  best_position: Position,
  other_positions: List<Position>,
) -> (Text, Player) {
  profile = Profile { name: "Someone", best_position, other_positions }
  standing: Standing = if is_signed { :signed } else { :prospect }
  ("{number}", Player { profile, scout_id: none, standing, revision: "{number}" })
}

test "the suggestion fills all that the whole list could, with no spare signing" (
  drawn: List<(Bool, Position, Position)>,
) {
  players = List.filled_by(drawn.size, i => {
    (is_signed, best, other) = drawn[i]
    numbered_player(i, is_signed, best, [other])
  })

  signed = squad.signed(players)
  suggested =
    Squad(signed).gap_fillers(Squad(signed), players.filter(it => it.1.standing.is_open()))
  planned = Squad(signed + players.filter(it => suggested.has(it.0)))
  expect planned.filled() == Squad(players).filled()
  expect planned.filled() == Squad(signed).filled() + suggested.size
}

test "two prospects for one gap fill one position between them" with scenarios, test_tabs {
  play(() => {
    sample = sample_club()
    tab = sample.timo.open_tab("/plan")
    tab.click("Try Veeti Niemi")
    tab.click("Try Joonas Virtanen")
    tab.reload()
    expect tab.is_visible("7 of 9 with this plan, from 6 today")
    expect tab.is_visible("Still empty: left shortstop, left field.")
    expect tab.texts(css(".effect")) == [
      "Takes catcher", "Fills one more", "Fills no more", "Only a reserve", "Fills one more",
      "Fills no more",
    ]
    expect tab.texts(css(".steps li")) == [
      "Aleksi Koskela moves from catcher to first base",
      "Eetu Mäkelä moves from first base to third base",
    ]
    expect tab.texts(css(".spot.moved")) == ["1V Aleksi Koskela", "3V Eetu Mäkelä"]

    decide(sample.boss, sample.id_of("Niemi"), :refuse)
    wait(3s)
    expect tab.texts(css(".spot.new")) == ["3V Joonas Virtanen"] and tab.count(css(".arrow")) == 0
  })
}

test "the gaps are filled by offers that are out, and then by the warmest talks"
    with scenarios, test_tabs {
  play(() => {
    sample = sample_club()
    sample.timo.send(talk(sample.id_of("Virtanen"), "Would love to come"))
    tab = sample.boss.open_tab("/plan")
    tab.click("Fill the gaps")
    expect tab.is_visible("9 of 9 with this plan, from 6 today")
      and tab.is_disabled("Fill the gaps")
    expect tab.texts(css(".spot.new"))
      == ["3V Joonas Virtanen", "3P Elias Korhonen", "2K Samu Lehtonen"]

    sample.boss.send(offer(sample.boss, sample.id_of("Niemi"), 900))
    tab.click("Clear")
    wait(3s)
    tab.click("Fill the gaps")
    expect tab.texts(css(".spot.new")) == ["S Veeti Niemi", "3P Elias Korhonen", "2K Samu Lehtonen"]
  })
}

test "prospects are tried once each, in the order that they were picked" with scenarios {
  play(() => {
    sample = sample_club()
    picks = ["Virtanen", "Niemi", "Virtanen", "Salo"].map(name => sample.id_of(name))
    planned = sample.timo.send(Server.plan.outcome(picks + ["made-up"]))
    expect planned.filled == 7 and planned.moves.is_empty()
    expect planned.spots[Int(Position.third_base)].player?.name == "Joonas Virtanen"
  })
}

test "a plan only moves a kept player if it would otherwise be less full" with scenarios {
  play(() => {
    sample = sample_club()
    (samu, ville) = (sample.id_of("Lehtonen"), enter(sample.timo, "Ville Aho", [:left_field]))
    both = Server.plan.outcome([samu, ville])
    expect describe(sample.timo.send(both).spots).ends_with("2K Samu, 3K Onni")
    expect sample.timo.send(Server.plan.outcome([])).suggested.has(samu)

    sample.boss.send(keep(sample.id_of("Hämäläinen"), :right_field))
    around = sample.timo.send(both)
    expect describe(around.spots).ends_with("2K Onni, 3K Ville") and around.moves.is_empty()
    expect describe(around.spots.filter(it => it.is_kept)) == "2K Onni"
    suggested = sample.timo.send(Server.plan.outcome([])).suggested
    expect suggested.has(ville) and not suggested.has(samu)

    through = sample.timo.send(Server.plan.outcome([samu]))
    expect through.filled == 7 and through.moves.map(it => it.ends_keeping) == [true]
    expect not through.spots.any(it => it.is_kept)
    expect club.kept_on_field(sample.timo) == "2K Onni"
  })
}

test "a gap goes to whoever was ticked first, even while another tick would move a kept player"
    with scenarios {
  play(() => {
    sample = sample_club()
    _ = enter(sample.timo, "Ville Aho", [:left_field])
    sample.boss.send(keep(sample.id_of("Hämäläinen"), :right_field))

    // Joonas would fill third base with fewer changes than Veeti does.
    picks = ["Lehtonen", "Niemi", "Virtanen", "Aho"].map(name => sample.id_of(name))
    expect describe(sample.timo.send(Server.plan.outcome(picks)).spots)
      == "L Juha, S Veeti, 1V Aleksi, 2V Lauri, 3V Eetu, 2P Miika, 2K Onni, 3K Ville"
  })
}

test "in any order of ticking, and by Fill the gaps, a plan ends one keeping and not two"
    with scenarios, test_tabs {
  set_time_limit(2m)
  play(() => {
    sample = sample_club()
    (boss, aleksi) = (sample.boss, sample.id_of("Koskela"))
    set_positions(boss, aleksi, [:catcher, :first_base, :left_shortstop])
    boss.send(keep(aleksi, :catcher))
    boss.send(keep(sample.id_of("Mäkelä"), :first_base))
    _ = enter(boss, "Pekka Aho", [:first_base])
    names = ["Veeti Niemi", "Elias Korhonen", "Pekka Aho"]
    tab = boss.open_tab("/plan")
    for order in [[0, 1, 2], [0, 2, 1], [1, 0, 2], [1, 2, 0], [2, 0, 1], [2, 1, 0]] {
      for i in order { tab.click("Try {names[i]}") }
      expect tab.is_visible("8 of 9 with this plan, from 6 today")
      expect tab.texts(css(".spot.new")) == ["1V Pekka Aho", "3P Elias Korhonen"]
      expect tab.has_text(css(".picks li", showing: "Veeti Niemi"), "Only a reserve")
      expect tab.texts(css(".steps li"))
        == ["Eetu Mäkelä moves from first base to third base, which ends their keeping"]
      expect pinned(tab) == ["Aleksi Koskela"]
      tab.click("Clear")
    }

    decide(boss, sample.id_of("Virtanen"), :refuse)
    wait(3s)
    tab.click("Fill the gaps")
    expect tab.is_visible("9 of 9 with this plan, from 6 today")
    expect ticked(tab) == ["Samu Lehtonen", "Elias Korhonen", "Pekka Aho"]
    expect pinned(tab) == ["Aleksi Koskela"]
  })
}

fn ticked(tab: BrowserTab) -> List<Text> {
  tab.texts(css(".picks li:has(input:checked) .player-name"))
}

test "Fill the gaps passes over an offer that's out, just while it would move a kept player"
    with scenarios, test_tabs {
  play(() => {
    sample = sample_club()
    (boss, onni) = (sample.boss, sample.id_of("Hämäläinen"))
    boss.send(keep(onni, :right_field))
    boss.send(offer(boss, sample.id_of("Lehtonen"), 900))
    _ = enter(boss, "Ville Aho", [:left_field])
    tab = boss.open_tab("/plan")
    tab.click("Fill the gaps")
    expect ticked(tab) == ["Veeti Niemi", "Elias Korhonen", "Ville Aho"]
    expect pinned(tab) == ["Onni Hämäläinen"]

    boss.send(club.stop_keeping(onni, :right_field))
    tab.click("Clear")
    wait(3s)
    tab.click("Fill the gaps")
    expect ticked(tab) == ["Samu Lehtonen", "Veeti Niemi", "Elias Korhonen"]
    expect tab.texts(css(".steps li")) == [
      "Aleksi Koskela moves from catcher to first base",
      "Eetu Mäkelä moves from first base to third base",
      "Onni Hämäläinen moves from right field to left field",
    ]
  })
}

test "a kept player who finishes where they were kept is drawn as kept" with scenarios, test_tabs {
  play(() => {
    sample = sample_club()
    (boss, lauri) = (sample.boss, sample.id_of("Heikkinen"))
    set_positions(boss, lauri, [:second_base, :left_field])
    set_positions(boss, sample.id_of("Lehtonen"), [:right_field, :first_base])
    boss.send(keep(lauri, :second_base))
    boss.send(keep(sample.id_of("Mäkelä"), :first_base))
    boss.send(keep(sample.id_of("Hämäläinen"), :right_field))
    tab = boss.open_tab("/plan")
    for name in each(["Samu Lehtonen", "Niko Järvinen"], ["Niko Järvinen", "Samu Lehtonen"]) {
      tab.click("Try {name}")
    }

    expect tab.is_visible("8 of 9 with this plan, from 6 today")
    expect tab.texts(css(".spot.new")) == ["1V Samu Lehtonen", "2V Niko Järvinen"]
    expect tab.texts(css(".steps li")) == [
      "Eetu Mäkelä moves from first base to third base, which ends their keeping",
      "Lauri Heikkinen moves from second base to left field, which ends their keeping",
    ]
    expect pinned(tab) == ["Onni Hämäläinen"]
  })
}

// Five signed players, most of them kept, and five prospects compete for seven positions. Few
// clubs have several ways to move kept players, so a test draws many from one seed.
data Drawn { current: Squad, prospects: List<(Text, Player)>, ticked: List<(Text, Player)> }

fn draw_club(edit rng: random.Rng) -> Drawn {
  var players = List<(Text, Player)>()
  for i in 0..10 {
    (is_signed, best) = (i < 5, Position.all[rng.below(5)])
    other_count = rng.below(2) + (if is_signed { 1 } else { 0 })
    others = List.filled_by(other_count, _ => Position.all[rng.below(7)])
    players.push(numbered_player(i, is_signed, best, others))
  }

  ids = Squad(players[..5]).ids()
  kept = Position.all.filter(_ => rng.below(4) > 0).filter_map(position => {
    some(Keeping { player_id: try ids[Int(position)], position })
  })

  var shuffled: List<(Text, Player)> = copy players[5..]
  rng.shuffle(edit shuffled)
  Drawn {
    current: squad.current(players, ids, kept),
    prospects: players[5..],
    ticked: shuffled[..rng.below(6)],
  }
}

// Tries every lineup. Returns the most positions that these players fill, and the most kept players
// that such a lineup leaves alone.
fn best_possible(
  players: [(Text, Player)],
  kept: [Keeping],
  taken: List<Position> = [],
) -> (Int, Int) {
  (player_id, player) = players.first() else return (0, 0)
  var best = best_possible(players[1..], kept, taken: taken)
  for position in player.profile.positions() {
    if taken.has(position) { continue }
    (filled, left_alone) = best_possible(players[1..], kept, taken: taken + [position])
    stays = if kept.has(Keeping { player_id, position }) { 1 } else { 0 }
    if (filled + 1, left_alone + stays) > best { best = (filled + 1, left_alone + stays) }
  }

  best
}

test "no plan ends more keepings than an equally full plan of the same prospects" (seed: u32) {
  var rng = random.new(seed)
  for _ in 0..20 {
    Drawn { current, ticked, .. } = draw_club(edit rng)
    (kept, planned) = (current.kept(), current.with_all_signed(ticked))
    stayed = kept.filter(it => it.holds_in(planned.ids()))
    expect (planned.filled(), Int(stayed.size)) == best_possible(current.members + ticked, kept)
    expect planned.kept() == stayed
    expect current.changes_to(planned).count(it => it.ends_keeping) == kept.size - stayed.size
    expect current.ids().all(id => id is none or planned.ids().has(id))
  }
}

test "while nobody is kept, a plan signs them in turn, and Fill the gaps each who is needed" (
  seed: u32,
) {
  var rng = random.new(seed)
  Drawn { current, prospects, ticked } = draw_club(edit rng)
  var in_turn = Squad(current.members + ticked), added = List<Text>()
  unkept = Squad(current.members)
  planned = unkept.with_all_signed(ticked)
  expect planned.ids() == in_turn.ids()
  for (id, prospect) in prospects {
    if not in_turn.needs(id, prospect) { continue }
    in_turn.sign(id, prospect)
    added.push(id)
  }

  expect planned.gap_fillers(unkept, prospects) == added
}

test "Fill the gaps adds the fewest who fill the most, by fewest keepings ended and then by hope" (
  seed: u32,
) {
  var rng = random.new(seed)
  for _ in 0..10 {
    Drawn { current, prospects, ticked } = draw_club(edit rng)

    // Every choice of the others, starting with those that have the most hopeful.
    var choices: List<List<(Text, Player)>> = [[]]
    for other in reverse prospects.filter(it => not ticked.has(it)) {
      choices = choices.map(it => [copy other] + it) + choices
    }

    added = choices.min_by(choice => {
      (filled, left_alone) = best_possible(current.members + ticked + choice, current.kept())
      (-filled, choice.size, -left_alone)
    }) else never

    before = current.with_all_signed(ticked)
    expect before.gap_fillers(current, prospects) == added.map(it => it.0)
    after = current.with_all_signed(ticked + added)
    expect after.filled() == before.filled() + added.size
    expect added.all(it => after.position_of(it.0) is not none)
  }
}

test "Fill the gaps adds nobody useless when it's pressed before the plan has caught up"
    with scenarios, test_tabs {
  play(() => {
    tab = sample_club().sari.open_tab("/plan")
    is_slow = each(true, false)
    if is_slow {
      tab.set_network(:late_reply(1s), only: "/_calls/plan/")
    } else {
      tab.set_network(:offline)
    }

    tab.click("Try Joonas Virtanen")
    wait(if is_slow { 500ms } else { each(500ms, 10s) })
    if tab.is_enabled("Fill the gaps") { tab.click("Fill the gaps") }
    expect not tab.is_checked("Try Veeti Niemi")
    tab.set_network(:ok)
    wait(15s)
    if tab.is_enabled("Fill the gaps") { tab.click("Fill the gaps") }
    expect ticked(tab) == ["Samu Lehtonen", "Joonas Virtanen", "Elias Korhonen"]
    expect tab.is_visible("9 of 9 with this plan, from 6 today")
  })
}

type Prospect = Int where 0 <= it < 6
type Press = tick(Prospect) | clear | fill

test "everyone whom Fill the gaps ticks fills one more, however far behind the replies are" (
  presses: [(Press, Bool); 8],
) with scenarios, test_tabs {
  set_time_limit(2m)
  play(() => {
    sari = sample_club().sari
    prospects = sari.send(Server.plan.outcome([])).prospects
    tab = sari.open_tab("/plan")
    for (press, is_online) in presses {
      tab.set_network(if is_online { :ok } else { :offline }, optional: true)
      if is_online { wait(5s) }
      before = ticked(tab)
      match press {
        :tick(i) => tab.click("Try {prospects[i].profile.name}")
        :clear => if tab.is_enabled("Clear") { tab.click("Clear") }
        :fill => {}
      }

      if press is not :fill or not tab.is_enabled("Fill the gaps") { continue }
      tab.click("Fill the gaps")
      filled = [before, ticked(tab)].map(names => {
        picks = prospects.filter(it => names.has(it.profile.name)).map(it => it.id)
        sari.send(Server.plan.outcome(picks)).filled
      })

      expect filled[1] == 9 and filled[1] - filled[0] == ticked(tab).size - before.size
    }
  })
}
