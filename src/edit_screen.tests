// The form for editing a player.
import test_tabs { BrowserTab, css, wait }
import server/scenarios { TestClient }
import ../share/positions { Position }
import ./account { manager }
import ./club {
  at_first, decide, file_of, history_of, keep, kept_on_field, on_field, place, sample_club,
  stop_keeping,
}
import ./main { play }
import ./people { invited }

with scenarios, test_tabs

// Their saved positions with the best first, such as "S 1V".
fn codes_of(client: TestClient, id: Str) -> Text {
  file_of(client, id).card.profile.positions().map(it => it.code).join(" ")
}

fn question(tab: BrowserTab) -> List<Text> { tab.texts(css("dialog p")) }

const about_onni = "Topi Kinnunen comes on at right field. "
  + "Onni Hämäläinen moves from right field to left field, which ends their keeping."

test "new positions that would end a keeping ask first, and Cancel saves nothing" {
  play(() => {
    sample = sample_club()
    (boss, topi) = (sample.boss, sample.id_of("Kinnunen"))
    boss.send(keep(sample.id_of("Hämäläinen"), :right_field))
    earlier = history_of(boss, topi)
    tab = boss.open_tab("/players/{topi}/edit")
    tab.click("Right field")
    tab.type("Current club", "Harjun Maila")
    tab.click("Save")
    expect kept_on_field(boss) == "2K Onni" and question(tab) == [about_onni]

    tab.click(css("dialog button", text: "Cancel"))
    expect on_field(boss) == at_first and kept_on_field(boss) == "2K Onni"
    expect codes_of(boss, topi) == "L" and file_of(boss, topi).card.profile.club == ""
    expect tab.is_checked("Right field") and tab.value("Current club") == "Harjun Maila"
    expect tab.count(css(".form-error")) == 0

    wait(1s)
    tab.click("Save")
    tab.set_network(each(:ok, :lost_reply(1)))
    tab.click("Confirm")
    wait(45s)
    expect tab.texts(css("h1")) == ["Topi Kinnunen"] and tab.is_visible("Harjun Maila")
    expect on_field(boss) == "L Juha, S Aleksi, 1V Eetu, 2V Lauri, 2P Miika, 2K Topi, 3K Onni"
    expect kept_on_field(boss) == ""
    expect history_of(boss, topi) == [Text("Manager set their positions to L, 2K")] + earlier
  })
}

test "only an edit that ends a keeping asks, and the edited player's own counts" {
  play(() => {
    sample = sample_club()
    (boss, juha, lauri) = (sample.boss, sample.id_of("Rantanen"), sample.id_of("Heikkinen"))
    boss.send(keep(juha, :pitcher))
    tab = boss.open_tab("/players/{lauri}/edit")
    tab.click("Left field")
    tab.click("Save")
    expect codes_of(boss, lauri) == "2V 3K" and on_field(boss) == at_first

    tab.visit("/players/{juha}/edit")
    tab.click("Third base")
    tab.click("Save")
    expect question(tab) == [
      "Topi Kinnunen comes on at pitcher. "
        + "Juha Rantanen moves from pitcher to third base, which ends their keeping.",
    ]
    tab.click(css("dialog button", text: "Cancel"))
    boss.send(stop_keeping(juha, :pitcher))
    wait(3s)
    tab.click("Save")
    expect question(tab).is_empty()
    expect on_field(boss) == "L Topi, S Aleksi, 1V Eetu, 2V Lauri, 3V Juha, 2P Miika, 2K Onni"
  })
}

test "a kept player whose new best is taken goes to the reserve, once that's confirmed" {
  play(() => {
    sample = sample_club()
    (boss, juha) = (sample.boss, sample.id_of("Rantanen"))
    boss.send(keep(juha, :pitcher))
    tab = boss.open_tab("/players/{juha}/edit")
    choose_best(tab, :second_base)
    tab.click("Save")
    expect question(tab) == [
      "Topi Kinnunen comes on at pitcher. "
        + "Juha Rantanen goes to the reserve, which ends their keeping.",
    ]
    tab.click("Confirm")
    expect tab.texts(css(".fit h2")) == ["In reserve"]
    expect on_field(boss) == at_first.replace("Juha", "Topi") and kept_on_field(boss) == ""
  })
}

test "the question works by keyboard, and gives the name that's about to be saved" {
  play(() => {
    sample = sample_club()
    sample.boss.send(keep(sample.id_of("Hämäläinen"), :right_field))
    tab = sample.boss.open_tab("/players/{sample.id_of("Kinnunen")}/edit")
    tab.press_in("Right field", "space")
    tab.type("Name", " Topias Kinnunen ")
    tab.press("enter")
    expect question(tab) == [about_onni.replace("Topi", "Topias")]
    tab.press("escape")
    expect question(tab).is_empty() and tab.is_focused("Name") and tab.is_checked("Right field")
    wait(1s)
    tab.press("enter")
    wait(1s)
    expect kept_on_field(sample.boss) == "2K Onni"
    tab.press_in("Confirm", "enter")
    expect on_field(sample.boss).ends_with("2K Topias, 3K Onni")
  })
}

test "an open question saves nothing once its screen is left, or the player has been edited" {
  play(() => {
    sample = sample_club()
    (mia, topi) = (invited("Mia", :manager).0, sample.id_of("Kinnunen"))
    mia.send(keep(sample.id_of("Hämäläinen"), :right_field))
    tab = sample.boss.open_tab("/players/{topi}")
    for target in ["Edit", "Right field", "Save"] { tab.click(target) }
    if each(true, false) {
      tab.back()
    } else {
      club.set_positions(mia, topi, [:pitcher, :second_base])
      wait(3s)
      tab.click("Confirm")
      expect tab.has_text(css(".form-error"), "has changed since")
      tab.click("Save")
      expect tab.is_visible("Keep mine")
    }

    expect question(tab).is_empty() and kept_on_field(mia) == "2K Onni"
  })
}

test "a screen that hasn't heard of a keeping is asked too, and can't confirm old changes" {
  play(() => {
    sample = sample_club()
    (mia, topi, onni) =
      (invited("Mia", :manager).0, sample.id_of("Kinnunen"), sample.id_of("Hämäläinen"))
    tab = sample.boss.open_tab("/players/{topi}/edit")
    tab.click("Right field")
    tab.set_network(:late_request(1s))
    tab.click("Save")
    mia.send(keep(onni, :right_field))
    wait(10s)
    expect codes_of(mia, topi) == "L" and question(tab) == [about_onni]

    if each(true, false) { place(mia, onni, :left_field) } else { decide(mia, topi, :release) }
    wait(3s)
    tab.click("Confirm")
    expect tab.has_text(css(".form-error"), "no longer") and tab.is_checked("Right field")
    expect codes_of(mia, topi) == "L"

    // It now ends no keeping.
    wait(1s)
    tab.click("Save")
    expect codes_of(mia, topi) == "L 2K"
  })
}

test "a scout is told that an offer has fixed their player's name, and can still edit the rest" {
  play(() => {
    (boss, (sari, _)) = (manager(), invited("sari"))
    aho = club.enter(sari, "Aho", [:pitcher])
    boss.send(club.offer(boss, aho, 900))
    tab = sari.open_tab("/players/{aho}/edit")
    tab.type("Name", "Berg")
    tab.type("Current club", "Harjun Maila")
    tab.click("Save")
    expect tab.is_visible("Only the manager renames a player after an offer or a decision.")

    tab.type("Name", "Aho")
    tab.click("Save")
    expect tab.texts(css("h1")) == ["Aho"] and tab.is_visible("Harjun Maila")
  })
}

fn choose_best(tab: BrowserTab, position: Position) {
  tab.type("Best position", "{position.label} ({position.finnish})")
}

test "a new best replaces the old one, from the open list or by the Down key" {
  play(() => {
    sample = sample_club()
    aleksi = sample.id_of("Koskela")
    tab = sample.boss.open_tab("/players/{aleksi}/edit")
    if each(true, false) {
      choose_best(tab, :second_base)
    } else {
      for _ in 0..2 { tab.press_in("Best position", "down") }
    }

    tab.click("Save")
    expect codes_of(sample.boss, aleksi) == "2V 1V"
  })
}

test "ticking a position and then making it the best keeps the old best" {
  play(() => {
    sample = sample_club()
    lauri = sample.id_of("Heikkinen")
    tab = sample.boss.open_tab("/players/{lauri}/edit")
    tab.click("Catcher")
    choose_best(tab, :catcher)
    tab.click("Save")
    expect codes_of(sample.boss, lauri) == "S 2V" and on_field(sample.boss) == at_first
  })
}

test "the old best can still be unticked by hand" {
  play(() => {
    sample = sample_club()
    aleksi = sample.id_of("Koskela")
    tab = sample.boss.open_tab("/players/{aleksi}/edit")
    choose_best(tab, :first_base)
    tab.click("Catcher")
    tab.click("Save")
    expect codes_of(sample.boss, aleksi) == "1V"
  })
}

type Positions = List<Position> where 1 <= it.size <= 4

// The arrow keys choose each position that they pass on the way.
test "choosing a player's best among their positions doesn't change which they can play" (
  theirs: Positions,
  passed: Positions,
  choice: u8,
) {
  play(() => {
    (boss, best) = (manager(), theirs[Int(choice) % theirs.size])
    aho = club.enter(boss, "Aho", theirs)
    tab = boss.open_tab("/players/{aho}/edit")
    for position in passed + [best] { choose_best(tab, position) }
    tab.click("Save")
    saved = file_of(boss, aho).card.profile
    expect saved.best_position == best
    for position in Position.all {
      expect saved.positions().has(position) == theirs.has(position)
    }
  })
}

// Four positions are enough for every way that a best and a tick can meet.
type Base = Int where 0 <= it < 4
type Gesture = choose(Base) | click(Base)

fn ticked(tab: BrowserTab) -> List<Position> {
  labels = tab.texts(css(".position-choices label:has(input:checked)"))
  Position.all.filter(it => labels.has(it.label))
}

test "the ticks depend only on the best that's chosen now, and on what was ticked by hand" (
  saved: (Base, Base, Base),
  gestures: [Gesture; 12],
  is_reloaded: Bool,
) {
  set_time_limit(2m)
  play(() => {
    (boss, saved_best) = (manager(), Position.all[saved.0])
    theirs: List<Position> = [saved_best, Position.all[saved.1], Position.all[saved.2]]
    aho = club.enter(boss, "Aho", theirs)
    tab = boss.open_tab("/players/{aho}/edit")
    var best = saved_best, by_hand = Map<Position, Bool>()
    for gesture in gestures {
      match gesture {
        :choose(base) => {
          best = Position.all[base]
          choose_best(tab, best)
        }
        :click(base) => {
          position = Position.all[base]
          if position == best { continue }
          by_hand[position] = not ticked(tab).has(position)
          tab.click(position.label)
        }
      }

      was_ticked = by_hand.get(best) else theirs.has(best)
      expect ticked(tab) == Position.all.filter(it => {
        it == best
          or (by_hand.get(it) else (if it == saved_best { was_ticked } else { theirs.has(it) }))
      })
    }

    shown = ticked(tab)

    // A reload only puts back a box that's unlike it was before its first click.
    if is_reloaded and gestures.count(it => it == :click(saved.0)) < 2 { tab.reload() }
    tab.click("Save")
    expect file_of(boss, aho).card.profile.positions() == [best] + shown.filter(it => it != best)
  })
}

test "when both have changed the positions, mine or theirs is kept whole" {
  play(() => {
    sample = sample_club()
    (mia, aleksi) = (invited("Mia", :manager).0, sample.id_of("Koskela"))
    path: Text = "/players/{aleksi}/edit"
    (mine, hers) = (sample.boss.open_tab(path), mia.open_tab(path))
    mine.click("Pitcher")
    choose_best(hers, :first_base)

    // Her save may come before my screen has heard of it.
    is_heard = each(true, false)
    if not is_heard {
      mine.set_network(:late_request(1s))
      mine.click("Save")
    }

    hers.click("Save")
    wait(5s)
    if is_heard { mine.click("Save") }
    expect codes_of(mia, aleksi) == "1V S"
    expect mine.is_visible("Someone else has saved: first base (best), catcher.")
    expect mine.count(css("input[aria-invalid]")) == 0

    (button, expected) = each(("Keep mine", "S L 1V"), ("Use theirs", "1V S"))
    mine.click(button)
    mine.click("Save")
    expect mine.texts(css("h1")) == ["Aleksi Koskela"]
    expect codes_of(mia, aleksi) == expected and on_field(mia) == at_first
  })
}

test "after Keep mine, a new best replaces the one that my form began with" {
  play(() => {
    sample = sample_club()
    (mia, aleksi) = (invited("Mia", :manager).0, sample.id_of("Koskela"))
    path: Text = "/players/{aleksi}/edit"
    (mine, hers) = (sample.boss.open_tab(path), mia.open_tab(path))
    mine.click("Pitcher")
    choose_best(hers, :first_base)
    hers.click("Save")
    wait(3s)
    for button in ["Save", "Keep mine"] { mine.click(button) }
    choose_best(mine, :second_base)
    mine.click("Save")
    expect codes_of(mia, aleksi) == "2V L 1V"
    expect on_field(mia) == "L Juha, 1V Aleksi, 2V Lauri, 3V Eetu, 2P Miika, 2K Onni"
  })
}

// The positions that the form shows, with the best first.
fn shown_positions(tab: BrowserTab) -> List<Position> {
  best = Position.from_name(tab.value("Best position")) else panic("no best is chosen")
  [best] + ticked(tab).filter(it => it != best)
}

fn make(tab: BrowserTab, gestures: [Gesture]) {
  for gesture in gestures {
    match gesture {
      :choose(base) => choose_best(tab, Position.all[base])
      :click(base) => if shown_positions(tab)[0] != Position.all[base] {
        tab.click(Position.all[base].label)
      }
    }
  }
}

type Gestures = List<Gesture> where it.size <= 4

test "two people's edits save the positions that one of them had, and never a mixture" (
  saved: (Base, Base),
  my_gestures: Gestures,
  her_gestures: Gestures,
  keeps_mine: Bool,
) {
  set_time_limit(2m)
  play(() => {
    (boss, (sari, _)) = (manager(), invited("Sari"))
    aho = club.enter(sari, "Aho", [Position.all[saved.0], Position.all[saved.1]])
    (mine, hers) = (boss.open_tab("/players/{aho}/edit"), sari.open_tab("/players/{aho}/edit"))
    first = shown_positions(mine)
    make(mine, my_gestures)
    make(hers, her_gestures)
    mine.type("Current club", "Harjun Maila")
    hers.type("Scouting report", "Quick hands")
    (my_own, her_own) = (shown_positions(mine), shown_positions(hers))
    hers.click("Save")
    wait(3s)

    // The first press is stopped, to show me her changes.
    mine.click("Save")
    expect file_of(boss, aho).card.profile.club == ""
    do_clash = my_own != first and her_own != first and my_own != her_own
    expect mine.is_visible("Keep mine") == do_clash and mine.count(css("input[aria-invalid]")) == 0
    expect mine.screen().contains("Someone else has saved") == do_clash
    if do_clash {
      mine.click(if keeps_mine { "Keep mine" } else { "Use theirs" })
    }

    expected = if my_own == first or (do_clash and not keeps_mine) { her_own } else { my_own }
    expect shown_positions(mine) == expected
    mine.click("Save")
    profile = file_of(boss, aho).card.profile
    expect profile.positions() == expected
    expect profile.club == "Harjun Maila" and profile.report == "Quick hands"
  })
}

test "after someone else's positions come in, a new best replaces theirs" {
  play(() => {
    sample = sample_club()
    aleksi = sample.id_of("Koskela")
    tab = sample.boss.open_tab("/players/{aleksi}/edit")
    make(tab, each(List<Gesture>(), [Gesture.choose(2)], [Gesture.choose(0), :click(1)]))
    club.set_positions(sample.boss, aleksi, [:first_base, :catcher])
    wait(3s)
    if shown_positions(tab) != [Position.first_base, :catcher] {
      for button in ["Save", "Use theirs"] { tab.click(button) }
    }

    choose_best(tab, :second_base)
    expect shown_positions(tab) == [Position.second_base, :catcher]
  })
}

test "a player can't be saved with no best position" {
  play(() => {
    sample = sample_club()
    aleksi = sample.id_of("Koskela")
    tab = sample.boss.open_tab("/players/{aleksi}/edit")
    tab.click("Left field")
    tab.type("Best position", "Choose one")
    tab.click("Save")
    expect tab.count(css(".field-error")) == 1 and codes_of(sample.boss, aleksi) == "S 1V"
  })
}
