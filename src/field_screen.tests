import test_tabs { css, wait }
import server/scenarios
import ../share/positions { Position }
import ./account { manager }
import ./club { decide, enter, sample_club, sign, talk }
import ./main { play }

with scenarios, test_tabs

test "the field shows who plays where, and who would fill one more" {
  play(() => {
    tab = sample_club().sari.open_tab("/")
    expect tab.texts(css("h1")) == ["6 of 9 positions filled"]
    expect tab.is_visible("Still empty: third base, left shortstop, left field.")
    expect tab.texts(css(".spot")) == [
      "L Juha Rantanen", "S Aleksi Koskela", "1V Eetu Mäkelä", "2V Lauri Heikkinen", "3V Empty",
      "2P Miika Salo", "3P Empty", "2K Onni Hämäläinen", "3K Empty",
    ]
    expect tab.texts(css(".spot.movable .disc")) == ["S", "1V", "2K"]
    expect tab.texts(css(".reserves a")) == ["Topi Kinnunen"]
    expect tab.texts(css(".needed-card .player-name"))
      == ["Joonas Virtanen", "Elias Korhonen", "Samu Lehtonen", "Veeti Niemi"]
    expect tab.texts(css(".needed-card .needed"))
      == ["Fills third base", "Fills left shortstop", "Fills left field", "Fills third base"]
    expect tab.texts(css(".not-needed .player-name")) == ["Roope Laine", "Niko Järvinen"]
  })
}

test "the keyboard can find out what a position's code stands for" {
  play(() => {
    tab = manager().open_tab("/")
    tab.focus("Add a player")
    tab.press("tab")
    wait(1s)
    expect tab.is_visible("Pitcher (Lukkari)")
  })
}

test "every tooltip on every screen can be had from the keyboard" {
  play(() => {
    sample = sample_club()
    tab = sample.boss.open_tab("/")

    // The field has all that a player's codes say, so those needn't each be a stop for Tab.
    for position in Position.all {
      tip = "{position.label} ({position.finnish})"
      expect tab.texts(css("[tabindex='0'][data-tip='{tip}']")) == [position.code]
    }

    niemi: Text = "/players/{sample.id_of("Niemi")}"
    for path in ["/", "/plan", "/players", niemi, "/talks", "/offers", "/people", "/account"] {
      tab.visit(path)
      expect tab.count(css("[data-tip]:not(a):not(button):not([tabindex='0']):not(.code)")) == 0
    }
  })
}

test "the most hopeful talks come first" {
  play(() => {
    sample = sample_club()
    sample.sari.send(talk(sample.id_of("Niemi"), "Ready to move"))
    sample.timo.send(talk(sample.id_of("Virtanen"), "Likes it there", interest: :cooling))
    expect sample.boss.open_tab("/").texts(css(".needed-card .player-name"))
      == ["Veeti Niemi", "Elias Korhonen", "Samu Lehtonen", "Joonas Virtanen"]
  })
}

test "a prospect's moves are listed, and drawn on the field" {
  play(() => {
    tab = sample_club().sari.open_tab("/")
    tab.click("Show on field: Veeti Niemi")
    expect tab.texts(css(".shown .steps li")) == [
      "Veeti Niemi takes catcher",
      "Aleksi Koskela moves from catcher to first base",
      "Eetu Mäkelä moves from first base to third base",
    ]
    expect tab.texts(css(".spot.new")) == ["S Veeti Niemi"]
    expect tab.texts(css(".spot.moved")) == ["1V Aleksi Koskela", "3V Eetu Mäkelä"]
    expect tab.count(css(".arrow")) == 2 and tab.is_visible("With Veeti Niemi: 7 of 9")

    // His one arrow starts in right field, and points straight left.
    tab.click("Show on field: Samu Lehtonen")
    expect tab.attribute(css(".arrow"), "transform") == "translate(334 80) rotate(180)"
    tab.click("Show signed only")
    expect tab.count(css(".arrow")) == 0 and tab.count(css(".spot.vacant")) == 3
  })
}

test "when a rival signs, an open screen stops marking the prospect, and stops drawing them" {
  play(() => {
    sample = sample_club()
    tab = sample.sari.open_tab("/")
    tab.click("Show on field: Veeti Niemi")
    decide(sample.boss, sample.id_of("Virtanen"), :sign)
    wait(3s)
    expect tab.is_visible("7 of 9 positions filled") and tab.count(css(".spot.new")) == 0
    expect tab.texts(css(".needed-card .player-name")) == ["Elias Korhonen", "Samu Lehtonen"]
  })
}

test "when nobody is needed, the screen says why" {
  play(() => {
    boss = manager()
    tab = boss.open_tab("/")
    expect tab.has_text(css(".empty"), "Start by entering the current players")

    for position in Position.all[2..] { _ = sign(boss, position.label, [position]) }
    _ = sign(boss, "Aho", [:catcher, :pitcher])
    _ = enter(boss, "Berg", [:left_field])
    wait(3s)
    expect tab.has_text(css(".empty"), "any of these: pitcher, catcher.")

    _ = sign(boss, "Niemi", [:catcher])
    wait(3s)
    expect tab.is_visible("Every position is covered.")
      and tab.has_text(css(".empty"), "The field is full")
  })
}

test "README.md's example runs as shown" {
  play(() => {
    tab = manager().open_tab("/")
    players: List<(Text, Text, Text?)> = [
      ("Juha Rantanen", "Pitcher (Lukkari)", none),
      ("Aleksi Koskela", "Catcher (Sieppari)", "First base"),
      ("Eetu Mäkelä", "First base (Ykkösvahti)", "Third base"),
      ("Veeti Niemi", "Catcher (Sieppari)", none),
    ]

    for (name, best, other) in players {
      tab.click("Add a player")
      tab.type("Name", name)
      tab.type("Best position", best)
      if other is some(label) { tab.click(label) }
      tab.click("Add player")
      if name != "Veeti Niemi" {
        for button in ["Record signing", "Confirm"] { tab.click(button) }
      }

      tab.click("Field")
    }

    expect tab.is_visible("3 of 9 positions filled") and tab.is_visible("Would fill one more")
    expect tab.texts(css(".needed-card .steps li")) == [
      "Veeti Niemi takes catcher",
      "Aleksi Koskela moves from catcher to first base",
      "Eetu Mäkelä moves from first base to third base",
    ]
    tab.click("Show on field: Veeti Niemi")
    expect tab.count(css(".arrow")) == 2
  })
}
