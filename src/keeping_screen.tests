import test_tabs { becomes_true, BrowserTab, css, wait }
import server/scenarios
import ./club {
  decide, keep, kept_on_field, on_field, pinned, place, sample_club, set_positions, sign,
  stop_keeping,
}
import ./main { play, restart }
import ./people { invited }

with scenarios, test_tabs

fn steps(tab: BrowserTab, within: Str) -> List<Text> { tab.texts(css("{within} .steps li")) }

test "the manager keeps Juha without being asked, and everyone sees it after a restart" {
  play(() => {
    sample = sample_club()
    path: Text = "/players/{sample.id_of("Rantanen")}"
    tab = sample.boss.open_tab(path)
    expect pinned(tab).is_empty() and not tab.screen().contains("Kept")
    tab.set_network(each(:ok, :lost_reply(1)))
    tab.click("Keep here")
    wait(45s)
    expect tab.is_visible("Stop keeping") and not tab.is_visible("Keep here")

    restart()
    for client in [copy sample.sari, invited("Kai", :coach).0] {
      other = client.open_tab("/")
      expect pinned(other) == ["Juha Rantanen"] and other.has_text(css(".legend"), "Kept here")
      expect other.texts(css(".spot"))[..2] == ["L Juha Rantanen (kept)", "S Aleksi Koskela"]
      other.visit(path)
      expect other.texts(css(".fit .kept")) == ["Kept"] and pinned(other) == ["Juha Rantanen"]
      expect other.texts(css(".history span"))[..2]
        == ["Manager kept them at pitcher", "Manager recorded their signing"]
      expect not other.is_visible("Stop keeping")
      other.visit("/players/{sample.id_of("Salo")}")
      expect other.count(css(".fit .kept")) == 0 and not other.is_visible("Keep here")
    }
  })
}

test "a reserve and a prospect have no button" {
  play(() => {
    sample = sample_club()
    tab = sample.boss.open_tab("/players/{sample.id_of(each("Kinnunen", "Virtanen"))}")
    expect tab.count(css(".fit")) == 1 and not tab.is_visible("Keep here")
  })
}

test "the keyboard can keep a player and stop, and the focus stays on the button" {
  play(() => {
    sample = sample_club()
    tab = sample.boss.open_tab("/players/{sample.id_of("Rantanen")}")
    tab.focus("Place at pitcher")
    for key in ["shift+tab", "enter"] { tab.press(key) }
    expect tab.is_focused("Stop keeping") and kept_on_field(sample.sari) == "L Juha"
    wait(2s)  // Any sooner, it's ignored as a double press.
    tab.press("enter")
    expect tab.is_focused("Keep here") and kept_on_field(sample.sari) == ""
    expect tab.texts(css(".history span"))[..2]
      == ["Manager stopped keeping them at pitcher", "Manager kept them at pitcher"]
  })
}

test "Field, a prospect's screen and What if all show the way around a kept player" {
  play(() => {
    sample = sample_club()
    samu = sample.id_of("Lehtonen")
    set_positions(sample.boss, samu, [:right_field, :catcher])
    tab = sample.sari.open_tab("/?show={samu}")
    expect steps(tab, ".shown")
      == ["Samu Lehtonen takes right field", "Onni Hämäläinen moves from right field to left field"]

    sample.boss.send(keep(sample.id_of("Hämäläinen"), :right_field))
    wait(3s)
    around: List<Text> = [
      "Samu Lehtonen takes catcher",
      "Aleksi Koskela moves from catcher to first base",
      "Eetu Mäkelä moves from first base to third base",
    ]
    expect steps(tab, ".shown") == around and pinned(tab) == ["Onni Hämäläinen"]
    tab.visit("/players/{samu}")
    expect steps(tab, ".fit") == around
    tab.visit("/plan?picks={samu}")
    expect steps(tab, "main") == around[1..] and tab.texts(css(".spot.new")) == ["S Samu Lehtonen"]
    expect pinned(tab) == ["Onni Hämäläinen"]

    decide(sample.boss, samu, :sign)
    tab.visit("/")
    expect tab.is_visible("7 of 9 positions filled") and pinned(tab) == ["Onni Hämäläinen"]
  })
}

test "the gain leaves out a kept player, and the question for placing them says what it ends" {
  play(() => {
    sample = sample_club()
    onni = sample.id_of("Hämäläinen")
    place(sample.boss, sample.id_of("Koskela"), :first_base)
    place(sample.boss, onni, :left_field)
    tab = sample.boss.open_tab("/")
    expect tab.texts(css(".gain")) == ["3 more could be at their best position."]
    sample.boss.send(keep(onni, :left_field))
    wait(3s)
    expect tab.texts(css(".gain")) == ["2 more could be at their best position."]
    tab.click("Use best positions")
    expect steps(tab, "dialog") == [
      "Aleksi Koskela moves from first base to catcher",
      "Eetu Mäkelä moves from third base to first base",
    ]
    tab.click("Confirm")
    expect tab.texts(css(".gain")) == ["Best positions would gain nothing."]

    tab.visit("/players/{onni}")
    tab.click("Place at right field")
    expect steps(tab, "dialog")
      == ["Onni Hämäläinen moves from left field to right field, which ends their keeping"]
    tab.click("Confirm")
    expect tab.is_visible("Plays right field") and pinned(tab).is_empty()
    tab.click("Keep here")
    expect kept_on_field(sample.boss) == "2K Onni"
  })
}

test "if there's no way around a kept player, every screen and question says so" {
  play(() => {
    sample = sample_club()
    samu = sample.id_of("Lehtonen")
    sample.boss.send(keep(sample.id_of("Hämäläinen"), :right_field))
    move = "Onni Hämäläinen moves from right field to left field, which ends their keeping"
    tab = sample.boss.open_tab("/?show={samu}")
    expect steps(tab, ".shown") == ["Samu Lehtonen takes right field", move]
    expect pinned(tab).is_empty()
    tab.visit("/plan?picks={samu}")
    expect steps(tab, "main") == [move]
    tab.visit("/players/{samu}")
    tab.click("Record signing")
    expect tab.has_text(css("dialog"), "from 6 to 7 of 9. {move}.")
    tab.click("Cancel")

    _ = sign(sample.boss, "Pekka Aho", [:right_shortstop])
    sample.boss.send(keep(sample.id_of("Salo"), :right_shortstop))
    tab.visit("/players/{sample.id_of("Heikkinen")}")
    tab.click("More decisions")
    tab.click("Release")
    expect tab.has_text(
      css("dialog"),
      "Miika Salo moves from right shortstop to second base, which ends their keeping.",
    )
  })
}

test "real signings end a keeping for good, even if a later one moves the player back" {
  play(() => {
    sample = sample_club()
    (boss, lauri, samu) = (sample.boss, sample.id_of("Heikkinen"), sample.id_of("Lehtonen"))
    set_positions(boss, lauri, [:second_base, :left_field])
    set_positions(boss, samu, [:right_field, :first_base])
    boss.send(keep(lauri, :second_base))
    boss.send(keep(sample.id_of("Mäkelä"), :first_base))
    boss.send(keep(sample.id_of("Hämäläinen"), :right_field))
    tab = boss.open_tab("/players/{samu}")
    tab.click("Record signing")
    expect tab.has_text(
      css("dialog"),
      "Onni Hämäläinen moves from right field to left field, which ends their keeping.",
    )
    tab.click("Confirm")

    tab.visit("/players/{sample.id_of("Järvinen")}")
    tab.click("Record signing")
    expect tab.has_text(
      css("dialog"),
      "Lauri Heikkinen moves from second base to left field, which ends their keeping. "
        + "Eetu Mäkelä moves from first base to third base, which ends their keeping.",
    )
    tab.click("Confirm")
    expect on_field(boss)
      == "L Juha, S Aleksi, 1V Samu, 2V Niko, 3V Eetu, 2P Miika, 2K Onni, 3K Lauri"
    expect kept_on_field(boss) == ""
  })
}

test "an open question can't displace a player whom another manager has just kept" {
  play(() => {
    sample = sample_club()
    mia = invited("Mia", :manager).0
    tab = sample.boss.open_tab("/players/{sample.id_of("Kinnunen")}")
    tab.click("Place at pitcher")

    // Confirm may have been pressed already, with its request still on the way.
    if each(true, false) {
      tab.set_network(:late_request(5s))
      tab.click("Confirm")
    }

    mia.send(keep(sample.id_of("Rantanen"), :pitcher))
    tab.set_network(:ok)
    wait(45s)
    expect tab.has_text(css("dialog"), "A kept player is in the way: Juha Rantanen")
    expect not tab.is_visible("Confirm") and on_field(mia).starts_with("L Juha")
  })
}

test "Keep here is refused from a screen that still shows the player where they were" {
  play(() => {
    sample = sample_club()
    (mia, juha) = (invited("Mia", :manager).0, sample.id_of("Rantanen"))
    tab = sample.boss.open_tab("/players/{juha}")
    tab.set_network(:late_request(5s))
    tab.click("Keep here")
    mia.send(keep(juha, :pitcher))
    mia.send(stop_keeping(juha, :pitcher))
    place(mia, sample.id_of("Kinnunen"), :pitcher)
    tab.set_network(:ok)
    expect becomes_true(10s, () => tab.screen().contains("Juha Rantanen isn't at pitcher now."))
    wait(10s)
    expect kept_on_field(mia) == ""
  })
}

test "a player who has just been moved isn't kept at a position that went unnoticed" {
  play(() => {
    sample = sample_club()
    (mia, onni) = (invited("Mia", :manager).0, sample.id_of("Hämäläinen"))
    tab = sample.boss.open_tab("/players/{onni}")
    place(mia, onni, :left_field)
    wait(3s)
    tab.click("Keep here")
    expect tab.screen().contains("has changed since") and kept_on_field(mia) == ""
    tab.click("Keep here")
    expect kept_on_field(mia) == "3K Onni"
  })
}
