import test_tabs { BrowserTab, css, wait }
import server/scenarios
import ./account { manager }
import ./club { decide, on_field, place, sample_club, sign, talk }
import ./main { play }
import ./people { invited }

with scenarios, test_tabs

fn changes(tab: BrowserTab) -> List<Text> { tab.texts(css("dialog .changes li")) }

fn ask_to_place(tab: BrowserTab, player: Str, position: Str) {
  tab.type("Place a player", player)
  tab.click("Place at {position}")
}

test "the manager is asked before Topi is placed, and Cancel changes nothing" {
  play(() => {
    sample = sample_club()
    (tab, sari) = (sample.boss.open_tab("/"), sample.sari.open_tab("/"))
    ask_to_place(tab, "Topi Kinnunen (reserve)", "pitcher")
    expect changes(tab)
      == ["Topi Kinnunen comes on at pitcher", "Juha Rantanen goes to the reserve"]
    expect tab.texts(css("dialog .spot.new")) == ["L Topi Kinnunen"]
    expect tab.count(css(".emptied")) == 0
    tab.click("Cancel")
    expect tab.count(css("dialog")) == 0 and on_field(sample.boss).starts_with("L Juha")

    tab.click("Place at pitcher")
    tab.set_network(each(:ok, :lost_reply(1)))
    tab.click("Confirm")
    wait(45s)
    expect tab.count(css("dialog")) == 0
    expect sari.texts(css(".spot"))[0] == "L Topi Kinnunen"
    expect sari.texts(css(".reserves a")) == ["Juha Rantanen"]
    expect sari.is_visible("6 of 9 positions filled") and sari.count(css(".needed-card")) == 4
    sari.visit("/players/{sample.id_of("Kinnunen")}")
    expect sari.texts(css(".history span"))[..2]
      == ["Manager moved them from the reserve to pitcher", "Manager recorded their signing"]
  })
}

test "a scout and a coach have no controls for the lineup" {
  play(() => {
    sample = sample_club()
    for client in [copy sample.sari, invited("Kai", :coach).0] {
      for path in [Text("/"), "/players/{sample.id_of("Kinnunen")}"] {
        tab = client.open_tab(path)
        expect tab.count(css(".spot")) == 9
        expect not tab.screen().contains("Place a") and not tab.screen().contains("best position")
      }
    }
  })
}

test "a prospect's moves, What if and a signing all start from the chosen lineup" {
  play(() => {
    sample = sample_club()
    tab = sample.boss.open_tab("/players/{sample.id_of("Koskela")}")
    tab.click("Place at first base")
    expect changes(tab) == [
      "Aleksi Koskela moves from catcher to first base",
      "Eetu Mäkelä moves from first base to third base",
    ]
    expect tab.texts(css(".emptied")) == ["Catcher becomes empty."]
    expect tab.texts(css("dialog .spot.moved")) == ["1V Aleksi Koskela", "3V Eetu Mäkelä"]
    expect tab.is_visible("The field stays at 6 of 9.") and tab.count(css("dialog .arrow")) == 2
    tab.click("Confirm")
    expect tab.is_visible("Plays first base")

    tab.visit("/")
    expect tab.is_visible("6 of 9 positions filled")
    expect tab.texts(css(".spot.movable .disc")) == ["1V", "3V", "2K"]
    tab.click("Show on field: Veeti Niemi")
    expect tab.texts(css(".shown .steps li")) == ["Veeti Niemi takes catcher"]

    moves: List<Text> = [
      "Eetu Mäkelä moves from third base to first base",
      "Aleksi Koskela moves from first base to catcher",
    ]
    tab.click("Show on field: Joonas Virtanen")
    expect tab.texts(css(".shown .steps li")) == [Text("Joonas Virtanen takes third base")] + moves
    tab.visit("/plan")
    tab.click("Try Joonas Virtanen")
    expect tab.texts(css(".spot.new")) == ["3V Joonas Virtanen"]
    expect tab.texts(css(".steps li")) == moves.reversed()

    decide(sample.boss, sample.id_of("Virtanen"), :sign)
    expect on_field(sample.boss)
      == "L Juha, S Aleksi, 1V Eetu, 2V Lauri, 3V Joonas, 2P Miika, 2K Onni"
  })
}

test "there's nothing to confirm if a place is refused, or is theirs already" {
  play(() => {
    sample = sample_club()
    tab = sample.boss.open_tab("/players/{sample.id_of("Salo")}")
    tab.click("Place at right shortstop")
    expect tab.has_text(css("dialog"), "They already play there") and not tab.is_visible("Confirm")
    tab.click("Cancel")
    tab.click("Place at second base")
    expect tab.has_text(css("dialog"), "only 5 positions could be filled")
    expect not tab.is_visible("Confirm")

    decide(sample.boss, sample.id_of("Järvinen"), :sign)
    wait(3s)
    expect changes(tab) == [
      "Miika Salo moves from right shortstop to second base",
      "Niko Järvinen comes on at right shortstop",
      "Lauri Heikkinen goes to the reserve",
    ]

    decide(sample.boss, sample.id_of("Järvinen"), :release)
    wait(3s)
    expect changes(tab).is_empty() and not tab.is_visible("Confirm")

    tab.visit("/players/{sample.id_of("Virtanen")}")
    expect not tab.screen().contains("Place at")
  })
}

test "Field says what best positions would gain, and the button gains it" {
  play(() => {
    sample = sample_club()
    tab = sample.boss.open_tab("/")
    expect tab.texts(css(".gain")) == ["Best positions would gain nothing."]
    tab.click("Use best positions")
    expect tab.has_text(css("dialog"), "would gain nothing") and not tab.is_visible("Confirm")
    tab.press("escape")

    decide(sample.boss, sample.id_of("Lehtonen"), :sign)
    _ = sign(sample.boss, "Ville Aho", [:left_field])
    wait(3s)
    expect tab.texts(css(".gain")) == ["1 more could be at their best position."]
    tab.click("Use best positions")
    expect changes(tab)
      == ["Ville Aho comes on at left field", "Onni Hämäläinen goes to the reserve"]
    tab.click("Confirm")
    expect tab.texts(css(".spot"))[7..] == ["2K Samu Lehtonen", "3K Ville Aho"]
    expect tab.is_visible("7 of 9 positions filled")
    expect tab.texts(css(".gain")) == ["Best positions would gain nothing."]
  })
}

test "confirming is refused if another manager has changed what it would do" {
  play(() => {
    sample = sample_club()
    (pekka, mia) = (sign(sample.boss, "Pekka Aho", [:pitcher]), invited("Mia", :manager).0)
    tab = sample.boss.open_tab("/")
    ask_to_place(tab, "Topi Kinnunen (reserve)", "pitcher")

    // The page may or may not have heard of it.
    has_heard = each(true, false)
    if not has_heard { tab.set_network(:offline) }
    place(mia, pekka, :pitcher)
    if has_heard { wait(3s) } else { tab.set_network(:ok) }
    tab.click("Confirm")
    expect tab.has_text(css("dialog"), "has changed since")
    expect on_field(mia).starts_with("L Pekka")
    expect changes(tab) == ["Topi Kinnunen comes on at pitcher", "Pekka Aho goes to the reserve"]

    sample.sari.send(talk(sample.id_of("Niemi"), "Hello"))
    wait(3s)
    tab.click("Confirm")
    expect tab.count(css("dialog")) == 0 and on_field(mia).starts_with("L Topi")
  })
}

test "the keyboard can place a player, and ends up where it began" {
  play(() => {
    sample = sample_club()
    tab = sample.boss.open_tab("/")
    tab.focus("Use best positions")
    tab.press("tab")
    expect tab.is_focused("Place a player")
    tab.type("Place a player", "Topi Kinnunen (reserve)")
    for key in ["tab", "enter"] { tab.press(key) }
    expect tab.is_focused("Cancel")
    for key in ["tab", "enter"] { tab.press(key) }
    expect on_field(sample.boss).starts_with("L Topi") and tab.is_focused("Place at pitcher")
  })
}

test "there's no lineup to choose until someone has signed" {
  play(() => {
    expect not manager().open_tab("/").is_visible("Use best positions")
  })
}
