import test_tabs { BrowserTab, css, wait }
import server/scenarios
import ./club { decide, file_of, on_field, sample_club, sign }
import ./main { play }

with scenarios, test_tabs

fn impact(tab: BrowserTab) -> Text { tab.texts(css(".impact")).join("") }

test "each player's screen says what they mean for the field" {
  play(() => {
    sample = sample_club()
    tab = sample.sari.open_tab("/")
    cases = [
      (
        "Niemi",
        "Needed: fills third base",
        "With them, the field would go from 6 to 7 of 9. Joonas Virtanen would no longer be needed.",
      ),
      ("Lehtonen", "Needed: fills left field", "With them, the field would go from 6 to 7 of 9."),
      ("Laine", "Wouldn't fill another position", "With them, the field would stay at 6 of 9."),
      (
        "Peltola",
        "Out of talks",
        "With them, the field would go from 6 to 7 of 9. Samu Lehtonen would no longer be needed.",
      ),
      ("Rantanen", "Plays pitcher", "Without them, the field would stay at 6 of 9."),
      ("Kinnunen", "In reserve", "Without them, the field would stay at 6 of 9."),
      ("Salo", "Plays right shortstop", "Without them, the field would go from 6 to 5 of 9."),
    ]

    for (surname, heading, sentence) in cases {
      tab.visit("/players/{sample.id_of(surname)}")
      expect tab.texts(css(".fit h2")) == [heading] and impact(tab) == sentence
      expect not tab.is_visible("More decisions")
    }
  })
}

test "the manager records a signing, even if the reply is lost, and then releases the player" {
  play(() => {
    sample = sample_club()
    tab = sample.boss.open_tab("/players/{sample.id_of("Niemi")}")
    tab.click("Record signing")
    tab.set_network(:lost_reply(1))
    tab.click("Confirm")
    wait(45s)
    expect tab.is_visible("Plays catcher") and tab.texts(css(".spot"))[4] == "3V Eetu Mäkelä"

    tab.click("More decisions")
    tab.click("Release")
    tab.click("Confirm")
    expect tab.is_visible("Out of talks") and tab.texts(css(".spot"))[1] == "S Empty"
    expect tab.texts(css(".spot"))[4] == "3V Eetu Mäkelä"
  })
}

test "the manager is stopped if the gap is filled while they're being asked" {
  play(() => {
    sample = sample_club()
    niemi = sample.id_of("Niemi")
    tab = sample.boss.open_tab("/players/{niemi}")
    tab.click("Record signing")
    decide(sample.boss, sample.id_of("Virtanen"), :sign)
    wait(3s)
    tab.click("Confirm")
    expect tab.has_text(css("body"), "has changed since")
    expect file_of(sample.boss, niemi).card.standing is :prospect
  })
}

test "the manager is stopped from releasing a player whose cover goes while they're being asked" {
  play(() => {
    sample = sample_club()
    rantanen = sample.id_of("Rantanen")
    tab = sample.boss.open_tab("/players/{rantanen}")
    tab.click("More decisions")
    tab.click("Release")
    expect tab.has_text(css("dialog"), "Without them, the field would stay at 6 of 9.")
    decide(sample.boss, sample.id_of("Kinnunen"), :release)
    wait(3s)
    tab.click("Confirm")
    expect file_of(sample.boss, rantanen).card.standing is :signed
    expect tab.has_text(css("body"), "has changed since")
  })
}

test "a signed player's screen, and the question, show the changes that a release makes" {
  play(() => {
    sample = sample_club()
    joonas = sample.id_of("Virtanen")
    decide(sample.boss, joonas, :sign)
    _ = sign(sample.boss, "Pekka Aho", [:first_base])
    changes: List<Text> = [
      "Pekka Aho comes on at first base",
      "Eetu Mäkelä moves from first base to third base",
    ]
    expect sample.sari.open_tab("/players/{joonas}").texts(css(".changes li")) == changes

    tab = sample.boss.open_tab("/players/{joonas}")
    tab.click("More decisions")
    tab.click("Release")
    expect tab.has_text(css("dialog"), "would stay at 7 of 9. {changes[0]}. {changes[1]}.")
    tab.click("Confirm")
    expect on_field(sample.boss)
      == "L Juha, S Aleksi, 1V Pekka, 2V Lauri, 3V Eetu, 2P Miika, 2K Onni"
    expect not tab.has_text(css(".fit"), "eleas")

    tab.visit("/players/{sample.id_of("Kinnunen")}")
    expect tab.is_visible("Releasing them would move nobody.")
    tab.click("More decisions")
    tab.click("Release")
    expect tab.has_text(css("dialog"), "would stay at 7 of 9. Nobody would move.")
  })
}

test "the manager is stopped from a release that would no longer make the changes shown" {
  play(() => {
    sample = sample_club()
    _ = sign(sample.boss, "Pekka Aho", [:pitcher])
    rantanen = sample.id_of("Rantanen")
    tab = sample.boss.open_tab("/players/{rantanen}")
    tab.click("More decisions")
    tab.click("Release")
    expect tab.has_text(css("dialog"), "Topi Kinnunen comes on at pitcher.")
    decide(sample.boss, sample.id_of("Kinnunen"), :release)
    wait(each(0s, 3s))
    tab.click("Confirm")
    expect file_of(sample.boss, rantanen).card.standing is :signed
    expect tab.texts(css(".changes li")) == ["Pekka Aho comes on at pitcher"]
  })
}

test "the manager is stopped from signing a prospect who is renamed while they're being asked" {
  play(() => {
    sample = sample_club()
    niemi = sample.id_of("Niemi")
    tab = sample.boss.open_tab("/players/{niemi}")
    tab.click("Record signing")
    club.rename(sample.sari, niemi, "Ville Niemi")
    wait(3s)
    tab.click("Confirm")
    expect file_of(sample.boss, niemi).card.standing is :prospect
    expect tab.has_text(css("body"), "has changed since")
  })
}

test "a scout takes on a prospect, hands them to another, and that one gives them up" {
  play(() => {
    sample = sample_club()
    address = "/players/{sample.id_of("Järvinen")}"
    sari = sample.sari.open_tab(address)
    sari.click("Take on")
    sari.click("Change scout")
    sari.type("New scout", "Timo")
    sari.click("Hand over")
    expect sari.is_visible("These belong to Timo.") and not sari.is_visible("Change scout")

    timo = sample.timo.open_tab(address)
    timo.click("Change scout")
    timo.type("New scout", "Nobody, so any scout can take them on")
    timo.click("Hand over")
    expect timo.is_visible("Nobody is scouting this player.")
  })
}
