import test_tabs { BrowserTab, css, wait }
import unicode
import server/scenarios
import ../share/positions { Position }
import ./account { manager }
import ./club { enter, sample_club }
import ./main { play }
import ./people { invited }

with scenarios, test_tabs

test "the table starts with those who are needed, and can be filtered and searched" {
  play(() => {
    tab = sample_club().sari.open_tab("/players")
    names = tab.texts(css(".player-name"))
    expect names.size == 14 and names[13] == "Arttu Peltola"
    expect names[..4] == ["Veeti Niemi", "Samu Lehtonen", "Joonas Virtanen", "Elias Korhonen"]
    expect tab.count(css(".badge.needed")) == 4 and tab.count(css(".badge.success")) == 7
    rows = tab.texts(css("td")).chunks(7).map(cells => cells.join("|"))
    expect rows[0] == "Veeti Niemi|Kuusjoen Kiri|S|Needed|Prospect|Not contacted|Sari"
    expect rows[5] == "Niko Järvinen||2V 2P|Not needed|Prospect|Not contacted|Nobody"
    expect rows[6] == "Juha Rantanen||L|On the field|Signed||Manager"
    expect rows[12] == "Topi Kinnunen||L|Reserve|Signed||Manager"
    expect rows[13] == "Arttu Peltola|Lakeuden Veto|3K|Out of talks|Refused||Timo"

    // It's only Salo's second position, and he's found too.
    tab.visit("/players?filter=positions:second_base")
    expect tab.texts(css(".player-name")) == ["Niko Järvinen", "Lauri Heikkinen", "Miika Salo"]
    tab.visit("/players?search=harjun")
    expect tab.texts(css(".player-name")) == ["Samu Lehtonen", "Joonas Virtanen"]
  })
}

test "a position is found by its code, or its name in either language" {
  play(() => {
    tab = sample_club().sari.open_tab("/players")
    for typed in ["left field", "3K", "3k", "kolmoskoppari"] {
      expect search(tab, typed) == ["Onni Hämäläinen", "Arttu Peltola"]
    }

    expect search(tab, "2V") == ["Niko Järvinen", "Lauri Heikkinen", "Miika Salo"]
    expect search(tab, "harjun") == ["Samu Lehtonen", "Joonas Virtanen"]
  })
}

test "whatever a row of the table shows finds that player" {
  set_time_limit(2m)
  play(() => {
    tab = sample_club().sari.open_tab("/players")
    for cells in tab.texts(css("td")).chunks(7) {
      for cell in cells { expect search(tab, cell).has(cells[0]) }
    }
  })
}

test "each way of writing a position finds all who can play there, in any case" {
  set_time_limit(2m)
  play(() => {
    boss = manager()
    for i in 0..9 {
      _ = enter(boss, "No. {i}", [Position.all[i], Position.all[(i + 1) % 9]])
    }

    tab = boss.open_tab("/players")
    for i, position in Position.all {
      able: List<Text> = ["No. {i}", "No. {(i + 8) % 9}"]
      for word in [position.code, position.finnish, position.label] {
        for typed in [unicode.lower(word), unicode.upper(word)] {
          found = search(tab, typed)
          expect able.all(name => found.has(name))

          // One letter is in other words too, and an English name's words are in other positions'.
          if word.size > 1 and word != position.label { expect found.size == 2 }
        }
      }
    }
  })
}

fn search(tab: BrowserTab, typed: Str) -> List<Text> {
  tab.type(css("input[type=search]"), typed)
  wait(1s)
  tab.texts(css(".player-name"))
}

test "a coach sees an empty list, and no way to add to it" {
  play(() => {
    tab = invited("kai", :coach).0.open_tab("/players")
    expect tab.is_visible("Nobody has been entered yet.") and not tab.is_visible("Add a player")
  })
}

test "a scout enters a player, after being told that the first name they tried is taken" {
  play(() => {
    _ = enter(manager(), "Aho", [:pitcher])
    tab = invited("sari").0.open_tab("/players")
    tab.click("Add a player")
    tab.type("Name", "aho")
    tab.type("Best position", "Catcher (Sieppari)")
    tab.click("Pitcher")
    tab.click("Add player")
    expect tab.has_text(css(".field-error"), "Aho is already on the list.")

    tab.type("Name", "Berg")
    tab.click("Add player")
    expect tab.texts(css("h1")) == ["Berg"] and tab.texts(css(".code")) == ["S", "L"]
    expect tab.is_visible("Needed: fills catcher") and tab.is_visible("These belong to sari.")
  })
}
