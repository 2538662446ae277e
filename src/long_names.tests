// These need layout, so they run in Chromium.
import calls { Edit }
import test_tabs { BrowserTab, css }
import server/scenarios { TestClient }
import ./account { address_of, manager, UserName }
import ./club { decide, enter, hand_over, keep, offer, sample_club, sign, talk }
import ./main { play }
import ./people { invited }

with scenarios, test_tabs

test "a name of 60 W's fits a phone, on Field and on the player's own screen" {
  set_time_limit(2m)
  play(() => {
    sample = sample_club()
    id = enter(sample.sari, "W".repeat(60), [:third_base])
    tab = sample.sari.open_tab("/")
    tab.resize(390, 800)
    for has_signed in [false, true] {
      if has_signed { decide(sample.boss, id, :sign) }
      for path in [Text("/"), "/?show={id}", "/players/{id}"] {
        tab.visit(path)
        expect tab.has_text(css("main"), "W".repeat(60))
        expect not tab.overflows_horizontally(boxes)
      }
    }
  })
}

test "the question about the lineup fits a phone, with its buttons in view" {
  set_time_limit(2m)
  play(() => {
    sample = sample_club()
    tab = sample.boss.open_tab("/players/{sample.id_of("Koskela")}")
    height = each(800, 560)
    tab.resize(390, height)
    tab.click("Place at first base")
    expect not tab.overflows_horizontally(boxes)
    button = tab.bounding_box("Confirm")
    expect button.y + button.height <= F64(height)
  })
}

test "the question before an edit that ends a keeping fits a phone, with the longest names" {
  set_time_limit(2m)
  play(() => {
    sample = sample_club()
    (topi, onni) = (sample.id_of("Kinnunen"), sample.id_of("Hämäläinen"))
    club.rename(sample.boss, topi, longest(60, "1"))
    club.rename(sample.boss, onni, longest(60, "2"))
    sample.boss.send(keep(onni, :right_field))
    tab = sample.boss.open_tab("/players/{topi}/edit")
    tab.resize(390, 560)
    tab.click("Right field")
    tab.click("Save")
    expect tab.has_text(css("dialog"), "comes on") and not tab.overflows_horizontally(boxes)
    button = tab.bounding_box("Confirm")
    expect button.y + button.height <= 560.0
  })
}

test "a kept player's screen and Field fit a phone, with the longest name" {
  set_time_limit(2m)
  play(() => {
    sample = sample_club()
    (juha, lauri) = (sample.id_of("Rantanen"), sample.id_of("Heikkinen"))
    club.rename(sample.boss, lauri, "W".repeat(60))
    sample.boss.send(keep(juha, :pitcher))
    sample.boss.send(keep(lauri, :second_base))
    for client in [copy sample.boss, copy sample.sari] {
      tab = client.open_tab("/")
      tab.resize(390, 800)
      for path in [Text("/"), "/players/{juha}", "/players/{lauri}"] {
        tab.visit(path)
        expect tab.count(css(".spot .pin")) == 2 and not tab.overflows_horizontally(boxes)
      }
    }
  })
}

fn longest(size: Int, last: Str) -> Text { "W".repeat(size - 1) + last }

// Every name is as long and as wide as it may be, and each place that shows one has one to show.
// Returns the manager, and the id of a prospect who makes another player move.
fn club_of_long_names() -> (TestClient, Text) {
  (boss, (sari, _)) = (manager(), invited("sari"))
  _ = boss.send(Server.account.rename(Edit<UserName>.of("Manager", longest(100, "M"))))
  _ = sari.send(Server.account.rename(Edit<UserName>.of("sari", longest(100, "S"))))
  boss.send(Server.people.invite(longest(100, "G"), address_of("guest"), :manager))
  for last in ["1", "2"] { _ = sign(boss, longest(60, last), [:pitcher]) }
  _ = sign(boss, longest(60, "3"), [:catcher, :first_base])
  hand_over(boss, enter(boss, longest(60, "4"), [:pitcher], club: longest(60, "C")), none)
  _ = enter(boss, longest(60, "5"), [:first_base], club: longest(60, "C"))
  id = enter(sari, longest(60, "6"), [:catcher], club: longest(60, "C"))
  sari.send(talk(id, "Hello"))
  boss.send(offer(boss, id, 900))
  (boss, id)
}

// The look ends a list's other small lines with "…", so their text is wider than they are.
const boxes = css(
  "html, header, nav, main, section, article, form, dialog, h1, h2, p, li, td, .outcome, .row, .tag, .sender, small:not(.list small)"
)

test "the longest names stay within their boxes, on every screen and in every dialog" {
  set_time_limit(5m)
  play(() => {
    (boss, id) = club_of_long_names()
    tab = boss.open_tab("/")
    tab.resize(each(390, 700, 780, 1280), 800)
    player: Text = "/players/{id}"
    screens: List<Text> = [
      "/?show={id}",
      "/plan?picks={id}",
      "/players",
      "/players?filter=scout:{longest(100, "S")}",
      "/talks",
      "/offers",
      "/account",
      player,
    ]
    for path in screens {
      tab.visit(path)
      expect not tab.overflows_horizontally(boxes)
    }

    for button in ["Record signing", "Revise the offer", "Change scout"] {
      tab.click(button)
      expect not tab.overflows_horizontally(boxes)
      tab.click("Cancel")
    }

    tab.click("Edit")
    tab.type("Name", longest(60, "1"))
    tab.click("Save")
    expect tab.count(css(".field-error")) == 1 and not tab.overflows_horizontally(boxes)

    tab.visit("/")
    tab.type("Place a player", "{longest(60, "2")} (reserve)")
    tab.click("Place at pitcher")
    expect tab.count(css("dialog .changes li")) == 2 and not tab.overflows_horizontally(boxes)
    tab.click("Confirm")
    tab.click(css(".reserves a"))
    expect not tab.overflows_horizontally(boxes)
    tab.visit("/")
    tab.click(css(".spot a", text: longest(60, "2")))
    tab.click("More decisions")
    tab.click("Release")
    expect tab.has_text(css("dialog"), "comes on") and not tab.overflows_horizontally(boxes)

    tab.visit("/people")
    tab.click("Change sari@example.com")
    tab.click("Disable")
    expect not tab.overflows_horizontally(boxes)
  })
}
