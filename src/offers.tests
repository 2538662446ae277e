import test_tabs { css, wait }
import server/scenarios
import ./account { manager }
import ./club { decide, enter, file_of, march, offer, sample_club }
import ./main { play }
import ./people { invited }

with scenarios

test "not even a player's own scout can make them an offer, or read one" {
  play(() => {
    (boss, (sari, _)) = (manager(), invited("sari"))
    aho = enter(sari, "Aho", [:pitcher])
    expect sari.send(offer(sari, aho, 900)) fails e and e.message == "Only the manager can do that."
    boss.send(offer(boss, aho, 900))
    expect file_of(sari, aho).card.standing is :offered
    expect sari.send(Server.offers.to_player(aho)) fails e and e.kind is :forbidden
  })
}

test "a scout can't turn an offer into one to someone else, by renaming their player" {
  play(() => {
    (boss, (sari, _)) = (manager(), invited("sari"))
    aho = enter(sari, "Aho", [:pitcher])
    boss.send(offer(boss, aho, 9_000))
    expect club.rename(sari, aho, "Berg") fails e and e.kind is :forbidden
    expect boss.send(Server.offers.book()).lines.map(it => it.name) == ["Aho"]
  })
}

test "an offer isn't made to someone who isn't a prospect, or with a day that has passed" {
  play(() => {
    boss = manager()
    aho = enter(boss, "Aho", [:pitcher])
    scenarios.wait(24h)
    expect boss.send(offer(boss, aho, 900, answer_by: march(1))) fails e
      and e.message == "That day has already passed."
    decide(boss, aho, each(:sign, :refuse, :drop))
    expect boss.send(offer(boss, aho, 900)) fails e
      and e.message == "This player is no longer a prospect."
  })
}

test "a signing can't accept terms that the manager hasn't seen" {
  play(() => {
    (boss, (deputy, _)) = (manager(), invited("deputy", :manager))
    aho = enter(boss, "Aho", [:pitcher])
    boss.send(offer(boss, aho, 900))
    signing = Server.decisions.record(Seen.of(file_of(boss, aho).status), :sign)
    deputy.send(offer(deputy, aho, 9_000))
    expect boss.send(signing) fails e and e.code == "changed_elsewhere"
  })
}

test "an offer that was withdrawn or refused isn't accepted by a later signing" {
  play(() => {
    boss = manager()
    aho = enter(boss, "Aho", [:pitcher])
    boss.send(offer(boss, aho, 900))
    decide(boss, aho, each(:withdraw, :refuse))
    if file_of(boss, aho).card.standing is :refused { decide(boss, aho, :reopen) }
    decide(boss, aho, :sign)
    expect boss.send(Server.offers.to_player(aho)).map(it => it.outcome) == [:closed]
  })
}

test "the manager makes an offer, raises it, and records the signing" with test_tabs {
  play(() => {
    boss = manager()
    tab = boss.open_tab("/players/{enter(boss, "Aho", [:pitcher])}")
    tab.click("Make an offer")
    tab.type("Pay for the season (€)", "-5")
    tab.click("Record offer")
    expect tab.is_visible("Enter whole euros, from 0 to 10,000,000.")
    tab.type("Pay for the season (€)", "4500")
    tab.type("Answer by", "2027-03-09")
    tab.click("Record offer")
    expect tab.is_visible("Offer out") and tab.is_visible("Needed: fills pitcher")

    tab.click("Revise the offer")
    expect tab.value("Pay for the season (€)") == "4500" and tab.value("Answer by") == "2027-03-09"
    tab.type("Pay for the season (€)", "5200")
    tab.type("Other terms", "A flat")
    tab.click("Record offer")
    expect tab.texts(css(".offers p")) == ["€5,200 A flat", "€4,500"]
    expect tab.texts(css(".offers .badge")) == ["Waiting", "Closed"]

    wait(1s)
    tab.click("Record signing")
    tab.click("Confirm")
    expect tab.texts(css(".offers .badge")) == ["Accepted", "Closed"]
  })
}

test "terms that weren't recorded are gone after Escape, Cancel or a reload" with test_tabs {
  play(() => {
    sample = sample_club()
    joonas = sample.id_of("Virtanen")
    tab = sample.boss.open_tab("/players/{joonas}")
    tab.click("Make an offer")
    tab.type("Pay for the season (€)", "4500")
    match each("Escape", "Cancel", "reload") {
      "Escape" => tab.press("escape")
      "Cancel" => tab.click("Cancel")
      else => tab.reload()
    }

    wait(1s)
    tab.click("Make an offer")
    expect tab.value("Pay for the season (€)") == ""
    expect sample.boss.send(Server.offers.to_player(joonas)).is_empty()
  })
}

test "a release closes the accepted offer, and signing again doesn't bring it back" with test_tabs {
  play(() => {
    sample = sample_club()
    (boss, joonas) = (sample.boss, sample.id_of("Virtanen"))
    boss.send(offer(boss, joonas, 4_500))
    decide(boss, joonas, :sign)
    tab = boss.open_tab("/offers")
    expect tab.texts(css(".stats dd")) == ["€4,500", "€0", "7 of 9", "7 of 9"]

    decide(boss, joonas, :release)
    wait(3s)
    expect tab.texts(css(".stats dd")) == ["€0", "€0", "6 of 9", "6 of 9"]
    expect tab.count(css(".player-name")) == 0

    decide(boss, joonas, :reopen)
    decide(boss, joonas, :sign)
    wait(3s)
    expect tab.texts(css(".stats dd")) == ["€0", "€0", "7 of 9", "7 of 9"]
    tab.visit("/players/{joonas}")
    expect tab.texts(css(".offers .badge")) == ["Closed"]
  })
}

test "the totals count only current offers, and two for one gap are pointed out" with test_tabs {
  play(() => {
    sample = sample_club()
    boss = sample.boss
    tab = boss.open_tab("/offers")
    expect tab.texts(css(".stats dd")) == ["€0", "€0", "6 of 9", "6 of 9"]
    expect tab.count(css(".alert")) == 0
    expect sample.sari.open_tab("/offers", browser: "hers")
      .is_visible("Only the manager can see that.")

    for (name, pay) in [("Niemi", 1), ("Niemi", 20), ("Laine", 300), ("Korhonen", 4_000)] {
      boss.send(offer(boss, sample.id_of(name), pay))
    }

    boss.send(offer(boss, sample.id_of("Virtanen"), 50_000, answer_by: march(1)))
    decide(boss, sample.id_of("Laine"), :refuse)
    decide(boss, sample.id_of("Korhonen"), :sign)
    wait(3s)
    expect tab.texts(css(".stats dd")) == ["€4,000", "€50,020", "7 of 9", "8 of 9"]
    expect tab.is_visible("If all accept, 2 signings would fill 1 more position.")
    expect tab.texts(css(".player-name")) == ["Joonas Virtanen", "Veeti Niemi", "Elias Korhonen"]
    expect tab.texts(css("td"))[..5] == ["Joonas Virtanen", "Waiting", "Mar 1, 2027", "", "€50,000"]
    expect tab.texts(css("td .badge")) == ["Waiting", "Waiting", "Accepted"]

    decide(boss, sample.id_of("Niemi"), :sign)
    wait(3s)
    expect tab.texts(css("td .badge")) == ["Waiting", "Not needed", "Accepted", "Accepted"]
  })
}

test "an offer whose day has passed is overdue, and can still be accepted" {
  play(() => {
    boss = manager()
    aho = enter(boss, "Aho", [:pitcher])
    boss.send(offer(boss, aho, 900, answer_by: march(1)))
    scenarios.wait(24h)
    expect boss.send(Server.offers.book()).lines.map(it => it.outcome) == [:overdue]
    decide(boss, aho, :sign)
    expect boss.send(Server.offers.book()).lines.map(it => it.outcome) == [:accepted]
  })
}

test "an offer is overdue from midnight in Finland" {
  play(() => {
    boss = manager()
    aho = enter(boss, "Aho", [:pitcher])
    boss.send(offer(boss, aho, 900, answer_by: march(1)))

    // It's then 23:30 in Helsinki.
    scenarios.wait(12h + 30m)
    expect boss.send(Server.offers.to_player(aho))[0].outcome is :waiting
    scenarios.wait(1h)
    expect boss.send(Server.offers.to_player(aho))[0].outcome is :overdue
  })
}
