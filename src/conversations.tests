import test_tabs { css, wait }
import server/scenarios { TestClient }
import ./account { manager }
import ./club { decide, enter, file_of, hand_over, history_of, march, offer, sample_club, talk }
import ./main { play }
import ./people { id_of, invited }
import ./scouts

with scenarios

test "only a player's scout logs a conversation, and only they and the manager read it" {
  play(() => {
    (boss, (sari, _)) = (manager(), invited("sari"))
    others = [invited("timo").0, invited("kai", :coach).0]
    aho = enter(sari, "Aho", [:pitcher])
    sari.send(talk(aho, "Wants a flat"))
    [logged] = boss.send(Server.conversations.list(aho)) else panic("not logged once")
    expect (logged.author, logged.summary) == ("sari", "Wants a flat")

    for other in others {
      expect other.send(Server.conversations.list(aho)) fails e and e.kind is :forbidden
      expect file_of(other, aho).card.interest is :keen
    }

    for other in others[..] + [boss] {
      expect other.send(talk(aho, "Hello")) fails e and e.kind is :forbidden
      expect other.send(Server.conversations.delete(aho, logged.id)) fails e
        and e.kind is :forbidden
    }
  })
}

test "a handover gives the conversations to the new scout, and takes them from the old one" {
  play(() => {
    ((sari, _), (timo, timo_id)) = (invited("sari"), invited("timo"))
    (aho, berg) = (enter(sari, "Aho", [:pitcher]), enter(sari, "Berg", [:catcher]))
    sari.send(talk(aho, "First"))
    sari.send(talk(berg, "About someone else"))
    hand_over(manager(), aho, timo_id)
    timo.send(talk(aho, "Second"))
    expect timo.send(Server.conversations.list(aho)).map(it => it.summary) == ["Second", "First"]
    expect sari.send(Server.conversations.list(aho)) fails e and e.kind is :forbidden
  })
}

fn may_not_delete(client: TestClient, player_id: Str, logged: Logged) -> Bool {
  client.send(Server.conversations.delete(player_id, logged.id)) catch e {
    return e.kind is :forbidden
  }

  false
}

test "a scout who takes on a prospect can't delete what the manager wrote" with test_tabs {
  play(() => {
    sample = sample_club()
    (boss, timo, niko) = (sample.boss, sample.timo, sample.id_of("Järvinen"))
    boss.send(Server.scouts.take_on(niko))
    boss.send(talk(niko, "First call"))
    hand_over(boss, niko, none)
    timo.send(Server.scouts.take_on(niko))
    timo.send(talk(niko, "Second call"))
    [second, first] = timo.send(Server.conversations.list(niko)) else panic("not logged twice")

    events = history_of(boss, niko)
    expect may_not_delete(timo, niko, first)
    expect may_not_delete(boss, niko, first) and may_not_delete(boss, niko, second)
    expect history_of(boss, niko) == events
    (his, bosses) = (timo.open_tab("/players/{niko}"), boss.open_tab("/players/{niko}"))
    deletable = css(".conversation:has(button) p")
    expect his.texts(css(".conversation p")) == ["Second call", "First call"]
    expect his.texts(deletable) == ["Second call"] and bosses.count(deletable) == 0

    hand_over(timo, niko, id_of(boss, "Manager"))
    wait(3s)
    expect bosses.texts(deletable) == ["First call"] and his.count(deletable) == 0
    expect may_not_delete(timo, niko, first) and may_not_delete(timo, niko, second)
    expect may_not_delete(boss, niko, second)

    bosses.click("Delete this conversation")
    bosses.click("Delete")
    expect bosses.texts(css(".conversation p")) == ["Second call"]
    expect boss.send(Server.conversations.delete(niko, first.id)) fails e and e.kind is :not_found
    expect history_of(boss, niko).size == events.size + 2
  })
}

test "a follow-up can't be on a day that has passed in Finland" {
  play(() => {
    boss = manager()
    aho = enter(boss, "Aho", [:pitcher])
    boss.send(talk(aho, "Today will do", follow_up: march(1)))

    // It's then 22:30 in UTC, and past midnight in Helsinki.
    scenarios.wait(13h + 30m)
    expect boss.send(talk(aho, "Too late", follow_up: march(1))) fails e
      and e.message == "That day has already passed."
  })
}

test "a conversation with no new date settles only a follow-up that was due" {
  play(() => {
    boss = manager()
    aho = enter(boss, "Aho", [:pitcher])
    boss.send(talk(aho, "Call back tonight", follow_up: march(1)))
    boss.send(talk(aho, "Called back"))
    expect file_of(boss, aho).card.follow_up is none

    boss.send(talk(aho, "Call back tomorrow", follow_up: march(2)))
    boss.send(talk(aho, "He sent a video"))
    expect file_of(boss, aho).card.follow_up == march(2)

    decide(boss, aho, :sign)
    expect file_of(boss, aho).card.follow_up is none
  })
}

test "deleting a conversation leaves the interest and the follow-up that it set" {
  play(() => {
    sample = sample_club()
    (sari, veeti) = (sample.sari, sample.id_of("Niemi"))
    sari.send(talk(veeti, "First", interest: :keen, follow_up: march(10)))
    sari.send(talk(veeti, "Second", interest: :cooling, follow_up: march(25)))
    sari.send(Server.conversations.delete(veeti, sari.send(Server.conversations.list(veeti))[0].id))
    expect sari.send(Server.conversations.list(veeti)).map(it => it.summary) == ["First"]
    card = file_of(sari, veeti).card
    expect card.interest is :cooling and card.follow_up == march(25)
  })
}

test "only a prospect has a follow-up" {
  play(() => {
    boss = manager()
    aho = enter(boss, "Aho", [:pitcher])
    boss.send(talk(aho, "Call back", follow_up: march(5)))
    boss.send(offer(boss, aho, 900))
    decide(boss, aho, :withdraw)
    expect file_of(boss, aho).card.follow_up == march(5)

    decide(boss, aho, each(:sign, :refuse, :drop))
    expect file_of(boss, aho).card.follow_up is none
    boss.send(talk(aho, "Call again", follow_up: march(6)))
    expect file_of(boss, aho).card.follow_up is none
  })
}

test "a scout logs a conversation once, whatever the network does, and deletes it" with test_tabs {
  play(() => {
    (sari, _) = invited("sari")
    tab = sari.open_tab("/players/{enter(sari, "Aho", [:pitcher])}")
    tab.type("What came up?", "Wants a flat")
    tab.type("How talks are going", "Cooling off")
    tab.type("Follow up on", "2027-02-28")
    tab.click("Log conversation")
    expect tab.texts(css(".field-error")) == ["That day has already passed."]

    tab.type("Follow up on", "2027-03-09")
    tab.set_network(each(:lost_request(1), :lost_reply(1), :repeat(5s)))
    tab.click("Log conversation")
    wait(45s)
    expect tab.texts(css(".conversation p")) == ["Wants a flat"]
    expect tab.texts(css(".status")) == ["Cooling off"]
      and tab.is_visible("Follow up on Mar 9, 2027")

    tab.click("Delete this conversation")
    tab.click("Delete")
    expect tab.is_visible("No conversations have been logged.")
  })
}

test "a follow-up that has left the screen doesn't keep a conversation from being logged"
    with test_tabs {
  play(() => {
    (sari, _) = invited("sari")
    aho = enter(sari, "Aho", [:pitcher])
    tab = sari.open_tab("/players/{aho}")
    tab.type("What came up?", "Wants a flat")
    tab.type("Follow up on", each("2027-02-28", "2027-03-09", ""))
    decide(manager(), aho, each(:sign, :refuse, :drop))
    wait(3s)
    tab.click("Log conversation")
    expect tab.texts(css(".conversation p")) == ["Wants a flat"]
  })
}

test "a conversation that's overtaken by a handover is refused, and its scout is told"
    with test_tabs {
  play(() => {
    (boss, (sari, _), (_, timo_id)) = (manager(), invited("sari"), invited("timo"))
    aho = enter(sari, "Aho", [:pitcher])
    sari.send(talk(aho, "Wants a flat"))
    tab = sari.open_tab("/players/{aho}")
    tab.type("What came up?", "Late news")
    tab.set_network(:late_request(2s))
    tab.click("Log conversation")
    hand_over(boss, aho, timo_id)
    wait(10s)
    expect tab.has_text(css("body"), "You aren't this player's scout.")
    expect tab.is_visible("These belong to timo.") and not tab.is_visible("Wants a flat")
    expect boss.send(Server.conversations.list(aho)).size == 1
  })
}
