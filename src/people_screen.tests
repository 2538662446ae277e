import test_tabs { css, wait }
import server/scenarios { TestClient }
import ../share/roles { Role }
import ./account { address_of, manager }
import ./club { decide, enter, sample_club, sign }
import ./earlier_release { Invitee, play_after_upgrade }
import ./main { play }
import ./people { invited }
import ./players

with scenarios, test_tabs

const question = css("dialog[open]")

fn players_of(boss: TestClient, scout: Text?) -> List<Text> {
  boss.send(Server.players.list()).filter(it => it.scout == scout).map(it => it.profile.name)
}

test "a scout keeps her players until the manager confirms that she's to lose them" {
  play(() => {
    boss = sample_club().boss
    (tab, everyone) = (boss.open_tab("/people"), boss.send(Server.people.list()))
    hers: List<Text> = ["Veeti Niemi", "Samu Lehtonen", "Roope Laine"]
    (choice, title, accept) = each(
      ("Make coach", "Make Sari a coach?", "Make them a coach"),
      ("Disable", "Disable Sari?", "Disable them"),
    )

    tab.click("Change sari@example.com")
    tab.click(choice)
    expect players_of(boss, "Sari") == hers
    expect tab.has_text(question, title)
    expect tab.has_text(question, "3 players would be left with no scout.")
    tab.click("Cancel")
    expect boss.send(Server.people.list()) == everyone and players_of(boss, "Sari") == hers

    tab.click("Change sari@example.com")
    tab.click(choice)
    tab.click(accept)
    sari = boss.send(Server.people.list())[1]
    expect (sari.role, sari.is_disabled)
      == if choice == "Disable" { (:scout, true) } else { (:coach, false) }
    expect players_of(boss, none) == hers + ["Niko Järvinen"]
  })
}

test "the question counts a manager's invitations, and keeps up while it's open" {
  play(() => {
    (boss, (mia, _)) = (sample_club().boss, invited("Mia", :manager))
    mia.send(Server.people.invite("Spare", address_of("Spare"), :manager))
    boss.send(Server.people.invite("Leena", address_of("Leena"), :scout))
    tab = boss.open_tab("/people")
    tab.click("Change mia@example.com")
    tab.click("Disable")
    expect tab.texts(css("dialog p")) == ["1 invitation would be withdrawn."]
    expect tab.is_focused("Cancel")

    mia.send(Server.people.invite("Kai", address_of("Kai"), :coach))
    _ = sign(mia, "Aho", [:pitcher])
    wait(3s)
    expect tab.texts(css("dialog p")) == [
      "1 player would be left with no scout. Undoing this won't give the players back.",
      "2 invitations would be withdrawn.",
    ]

    tab.click("Disable them")
    expect tab.count(question) == 0 and tab.texts(css(".sender")) == ["Invited by Manager"]
    tab.click("Change mia@example.com")
    tab.click("Enable")
    expect not boss.send(Server.people.list()).any(it => it.is_disabled)
  })
}

test "the question counts an invitation that has no known sender" {
  play_after_upgrade([Invitee { login: "Ulla", name: "Ulla" }], _ => {
    _ = invited("Mia", :manager)
    tab = manager().open_tab("/people")
    tab.click("Change mia@example.com")
    tab.click("Make scout")
    expect tab.texts(css("dialog p")) == ["1 invitation would be withdrawn."]
    tab.press("escape")
    expect tab.count(question) == 0 and tab.is_visible("Sender not known")
  })
}

type Choice = make(Role) | disable

// Whether each of their players is still a prospect.
type Squad = List<Bool> where it.size <= 3
type Few = Int where 0 <= it <= 2

test "whatever takes something from a person asks first, and says just what then happens" (
  squad: Squad,
  sent: Few,
) {
  set_time_limit(5m)
  role = each(Role.all)
  choice = each(Choice.disable, :make(:coach), :make(:scout))
  if choice is :make(new_role) and new_role.rank() >= role.rank() { return }
  play(() => {
    (boss, (mia, _)) = (manager(), invited("Mia", role))
    _ = enter(boss, "Someone else's", [:pitcher])
    boss.send(Server.people.invite("Leena", address_of("Leena"), :scout))
    for i, is_prospect in squad {
      if role is :coach { break }
      id = enter(mia, "Player {i}", [:catcher])
      if not is_prospect {
        decide(boss, id, if i == 0 { :sign } else { :refuse })
      }
    }

    for i in 0..sent {
      if role is :manager {
        mia.send(Server.people.invite("Guest {i}", address_of("guest{i}"), :coach))
      }
    }

    (tab, everyone) = (boss.open_tab("/people"), boss.send(Server.people.list()))
    tab.click("Change mia@example.com")
    tab.click(if choice is :make(new_role) { "Make {new_role.name}" } else { "Disable" })
    expect boss.send(Server.people.list()) == everyone and tab.has_text(question, "Mia")
    asked = tab.texts(question)[0]
    tab.click(
      if choice is :make(new_role) { "Make them a {new_role.name}" } else { "Disable them" }
    )

    after = boss.send(Server.people.list())
    freed = boss.send(Server.players.list()).filter(it => it.scout is none)
    expect after[1] != everyone[1]
    expect count_in(asked, "player", "would be left with no scout.") == freed.size
    expect count_in(asked, "invitation", "would be withdrawn.") == everyone.size - after.size
    expect asked.contains("Undoing this won't give the players back.") == not freed.is_empty()
    expect asked.contains(
      "Any scout could then take on the prospects and read their conversations."
    ) == freed.any(it => it.standing.is_open())
  })
}

// The number that a sentence of the question begins with, or 0 if it has no such sentence.
fn count_in(asked: Str, noun: Str, ending: Str) -> Int {
  if not asked.contains(ending) { return 0 }
  [1, 2, 3].first_where(n => asked.contains("{n.with_noun(noun, "{noun}s")} {ending}"))
    else panic("it gives no number")
}
