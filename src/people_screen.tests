import test_tabs { css }
import server/scenarios { TestClient }
import ./club { sample_club }
import ./main { play }
import ./people
import ./players

with scenarios, test_tabs

const question = css("dialog[open]")

fn players_of(boss: TestClient, scout: Text?) -> List<Text> {
  boss.send(Server.players.list()).filter(it => it.scout == scout).map(it => it.profile.name)
}

test "a scout keeps her players until the manager confirms that she's to lose them" {
  play(() => {
    boss = sample_club().boss
    (tab, everyone) = (boss.open_tab("/people"), boss.send(Server.people.list()))
    hers: List<Text> = ["Veeti Niemi", "Samu Lehtonen", "Roope Laine"]
    (choice, title, accept) = each(
      ("Make coach", "Make Sari a coach?", "Make them a coach"),
      ("Disable", "Disable Sari?", "Disable them"),
    )

    tab.click("Change sari@example.com")
    tab.click(choice)
    expect players_of(boss, "Sari") == hers
    expect tab.has_text(question, title)
    expect tab.has_text(question, "3 players would be left with no scout.")
    tab.click("Cancel")
    expect boss.send(Server.people.list()) == everyone and players_of(boss, "Sari") == hers

    tab.click("Change sari@example.com")
    tab.click(choice)
    tab.click(accept)
    sari = boss.send(Server.people.list())[1]
    expect (sari.role, sari.is_disabled)
      == if choice == "Disable" { (:scout, true) } else { (:coach, false) }
    expect players_of(boss, none) == hers + ["Niko Järvinen"]
  })
}
