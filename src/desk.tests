import test_tabs { BrowserTab, css, wait }
import server/scenarios
import ./club { decide, march, sample_club, talk }
import ./main { play }
import ./scouts

with scenarios, test_tabs

fn lanes(tab: BrowserTab) -> List<Text> {
  ["due", "later", "unplanned", "unclaimed"].map(
    id => tab.texts(css("#{id} .player-name")).join(", ")
  )
}

test "a scout's prospects are sorted by follow-up, and come due as the days pass" {
  play(() => {
    sample = sample_club()
    sample.sari.send(talk(sample.id_of("Niemi"), "Hello", follow_up: march(2)))
    sample.sari.send(talk(sample.id_of("Laine"), "Hello", follow_up: march(1)))
    tab = sample.sari.open_tab("/talks")
    expect lanes(tab) == ["Roope Laine", "Veeti Niemi", "Samu Lehtonen", "Niko Järvinen"]
    expect tab.count(css("#due .needed")) == 0 and tab.count(css(".needed")) == 2

    tab.close()
    decide(sample.boss, sample.id_of("Lehtonen"), :sign)
    wait(24h)
    expect lanes(sample.sari.open_tab("/talks"))
      == ["Roope Laine, Veeti Niemi", "", "", "Niko Järvinen"]
  })
}

test "a scout who is just beaten to a prospect is told so" {
  play(() => {
    sample = sample_club()
    tab = sample.sari.open_tab("/talks")
    tab.set_network(:late_request(2s))
    tab.click("Take on Niko Järvinen")
    sample.timo.send(Server.scouts.take_on(sample.id_of("Järvinen")))
    wait(10s)
    expect tab.has_text(css("body"), "Another scout has already taken them on.")
    expect lanes(tab) == ["", "", "Veeti Niemi, Samu Lehtonen, Roope Laine", ""]
  })
}
