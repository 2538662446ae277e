// These need layout, so they run in Chromium.
import test_tabs { BrowserTab, css }
import server/scenarios
import ./club { decide, enter, sample_club }
import ./main { play }

with scenarios, test_tabs

test "a name of 60 W's fits a phone, on Field and on the player's own screen" {
  set_time_limit(2m)
  play(() => {
    sample = sample_club()
    id = enter(sample.sari, "W".repeat(60), [:third_base])
    tab = sample.sari.open_tab("/")
    tab.resize(390, 800)
    for has_signed in [false, true] {
      if has_signed { decide(sample.boss, id, :sign) }
      for path in [Text("/"), "/?show={id}", "/players/{id}"] {
        tab.visit(path)
        expect tab.has_text(css("main"), "W".repeat(60))
        expect not tab.overflows_horizontally(
          css("html, h1, .card, .steps li, .tag, [role=status]")
        )
      }
    }
  })
}
