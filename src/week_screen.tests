// How the week's screen reads. The tests that measure it run in Chromium.
import test_tabs { BrowserTab, css, open_tab }
import server/scenarios
import ./entries { editor }
import ./main { play }

with scenarios, test_tabs

// On a phone, the bar of links covers the bottom of the window.
fn shows_a_species(tab: BrowserTab) -> Bool {
  name = tab.bounding_boxes(css(".species-card h3"))[0]
  name.y >= 0.0 and name.y + name.height <= tab.bounding_box(css(".shell > header > nav")).y
}

test "on a phone, a visitor reads a species' name without scrolling" {
  set_time_limit(2m)
  play(() => {
    editor("eve").send(Server.entries.add_starter_guide())
    tab = open_tab("/?week_of=2026-05-04")
    tab.resize(390, 800)
    expect shows_a_species(tab)
  })
}

test "the week's wheel has a key" {
  play(() => {
    editor("eve").send(Server.entries.add_starter_guide())
    expect open_tab("/?week_of=2026-05-04").texts(css(".legend li"))
      == ["Flower", "Bird", "Insect", "Other animal", "That week"]
  })
}
