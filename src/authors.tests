// Telling apart two members who have the same name.
import test_tabs { css }
import server/scenarios
import ./entries { add_species, editor }
import ./main { play }
import ./people { invited }
import ./sightings { see }

with scenarios, test_tabs

test "an editor sees which Ann Reed it was: on the card, in the logbook and among the strays" {
  play(() => {
    (eve, _) = (editor("eve"), invited("ann", known_as: "Ann Reed"))
    (twin, _) = invited("twin", known_as: "Ann Reed")
    _ = see(twin, add_species(eve, "Swift", "05-01", "08-15"), "2026-04-10")
    tab = eve.open_tab("/review")
    expect tab.is_visible("Apr 10, 2026, by Ann Reed") and tab.is_visible("twin@example.com")
    tab.click("Mark as stray: Swift, Apr 10, 2026")
    tab.click("Strays")
    expect tab.has_text(css("td.member-cell"), "twin@example.com")
    tab.visit("/sightings?whose=club")
    expect tab.has_text(css("td.member-cell"), "twin@example.com")
  })
}
