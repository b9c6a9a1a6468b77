import test_tabs { BrowserTab, css, open_tab }
import server/scenarios
import ./account { joined }
import ./entries { add_species, editor, season_of }
import ./main { play }
import ./review { Club, new_club, sighted }
import ./sightings { see }

with scenarios, test_tabs

// Where a part of a year's bar starts, and how many days it spans.
pub fn bar(tab: BrowserTab, selector: Str) -> Text {
  rect = css(selector)
  "{tab.attribute(rect, "x") else "?"}+{tab.attribute(rect, "width") else "?"}"
}

test "the guide lists each species with its season and its count" {
  play(() => {
    Club { ann, eve, swift } = new_club()
    _ = add_species(eve, "Redwing", "10-05", "03-31")
    _ = add_species(eve, "Wren", "03-01", "02-29")
    _ = see(ann, swift, "2026-06-01")
    _ = eve.send(Server.review.accept(sighted(ann, swift, "2026-04-21"), season_of(swift)))
    tab = open_tab("/guide")
    expect tab.texts(css(".row-link")) == ["Redwing", "Swift", "Wren"]
    expect tab.texts(css("td.season-cell")) == ["Oct 5 – Mar 31", "Apr 21 – Aug 15", "All year"]
    expect tab.texts(css("td.count-cell")) == ["0", "2", "0"]

    tab.type(css("input[type=search]"), "swi")
    expect bar(tab, ".base rect") == "121+107" and bar(tab, ".added rect") == "111+117"
    expect tab.attribute(css(".mark"), "x1") == "60.5"
    tab.type(css("input[type=search]"), "redw")
    expect bar(tab, ".base rect:first-child") == "0+91"
      and bar(tab, ".base rect:last-child") == "278+88"
  })
}

test "an empty guide offers the starter guide, but only to an editor" {
  play(() => {
    member = joined("ann").open_tab("/guide")
    expect member.is_visible("The guide has no entries yet")
      and not member.is_visible("Load the starter guide")
    tab = editor("eve").open_tab("/guide")
    tab.click("Load the starter guide")
    expect tab.is_visible("25 species, and when to find them")
  })
}
