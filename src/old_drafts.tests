// A half-typed form doesn't save over a change that it hasn't pointed out, however it was left.
import test_tabs { BrowserTab, css }
import server/scenarios { TestClient, wait }
import ../share/seasons { only }
import ./account { joined }
import ./entries { seasons_of }
import ./main { play }
import ./review { Club, new_club, sighted }
import ./sightings { correct_to, report_on }
import ./guide

with scenarios, test_tabs

type Way = link | reload

// `meanwhile` happens while the form is away, or just before the reload.
fn leave_and_return(tab: BrowserTab, way: Way, meanwhile: fn()) {
  if way is :link { tab.click("Field guide") }
  meanwhile()
  if way is :link { tab.back() } else { tab.reload() }
  wait(1s)
}

fn extend(club: Club, species_id: Str, day: Str) {
  seen = sighted(club.ann, species_id, day)
  _ = club.eve.send(Server.review.accept(seen, seasons_of(species_id)))
}

fn was_stopped(tab: BrowserTab) -> Bool {
  tab.texts(css(".form-error")).any(it => it.starts_with("That wasn't saved"))
}

// The text of each cell that `selector` finds in the Swift's sightings, as this reader gets them.
fn swift_cells(club: Club, reader: TestClient, selector: Str) -> List<Text> {
  reader.open_tab("/guide/{club.swift}", browser: "another").texts(css(selector))
}

test "a reprint that comes back after an extension is stopped once, and says what the season is" {
  play(() => {
    (club, way) = (new_club(), each(Way.all))
    tab = club.eve.open_tab("/guide/{club.swift}/edit")
    tab.type("Last month", "July")
    leave_and_return(tab, way, () => extend(club, club.swift, "2026-08-30"))
    if each(false, true) {
      leave_and_return(tab, way, () => {})
    }

    tab.click("Reprint")
    expect seasons_of(club.swift) == only("05-01", "08-30")
    expect was_stopped(tab) and tab.is_visible("The season is now May 1 – Aug 30.")
    expect swift_cells(club, club.ann, "td .badge") == ["Extended the season"]

    tab.type("Last day", "15")
    tab.click("Reprint")
    expect seasons_of(club.swift) == only("05-01", "07-15")
    expect not tab.screen().contains("The season is now")
    expect swift_cells(club, club.ann, "td .badge") == ["Waiting for review"]
  })
}

test "a reprint that comes back is saved at the first press, unless the season has changed" {
  play(() => {
    (club, is_extended) = (new_club(), each(false, true))
    tab = club.eve.open_tab("/guide/{club.swift}/edit")
    tab.type("First day", "10")
    leave_and_return(tab, :link, () => if is_extended { extend(club, club.swift, "2026-04-01") })
    tab.click("Reprint")
    expect seasons_of(club.swift) == only(if is_extended { "04-01" } else { "05-10" }, "08-15")
  })
}

test "a place that was typed as sensitive isn't shown because the box was unticked elsewhere" {
  play(() => {
    (club, bo) = (new_club(), joined("bo"))
    secret = report_on(club.swift, "2026-06-01", place: "Old barn", is_sensitive: true)
    id = club.ann.send(Server.sightings.log(secret))
    tab = club.ann.open_tab("/sightings/{id}")
    tab.type("Place (optional)", "Mill roof")
    unticked = report_on(club.swift, "2026-06-01", place: "Old barn")
    leave_and_return(tab, each(Way.all), () => correct_to(club.ann, id, unticked))
    tab.click("Save")
    expect club.ann.send(Server.sightings.own_report(id)) == unticked
    expect was_stopped(tab) and tab.value("Place (optional)") == "Mill roof"
    expect tab.is_visible("“This place is sensitive” changed while you were editing.")
    shown = swift_cells(club, bo, "td").join(" ")
    expect shown.contains("Old barn") and not shown.contains("Mill roof")

    tab.click("This place is sensitive")
    tab.click("Save")
    expect club.ann.send(Server.sightings.own_report(id)).place == "Mill roof"
    hidden = swift_cells(club, bo, "td").join(" ")
    expect not hidden.contains("Old barn") and not hidden.contains("Mill roof")
  })
}
