// Telling apart two members who have the same name.
import test_tabs { css }
import extra/data_table { Query }
import server/scenarios { anonymous, becomes_true }
import ./helpers {
  Club, add_species, editor, joined, joined_by_invitation, log_for_review, log_sighting, new_club,
  signed_in,
}
import ./main { play }
import ./people
import ./review
import ./logbook

with scenarios, test_tabs

test "an editor sees which Ann Reed it was: on the card, in the logbook and among the strays" {
  play(() => {
    (eve, _) = (editor("eve"), joined_by_invitation("ann", known_as: "Ann Reed"))
    (twin, _) = joined_by_invitation("twin", known_as: "Ann Reed")
    _ = log_sighting(twin, add_species(eve, "Swift", "05-01..08-15"), "2026-04-10")
    tab = eve.open_tab("/review")
    expect tab.is_visible("Apr 10, 2026, by Ann Reed") and tab.is_visible("twin@example.com")
    tab.click("Mark as stray: Swift, Apr 10, 2026")
    tab.click("Strays")
    expect tab.has_text(css("td.member-cell"), "twin@example.com")
    tab.visit("/sightings?whose=club")
    expect tab.has_text(css("td.member-cell"), "twin@example.com")
  })
}

// Add each new screen that says who logged a sighting.
const screens: List<Text> = ["/review", "/review?pile=strays", "/sightings?whose=club", "/guide/ID"]

test "each sighting has its own account's address for an editor, and none for anyone else" {
  set_time_limit(2m)
  play(() => {
    eve = editor("eve")
    swift = add_species(eve, "Swift", "05-01..08-15")

    // A sighting's year tells whose it is.
    authors = [("ann", 2025), ("twin", 2026)]
    for (name, year) in authors {
      (member, _) = joined_by_invitation(name, known_as: "Ann Reed")
      _ = log_sighting(member, swift, "{year}-04-10")
      eve.send(Server.review.mark_stray(log_for_review(member, swift, "{year}-12-25")))
    }

    address = each(screens).replace("ID", swift)
    for staff in [copy eve, signed_in("admin")] {
      shown = staff.open_tab(address).texts(css(".case, tbody tr"))
      expect shown.size >= 2
      for (name, year) in authors {
        expect shown.all(it => it.contains("{name}@example.com") == it.contains(", {year}"))
      }

      for search in ["twin@example.com", "twin"] {
        expect staff.send(Server.logbook.page(:everyone, Query { search })).total == 0
      }
    }

    for outsider in [joined("bob"), signed_in("ann"), anonymous()] {
      expect not outsider.open_tab(address).received_text().contains("twin@example.com")
    }
  })
}

test "an open logbook gets a new sighting's address, and drops it when its editor is demoted" {
  play(() => {
    (Club { ann, swift, .. }, (flo, flo_id)) = (new_club(), joined_by_invitation("flo", :editor))
    tab = flo.open_tab("/sightings?whose=club")
    _ = log_sighting(ann, swift, "2026-04-10")
    expect becomes_true(5s, () => tab.is_visible("ann@example.com"))
    _ = signed_in("admin").send(Server.people.set_role(flo_id, :member))
    expect becomes_true(5s, () => tab.texts(css("td.member-cell")) == ["ann"])
  })
}
