import test_tabs { css, open_tab }
import server/scenarios { becomes_true, wait }
import ../share/season { date }
import ../share/sighting { Report }
import ./helpers {
  Club, add_species, correct_to, joined, log_and_accept, log_for_review, log_sighting, new_club,
  report_on,
}
import ./main { play }
import ./review
import ./sightings

with scenarios, test_tabs

test "each table has just its own sightings, latest first, with their statuses" {
  play(() => {
    Club { ann, eve, swift } = new_club()
    _ = log_sighting(eve, swift, "2026-06-01")
    _ = log_sighting(ann, add_species(eve, "Redwing", "10-05..03-31"), "2026-09-09")
    log_and_accept(ann, eve, swift, "2026-04-21")
    eve.send(Server.review.mark_stray(log_for_review(ann, swift, "2026-12-01")))

    tab = ann.open_tab("/sightings")
    expect tab.texts(css("td .badge")) == ["Stray", "Waiting for review", "Extended the season"]
    tab.click("The whole club's")
    expect tab.texts(css("td.member-cell")) == ["ann", "ann", "eve", "ann"]
    expect tab.is_visible("Correct Swift, Dec 1, 2026")
      and not tab.is_visible("Correct Swift, Jun 1, 2026")
    tab.click("Species")
    expect tab.texts(css(".species-link")) == ["Redwing", "Swift", "Swift", "Swift"]
    tab.visit("/guide/{swift}")
    expect tab.texts(css("td.date-cell")) == ["Dec 1, 2026", "Jun 1, 2026", "Apr 21, 2026"]

    expect ann.send(Server.logbook.page(:strays, Query {})).rows.map(it => it.date)
      == [date("2026-12-01")]
    waiting = Query {}.with_filter_value("status", "waiting")
    expect ann.send(Server.logbook.page(:everyone, waiting)).rows.map(it => it.species)
      == ["Redwing"]
  })
}

test "the second page starts where the first one ends" {
  play(() => {
    Club { ann, swift, .. } = new_club()
    tab = ann.open_tab("/sightings")
    expect tab.has_text(css("main"), "You haven't logged a sighting yet.")
    for day in date("2026-06-01").through(date("2026-06-27")) {
      _ = log_sighting(ann, swift, "{day}")
    }

    wait(3s)
    expect tab.texts(css("td.date-cell")).last() == "Jun 3, 2026"
    tab.click("Next page")
    expect tab.texts(css("td.date-cell")) == ["Jun 2, 2026", "Jun 1, 2026"]
  })
}

test "a sensitive place is shown and found only for its author and the editors" {
  play(() => {
    Club { ann, eve, swift } = new_club()
    _ = ann.send(
      Server.sightings.log(report_on(swift, "2026-06-01", place: "Belfry", is_sensitive: true))
    )
    for (reader, is_trusted) in [(ann, true), (eve, true), (joined("bo"), false)] {
      tab = reader.open_tab("/sightings?whose=club")
      expect tab.is_visible("Sensitive") and tab.has_text(css("table"), "Belfry") == is_trusted
      tab.type(css("input[type=search]"), "BELF swift")
      wait(1s)
      expect tab.is_visible("Jun 1, 2026") == is_trusted
    }

    expect open_tab("/sightings").is_visible("Create an account")
  })
}

test "a stray stays one until its date is corrected, or the season grows over it" {
  play(() => {
    Club { ann, eve, swift } = new_club()
    (first, second) =
      (log_for_review(ann, swift, "2026-09-10"), log_for_review(ann, swift, "2026-11-01"))
    for seen in [copy first, copy second] { eve.send(Server.review.mark_stray(seen)) }
    correct_to(ann, second.value.sighting_id, report_on(swift, "2026-11-01", place: "Weir"))
    tab = ann.open_tab("/sightings")
    expect tab.texts(css("td .badge")) == ["Stray", "Stray"]

    correct_to(ann, second.value.sighting_id, report_on(swift, "2026-11-02"))
    log_and_accept(eve, eve, swift, "2026-09-15")
    expect becomes_true(
      5s,
      () => tab.texts(css("td .badge")) == ["Waiting for review", "In season"],
    )
  })
}

test "a search, a filter or an order that's far longer than any on the page is refused" {
  play(() => {
    (ann, long) = (joined("ann"), List.filled_by(2_000, i => "status:{i}").join(","))
    for query in [Query { search: long }, Query { filter: long }, Query { sort: long }] {
      expect ann.post_call(Server.logbook.page(:everyone, query)).status() == 400
    }
  })
}

test "a search for the longest note finds it, and a longer one is explained" {
  play(() => {
    Club { ann, swift, .. } = new_club()
    note = "é".repeat(500)
    _ = ann.send(Server.sightings.log(Report { ..report_on(swift, "2026-06-01"), note }))
    tab = ann.open_tab("/sightings")
    tab.type(css("input[type=search]"), "{note}s")
    wait(1s)
    expect tab.has_text(css("body"), "That search is too long.")
    tab.type(css("input[type=search]"), note)
    wait(1s)
    expect tab.texts(css("td.date-cell")) == ["Jun 1, 2026"]
  })
}
