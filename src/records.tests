import test_tabs { BrowserTab, css, open_tab }
import server/scenarios { becomes_true }
import ../share/seasons { during }
import ./entries
import ./helpers {
  Club, add_species, correct_to, editor, log_and_accept, log_for_review, log_sighting, new_club,
  report_on, retyping, seasons_of, take_back,
}
import ./main { play }
import ./review

with scenarios, test_tabs

fn is_turned_by(tab: BrowserTab, selector: Str, degrees: Str) -> Bool {
  tab.attribute(css(selector), "transform") is some(turn) and turn.starts_with("rotate({degrees}")
}

test "an entry shows its season, its sightings and its history" {
  play(() => {
    Club { ann, eve, swift } = new_club()
    for day in ["2025-06-01", "2026-06-01", "2026-09-09"] { _ = log_sighting(ann, swift, day) }
    log_and_accept(ann, eve, swift, "2026-04-21")
    eve.send(Server.review.mark_stray(log_for_review(ann, swift, "2025-12-01")))

    tab = open_tab("/guide")
    tab.click("Swift")
    expect tab.texts(css(".facts dd"))
      == ["Apr 21 – Aug 15", "May 1 – Aug 15", "Due in 51 days", "Sep 9, 2026"]
    expect tab.texts(css(".history strong")) == ["Extended to Apr 21 – Aug 15"]
    expect tab.is_visible("It was May 1 – Aug 15, until a sighting on Apr 21, 2026.")
    expect tab.texts(css(".history .muted")) == ["Mar 1, 2027"]
    expect ann.open_tab("/guide/{swift}").texts(css(".history .muted")) == ["Mar 1, 2027, by eve"]

    expect tab.texts(css(".figure")) == ["5"] and tab.count(css(".dot")) == 4
    expect tab.attribute(css(".dot.in_season"), "data-tip") == "Jun 1: 2 sightings. In season."
    expect tab.attribute(css(".dot.waiting"), "data-tip")
      == "Sep 9: 1 sighting. Waiting for review."
    expect is_turned_by(tab, ".dot.stray", "330") and is_turned_by(tab, ".dot.extended", "109.6")

    // An arc that isn't turned starts a quarter of the way round.
    expect tab.attribute(css(".grown .arc"), "stroke-dasharray") == "117 366"
    expect tab.attribute(css(".printed .arc"), "stroke-dasharray") == "107 366"
    expect is_turned_by(tab, ".grown .arc", "19.1") and is_turned_by(tab, ".printed .arc", "29.0")
  })
}

test "a visitor finds out when a species was seen, with only the keyboard" {
  play(() => {
    Club { ann, swift, .. } = new_club()
    for day in ["2026-06-01", "2026-09-09"] { _ = log_sighting(ann, swift, day) }
    tab = open_tab("/guide/{swift}")
    expect tab.is_visible("Days when it was seen")
    tab.press_in("Days when it was seen", "enter")
    expect tab.is_visible("Jun 1: 1 sighting. In season.")
  })
}

// The keyboard can't reach a part of a drawing, and one dot may lie under another.
test "all that the tips on the two wheels say is written out too" {
  play(() => {
    Club { ann, eve, swift } = new_club()
    for day in ["2025-06-01", "2026-06-01", "2025-04-21", "2025-12-01"] {
      _ = log_sighting(ann, swift, day)
    }

    log_and_accept(ann, eve, swift, "2026-04-21")
    eve.send(Server.review.mark_stray(log_for_review(ann, swift, "2026-12-01")))

    tab = open_tab("/?week_of=2027-06-01")
    card = tab.texts(css(".species-card h3, .species-card strong"))
    expect tab.attribute(css(".ring"), "data-tip") == card.join(", ")

    tab.visit("/guide/{swift}")
    expect tab.count(css(".dot")) == 5
    tips = [2, 3, 4, 5, 6].filter_map(n => tab.attribute(css(".dot:nth-of-type({n})"), "data-tip"))
    tab.click("Days when it was seen")
    expect tab.texts(css(".days-seen li")) == tips
  })
}

test "a season stays if its sighting is corrected or withdrawn, and the history says so" {
  play(() => {
    Club { ann, eve, swift } = new_club()
    (seen, wren) =
      (log_for_review(ann, swift, "2026-04-21"), add_species(eve, "Wren", "01-01..12-31"))
    grown = eve.send(Server.review.accept(seen, seasons_of(swift)))
    id = seen.value.sighting_id
    match each(0..3) {
      0 => take_back(ann, id)
      1 => correct_to(ann, id, report_on(swift, "2026-05-21"))
      else => correct_to(ann, id, report_on(wren, "2026-04-21"))
    }

    tab = open_tab("/guide/{swift}")
    expect seasons_of(swift) == grown
    expect tab.has_text(css(".history"), "Apr 21, 2026 that has since been corrected or withdrawn.")

    _ = eve.send(Server.entries.reprint(swift, retyping(grown, during("05-02..08-15"))))
    expect becomes_true(5s, () => tab.count(css(".history li")) == 2)
    expect tab.texts(css(".history strong"))[0] == "Reprinted as May 2 – Aug 15"
    expect tab.texts(css(".facts dt")) == ["Season", "Today", "Last seen"]
  })
}

test "a sighting that's corrected back is in the history again, but is no longer accepted" {
  play(() => {
    Club { ann, eve, swift } = new_club()
    seen = log_for_review(ann, swift, "2026-04-21")
    _ = eve.send(Server.review.accept(seen, seasons_of(swift)))
    for (day, status, ending) in [
      ("2026-04-21", "Extended the season", "."),
      ("2026-04-22", "In season", " that has since been corrected or withdrawn."),
      ("2026-04-21", "In season", "."),
    ] {
      correct_to(ann, seen.value.sighting_id, report_on(swift, day, place: "Weir"))
      tab = ann.open_tab("/guide/{swift}")
      expect tab.texts(css("td .badge")) == [status]
      expect tab.is_visible("It was May 1 – Aug 15, until a sighting on Apr 21, 2026{ending}")
      expect seasons_of(swift) == during("04-21..08-15")
    }
  })
}

test "a new entry has nothing to report, and a missing one says so" {
  play(() => {
    tab = open_tab("/guide/{add_species(editor("eve"), "Redwing", "10-05..03-01")}")
    expect tab.texts(css(".facts dd")) == ["Oct 5 – Mar 1", "In season", "Not yet"]
    expect tab.is_visible("It's still just as it was printed.")
    tab.visit("/guide/dodo")
    expect tab.is_visible("That species isn't in the guide.")
  })
}
