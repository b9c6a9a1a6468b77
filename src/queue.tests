import test_tabs { css }
import server/scenarios { anonymous, kill, start, wait }
import ../share/season { date }
import ../share/seasons { during }
import ./helpers {
  Club, add_species, add_whimbrel, bar, correct_to, log_and_accept, log_for_review, log_sighting,
  new_club, report_on, seasons_of,
}
import ./main { play }
import ./records
import ./review

with scenarios, test_tabs

// ## What the cards say

test "an editor sees each proposal, and the rest follow when one is accepted" {
  play(() => {
    Club { ann, eve, swift } = new_club()
    for day in ["2026-04-21", "2026-06-01", "2026-04-25", "2026-04-18"] {
      _ = log_sighting(ann, swift, day)
    }

    _ = log_sighting(ann, add_species(eve, "Snowdrop", "01-20..03-05"), "2026-12-29")
    tab = eve.open_tab("/review")
    expect tab.texts(css("nav .badge")) == ["4"]
    expect tab.texts(css(".effect"))
      == [10, 6, 13, 22].map(it => "The season would start {it} days earlier")
    expect tab.texts(css(".case:last-child .seasons > span"))
      == ["Jan 20 – Mar 5", "Dec 29 – Mar 5"]
    expect bar(tab, ".case:first-child .base rect") == "121+107"
    expect bar(tab, ".case:first-child .added rect") == "111+117"

    tab.click("Accept extension for Swift, Apr 21, 2026")
    expect tab.is_visible("Swift: the season is now Apr 21 – Aug 15.")
    expect tab.texts(css(".seen")) == ["Apr 18, 2026, by ann", "Dec 29, 2026, by ann"]
    expect tab.is_visible("The season would start 3 days earlier")
      and tab.texts(css("nav .badge")) == ["2"]
  })
}

test "each card says which season would grow, and by how much" {
  play(() => {
    Club { ann, eve, .. } = new_club()
    id = add_whimbrel(eve)
    for day in ["09-05", "05-20", "08-11", "07-02", "07-03", "12-28"] {
      _ = log_sighting(ann, id, "2026-{day}")
    }

    tab = eve.open_tab("/review")
    expect tab.texts(css(".effect")) == [
      "The Mar 15 – May 15 season would end 5 days later",
      "The Aug 21 – Sep 30 season would start 10 days earlier",
      "The Mar 15 – May 15 season would end 48 days later",
      "The Aug 21 – Sep 30 season would start 49 days earlier",
      "The Mar 15 – May 15 season would start 77 days earlier",
    ]
    tab.click("Accept extension for Whimbrel, Dec 28, 2026")
    tab.click("Extend the season")
    expect tab.is_visible("Whimbrel: the seasons are now Aug 21 – Sep 30 and Dec 28 – May 15.")
  })
}

test "a card says that it joins two seasons, which stay two as printed" {
  play(() => {
    Club { ann, eve, .. } = new_club()
    _ = log_sighting(ann, add_species(eve, "Holly blue", "04-01..06-16 06-18..08-31"), "2026-06-17")
    week = ann.open_tab("/?week_of=2026-06-15")
    expect week.texts(css(".groups h2, .groups h3"))
      == ["Just beginning", "Holly blue", "In season", "Swift"]
    expect week.texts(css(".figure")) == ["2"]

    tab = eve.open_tab("/review")
    expect tab.texts(css(".effect")) == [
      "The Jun 18 – Aug 31 season would start 1 day earlier, which adds 1 day and joins two seasons into Apr 1 – Aug 31",
    ]
    tab.click("Accept extension for Holly blue, Jun 17, 2026")
    wait(3s)
    expect week.texts(css(".groups h2, .groups h3")) == ["In season", "Holly blue", "Swift"]
    week.click(css("h3 a", text: "Holly blue"))
    expect week.texts(css(".facts dt, .facts dd"))[..4]
      == ["Season", "Apr 1 – Aug 31", "As printed", "Apr 1 – Jun 16 and Jun 18 – Aug 31"]
  })
}

test "a long queue says how many more there are" {
  play(() => {
    Club { ann, eve, swift } = new_club()
    for day in date("2026-01-01").through(date("2026-02-01")) {
      _ = log_sighting(ann, swift, "{day}")
    }

    tab = eve.open_tab("/review")
    expect tab.count(css(".case")) == 30
      and tab.is_visible("2 more will appear as you decide on these.")
  })
}

test "only editors see the queue" {
  play(() => {
    tab = new_club().ann.open_tab("/review")
    expect tab.texts(css("header nav a")) == ["This week", "Field guide", "Sightings"]
    expect tab.texts(css("h1")) == ["You don't have permission to do that."]
    expect anonymous().send(Server.queue.count()) fails e and e.kind is :signed_out
  })
}

// ## Deciding

test "an editor marks a stray, reopens it, and confirms a long extension" {
  play(() => {
    Club { ann, eve, swift } = new_club()
    for day in ["2026-06-01", "2026-09-15"] { _ = log_sighting(ann, swift, day) }
    tab = eve.open_tab("/review")
    tab.click("Mark as stray: Swift, Sep 15, 2026")
    expect tab.is_visible("Nothing is waiting") and seasons_of(swift) == during("05-01..08-15")
    expect not ann.open_tab("/sightings").is_visible("Reopen Swift, Sep 15, 2026")

    tab.click("Strays")
    expect tab.texts(css("td.date-cell")) == ["Sep 15, 2026"]
    tab.click("Reopen Swift, Sep 15, 2026")
    tab.click("Waiting")
    tab.click("Accept extension for Swift, Sep 15, 2026")
    expect tab.is_visible("Add 31 days to the season?")
    tab.click("Cancel")
    expect seasons_of(swift) == during("05-01..08-15")
    tab.click("Accept extension for Swift, Sep 15, 2026")
    tab.click("Extend the season")
    expect seasons_of(swift) == during("05-01..09-15")
  })
}

test "an extension of just 30 days needs no confirmation, even to a season of one day" {
  play(() => {
    Club { ann, eve, .. } = new_club()
    mayfly = add_species(eve, "Mayfly", "06-01..06-01")
    _ = log_sighting(ann, mayfly, "2026-07-01")
    tab = eve.open_tab("/review")
    expect tab.texts(css(".seasons > span")) == ["Jun 1", "Jun 1 – Jul 1"]
    expect tab.is_visible("The season would end 30 days later")
    tab.click("Accept extension for Mayfly, Jul 1, 2026")
    expect seasons_of(mayfly) == during("06-01..07-01")
  })
}

test "an extension whose reply is lost is saved once, and outlasts a restart" {
  play(() => {
    Club { ann, eve, swift } = new_club()
    _ = log_sighting(ann, swift, "2026-04-21")
    tab = eve.open_tab("/review")
    tab.set_network(:lost_reply(1))
    tab.click("Accept extension for Swift, Apr 21, 2026")
    kill()
    start([])
    wait(45s)
    expect tab.is_visible("Nothing is waiting") and seasons_of(swift) == during("04-21..08-15")
    expect ann.send(Server.records.of_species(swift)).history.size == 1
  })
}

// ## When something changes under the screen

test "an acceptance that arrives late keeps what another editor has added" {
  play(() => {
    Club { ann, eve, swift } = new_club()
    (_, late) = (log_sighting(ann, swift, "2026-04-21"), log_for_review(ann, swift, "2026-08-30"))
    tab = eve.open_tab("/review")
    tab.set_network(:late_request(2s))
    tab.click("Accept extension for Swift, Apr 21, 2026")
    expect eve.send(Server.review.accept(late, seasons_of(swift))) == during("05-01..08-30")
    wait(3s)
    expect tab.is_visible("Swift: the season is now Apr 21 – Aug 30.")
  })
}

test "an editor is stopped once if the date changes in front of them" {
  play(() => {
    Club { ann, eve, swift } = new_club()
    id = log_sighting(ann, swift, "2026-04-29")
    tab = eve.open_tab("/review")
    correct_to(ann, id, report_on(swift, "2026-04-09"))
    wait(3s)
    tab.click("Accept extension for Swift, Apr 9, 2026")
    expect tab.has_text(css("body"), "has changed since")
      and seasons_of(swift) == during("05-01..08-15")
    tab.click("Accept extension for Swift, Apr 9, 2026")
    expect seasons_of(swift) == during("04-09..08-15")
  })
}

test "a confirmation doesn't accept an extension other than the one that it asked about" {
  play(() => {
    Club { ann, eve, swift } = new_club()
    _ = log_sighting(ann, swift, "2027-01-10")
    tab = eve.open_tab("/review")
    tab.click("Accept extension for Swift, Jan 10, 2027")
    log_and_accept(ann, eve, swift, "2026-12-01")
    grown = seasons_of(swift)
    wait(3s)
    tab.click("Extend the season")
    expect tab.has_text(css("body"), "needs a different extension") and seasons_of(swift) == grown
  })
}

test "a confirmation is called off if another editor marks the sighting as a stray" {
  play(() => {
    Club { ann, eve, swift } = new_club()
    seen = log_for_review(ann, swift, "2027-01-10")
    tab = eve.open_tab("/review")
    tab.click("Accept extension for Swift, Jan 10, 2027")
    eve.send(Server.review.mark_stray(seen))
    wait(3s)
    expect tab.has_text(css("body"), "This page changed before you could answer")
    expect seasons_of(swift) == during("05-01..08-15")
  })
}
