// The button "Accept small extensions", through the page.
import calls { Seen }
import test_tabs { BrowserTab, css, open_tab }
import server/scenarios { anonymous, becomes_true, kill, start, wait }
import ../share/seasons { during }
import ./helpers {
  Club, accept_small, add_species, add_whimbrel, disable_and_hide, editor, joined_by_invitation,
  log_each_in_2026, log_for_review, new_club, seasons_of,
}
import ./main { play }
import ./queue
import ./records
import ./review
import ./small_extensions

with scenarios, test_tabs

fn press_and_confirm(tab: BrowserTab, count: Int) {
  tab.click("Accept small extensions ({count})")
  tab.click("Extend the seasons")
}

test "7 days are small and 8 aren't, and canceling changes nothing" {
  play(() => {
    Club { ann, eve, swift } = new_club()
    log_each_in_2026(ann, swift, ["04-24", "08-23"])
    tab = eve.open_tab("/review")
    tab.click("Accept small extensions (1)")
    expect tab.is_visible("This covers 1 sighting. No extension adds more than 7 days.")
    if each(true, false) { tab.click("Cancel") } else { tab.press("escape") }
    expect seasons_of(swift) == during("05-01..08-15") and tab.count(css(".case")) == 2

    press_and_confirm(tab, 1)
    expect seasons_of(swift) == during("04-24..08-15")
    expect tab.is_visible("1 extension was made, and 1 sighting is still waiting.")
    expect tab.texts(css(".seen")) == ["Aug 23, 2026, by ann"]
    expect not tab.screen().contains("Accept small")
  })
}

test "each extension has its own line and status, which outlast a restart" {
  play(() => {
    Club { ann, eve, swift } = new_club()
    log_each_in_2026(ann, swift, ["04-28", "04-25", "04-27", "08-18"])
    tab = eve.open_tab("/review")
    press_and_confirm(tab, 4)
    expect tab.is_visible("3 extensions were made, and 0 sightings are still waiting.")
    expect tab.is_visible("Nothing is waiting")
    if each(false, true) {
      kill()
      start([])
    }

    tab.visit("/guide/{swift}")
    expect tab.texts(css(".history strong, .history small")) == [
      "Extended to Apr 25 – Aug 18",
      "It was Apr 25 – Aug 15, until a sighting on Aug 18, 2026.",
      "Extended to Apr 25 – Aug 15",
      "It was Apr 28 – Aug 15, until a sighting on Apr 25, 2026.",
      "Extended to Apr 28 – Aug 15",
      "It was May 1 – Aug 15, until a sighting on Apr 28, 2026.",
    ]
    expect tab.texts(css(".history .muted")).count(it => it.ends_with(", by eve")) == 3
    expect tab.texts(css("td.date-cell"))
      == ["Aug 18", "Apr 28", "Apr 27", "Apr 25"].map(it => "{it}, 2026")
    expect tab.texts(css("td .badge"))
      == ["Extended the season", "Extended the season", "In season", "Extended the season"]
    expect tab.texts(css(".facts dd"))[..2] == ["Apr 25 – Aug 18", "May 1 – Aug 15"]
  })
}

test "a sighting that only becomes small through a press waits for the next" {
  play(() => {
    Club { ann, eve, swift } = new_club()
    log_each_in_2026(ann, swift, ["04-25", "04-19"])
    tab = eve.open_tab("/review")
    press_and_confirm(tab, 1)
    expect seasons_of(swift) == during("04-25..08-15")
    expect tab.texts(css(".effect")) == ["The season would start 6 days earlier"]
    press_and_confirm(tab, 1)
    expect seasons_of(swift) == during("04-19..08-15")
  })
}

test "on a phone, one press extends two seasons, crosses New Year and fills a gap" {
  set_time_limit(3m)
  play(() => {
    Club { ann, eve, .. } = new_club()
    (whimbrel, snowdrop) = (add_whimbrel(eve), add_species(eve, "Snowdrop", "01-03..03-10"))
    holly_blue = add_species(eve, "Holly blue", "04-01..06-16 06-18..08-31")
    log_each_in_2026(ann, whimbrel, ["05-20", "08-18"])
    log_each_in_2026(ann, snowdrop, ["12-30"])
    log_each_in_2026(ann, holly_blue, ["06-17"])
    tab = eve.open_tab("/review")
    tab.resize(360, 740)
    button = tab.bounding_box("Accept small extensions (4)")
    expect button.height >= 44.0 and button.y < tab.bounding_boxes(css(".case"))[0].y
    expect not tab.overflows_horizontally(css("html"))

    press_and_confirm(tab, 4)
    expect tab.is_visible("4 extensions were made, and 0 sightings are still waiting.")
    expect seasons_of(whimbrel) == during("03-15..05-20 08-18..09-30")
    expect seasons_of(snowdrop) == during("12-30..03-10")
    expect seasons_of(holly_blue) == during("04-01..08-31")
    tab.visit("/")
    expect tab.texts(css(".news a")) == ["Holly blue", "Snowdrop", "Whimbrel"]
  })
}

test "strays and hidden sightings are left alone" {
  play(() => {
    Club { ann, eve, swift } = new_club()
    (bob, bob_id) = joined_by_invitation("bob")
    eve.send(Server.review.mark_stray(log_for_review(ann, swift, "2026-04-29")))
    log_each_in_2026(bob, swift, ["04-27"])
    disable_and_hide(eve, bob_id)
    log_each_in_2026(ann, swift, ["08-17", "10-10"])
    tab = eve.open_tab("/review")
    press_and_confirm(tab, 1)
    expect seasons_of(swift) == during("05-01..08-17")
    expect tab.texts(css(".seen")) == ["Oct 10, 2026, by ann"]
    tab.click("Strays")
    expect tab.texts(css("td.date-cell")) == ["Apr 29, 2026"]
  })
}

test "a stray that a press covers is in season, until a reprint takes those days away" {
  play(() => {
    Club { ann, eve, swift } = new_club()
    eve.send(Server.review.mark_stray(log_for_review(ann, swift, "2026-08-17")))
    log_each_in_2026(ann, swift, ["08-20"])
    tab = eve.open_tab("/review")
    press_and_confirm(tab, 1)
    expect seasons_of(swift) == during("05-01..08-20")
    tab.visit("/guide/{swift}")
    expect tab.texts(css("td .badge")) == ["Extended the season", "In season"]

    tab.click("Edit entry")
    tab.type("Last day", "15")
    tab.click("Reprint")
    tab.click("Back to the entry")
    expect tab.texts(css("td .badge")) == ["Waiting for review", "Stray"]
    expect tab.texts(css("nav .badge")) == ["1"]
  })
}

test "a member and a visitor get no button, and are refused if they send its call" {
  play(() => {
    Club { ann, eve, swift } = new_club()
    log_each_in_2026(ann, swift, ["04-28"])
    for tab in [open_tab("/review"), ann.open_tab("/review")] {
      expect not tab.screen().contains("Accept small")
    }

    plan = eve.send(Server.queue.next_cases()).small_plan
    accepting = Server.small_extensions.accept_all(Seen.of(plan))
    expect ann.post_call(accepting).status() == 403
    expect anonymous().post_call(accepting).status() == 401
    expect seasons_of(swift) == during("05-01..08-15")
  })
}

test "it reaches past the 30 cards, and a long confirmation keeps its buttons on a phone" {
  set_time_limit(3m)
  play(() => {
    Club { ann, eve, swift } = new_club()
    for _ in 0..31 { log_each_in_2026(ann, swift, ["10-10"]) }
    for i in 0..32 {
      log_each_in_2026(
        ann,
        add_species(eve, "Wader {i}", "03-15..05-15 08-21..09-30 11-20..12-10"),
        ["05-20"],
      )
    }

    tab = eve.open_tab("/review")
    tab.resize(360, 640)
    tab.click("Accept small extensions (32)")
    button = tab.bounding_box("Extend the seasons")
    expect button.y + button.height <= 640.0 and button.x + button.width <= 360.0
    expect tab.count(css(".changes li")) == 32 and not tab.overflows_horizontally(css(".changes"))
    tab.click("Extend the seasons")
    expect tab.is_visible("32 extensions were made, and 31 sightings are still waiting.")
  })
}

test "the confirmation shows a day that's on no card" {
  play(() => {
    Club { ann, eve, .. } = new_club()
    id = add_species(eve, "Holly blue", "04-01..05-31 06-13..08-31")
    log_each_in_2026(ann, id, ["06-08", "06-06"])
    tab = eve.open_tab("/review")
    expect tab.is_visible("The Apr 1 – May 31 season would end 6 days later")
    tab.click("Accept small extensions (2)")
    expect tab.texts(css(".changes strong, .changes div")) == [
      "Holly blue",
      "Now Apr 1 – May 31 and Jun 13 – Aug 31",
      "Becomes Apr 1 – May 31 and Jun 6 – Aug 31",
    ]
    tab.click("Extend the seasons")
    expect seasons_of(id) == during("04-01..05-31 06-06..08-31")
  })
}

test "an open confirmation is refused if a member or an editor changes what it would do" {
  play(() => {
    Club { ann, eve, swift } = new_club()
    log_each_in_2026(ann, swift, ["04-28"])
    tab = eve.open_tab("/review")
    tab.click("Accept small extensions (1)")
    if each(true, false) {
      log_each_in_2026(ann, swift, ["04-24"])
    } else {
      _ = accept_small(editor("flo"))
    }

    before = seasons_of(swift)
    wait(3s)
    tab.click("Extend the seasons")
    expect tab.screen().contains("The small extensions have changed, so none was made.")
    expect seasons_of(swift) == before
  })
}

test "one confirmation is enough after the cards have changed" {
  play(() => {
    Club { ann, eve, swift } = new_club()
    log_each_in_2026(ann, swift, ["04-28", "04-25"])
    tab = eve.open_tab("/review")
    tab.click("Mark as stray: Swift, Apr 25, 2026")
    log_each_in_2026(ann, swift, ["08-17"])
    wait(3s)
    press_and_confirm(tab, 2)
    expect seasons_of(swift) == during("04-28..08-17")
  })
}

test "a press whose reply is lost is saved once" {
  play(() => {
    Club { ann, eve, swift } = new_club()
    log_each_in_2026(ann, swift, ["04-28", "04-25", "04-19"])
    tab = eve.open_tab("/review")
    tab.set_network(:lost_reply(1))
    press_and_confirm(tab, 2)
    kill()
    start([])
    expect becomes_true(
      45s,
      () => tab.is_visible("2 extensions were made, and 1 sighting is still waiting."),
    )
    expect ann.send(Server.records.of_species(swift)).history.size == 2
  })
}
