// Starting a season from a sighting.
import test_tabs { css }
import server/scenarios { TestClient, anonymous, kill, start }
import ../share/season { date }
import ../share/seasons { Seasons, during, whimbrel }
import ./entries
import ./helpers {
  Club, add_species, add_whimbrel, correct_to, disable_and_hide, editor, joined_by_invitation,
  log_for_review, log_sighting, new_club, race, report_on, retyping, seasons_of, take_back,
}
import ./main { play }
import ./queue
import ./records
import ./review

with scenarios

fn add_wheatear(author: TestClient) -> Text { add_species(author, "Wheatear", "03-15..05-15") }

fn spring() -> Seasons { during("03-15..05-15") }

test "a sighting that needs just 30 days can't start a season, and one that needs 31 can" {
  play(() => {
    Club { ann, eve, .. } = new_club()
    id = add_wheatear(eve)
    expect eve.send(Server.review.start_season(log_for_review(ann, id, "2026-06-14"))) fails e
      and e.message.contains("within 30 days")
    expect eve.send(Server.review.start_season(log_for_review(ann, id, "2026-06-15")))
      == during("03-15..05-15 06-15..06-15")
  })
}

test "screens from before a new season are judged by the seasons as they now are" {
  play(() => {
    Club { ann, eve, .. } = new_club()
    (flo, id) = (editor("flo"), add_wheatear(eve))
    (august_28, september_5, september_12) = (
      log_for_review(ann, id, "2026-08-28"),
      log_for_review(ann, id, "2026-09-05"),
      log_for_review(ann, id, "2026-09-12"),
    )
    started = eve.send(Server.review.start_season(september_5))
    expect flo.send(Server.review.accept(september_5, spring())) == started
    expect flo.send(Server.review.start_season(september_5)) == started
    expect ann.send(Server.records.of_species(id)).history.size == 1
    expect flo.send(Server.review.accept(august_28, spring())) fails e
      and e.message.contains("needs a different extension")
    expect flo.send(Server.review.start_season(august_28)) fails e
      and e.message.contains("within 30 days")

    grown = during("03-15..05-15 09-05..09-12")
    expect flo.send(Server.review.accept(september_12, spring())) == grown
    expect flo.send(Server.entries.reprint(id, retyping(spring(), spring()))) fails e
      and e.code == "changed_elsewhere"

    take_back(ann, september_5.value.sighting_id)
    kill()
    start([])
    expect seasons_of(id) == grown
    expect ann.send(Server.records.of_species(id)).history.map(it => (it.is_new_season, it.reason))
      == [(false, :seen(date("2026-09-12"))), (true, :retracted(date("2026-09-05")))]

    _ = flo.send(Server.entries.reprint(id, retyping(grown, spring())))
    expect seasons_of(id) == spring()
    expect eve.send(Server.queue.next_cases()).cases.map(it => it.facts.date)
      == [date("2026-08-28"), date("2026-09-12")]
  })
}

test "a member and a visitor can't start a season" {
  play(() => {
    Club { ann, eve, .. } = new_club()
    id = add_whimbrel(eve)
    starting = Server.review.start_season(log_for_review(ann, id, "2026-07-03"))
    expect ann.post_call(starting).status() == 403
      and anonymous().post_call(starting).status() == 401
    expect seasons_of(id) == whimbrel()
  })
}

test "of two editors who start a third season at the same moment, just one succeeds" {
  play(() => {
    Club { ann, eve, .. } = new_club()
    (flo, id) = (editor("flo"), add_whimbrel(eve))
    (july, december) =
      (log_for_review(ann, id, "2026-07-03"), log_for_review(ann, id, "2026-12-28"))
    simulate(only: [], () => {
      statuses = race(
        () => eve.post_call(Server.review.start_season(july)),
        () => flo.post_call(Server.review.start_season(december)),
      )
      expect statuses == [200, 400] or statuses == [400, 200]
      (saved, loser) = if statuses[0] == 200 {
        ("03-15..05-15 07-03..07-03 08-21..09-30", december)
      } else {
        ("03-15..05-15 08-21..09-30 12-28..12-28", july)
      }

      expect seasons_of(id) == during(saved)
      expect eve.send(Server.review.start_season(loser)) fails e
        and e.message.contains("already has three seasons")
    })
  })
}

type Event = hidden | stray | withdrawn | other_date | other_species

test "an old screen can't start a season from a sighting that's no longer as it was" {
  play(() => {
    Club { eve, swift, .. } = new_club()
    ((bob, bob_id), id) = (joined_by_invitation("bob"), add_wheatear(eve))
    (seen, event) = (log_for_review(bob, id, "2026-09-05"), each(Event.all))
    match event {
      :hidden => disable_and_hide(eve, bob_id)
      :stray => eve.send(Server.review.mark_stray(seen))
      :withdrawn => take_back(bob, seen.value.sighting_id)
      :other_date => correct_to(bob, seen.value.sighting_id, report_on(id, "2026-09-06"))
      :other_species => correct_to(bob, seen.value.sighting_id, report_on(swift, "2026-09-05"))
    }

    reason = if event is :other_date | :other_species { "corrected" } else { event.name }
    expect eve.send(Server.review.start_season(seen)) fails e and e.message.contains(reason)
    expect seasons_of(id) == spring()
  })
}

// ## Through the page

test "a card offers a new season for 31 days, and not for 30" with test_tabs {
  play(() => {
    Club { ann, eve, .. } = new_club()
    id = add_wheatear(eve)
    for day in ["06-14", "06-15"] { _ = log_sighting(ann, id, "2026-{day}") }
    tab = eve.open_tab("/review")
    expect tab.texts(css(".case:first-child button")) == ["Accept extension", "Mark as stray"]
    expect tab.is_visible("Start a new season from Wheatear, Jun 15, 2026")
  })
}

test "an editor starts a season, the other cards follow, and the history and the news say so"
    with test_tabs {
  play(() => {
    Club { ann, eve, .. } = new_club()
    id = add_wheatear(eve)
    for day in ["08-28", "09-05", "09-12"] { _ = log_sighting(ann, id, "2026-{day}") }
    tab = eve.open_tab("/review")
    expect tab.texts(css(".effect"))
      == [105, 113, 120].map(it => "The season would end {it} days later")
    tab.click("Start a new season from Wheatear, Sep 5, 2026")
    expect tab.is_visible("Wheatear: the seasons are now Mar 15 – May 15 and Sep 5.")
    expect tab.texts(css(".effect"))
      == ["The Sep 5 season would start 8 days earlier", "The Sep 5 season would end 7 days later"]

    tab.visit("/guide/{id}")
    expect tab.texts(css(".facts dd"))[..2] == ["Mar 15 – May 15 and Sep 5", "Mar 15 – May 15"]
    expect tab.texts(css(".history strong, .history small")) == [
      "A new season was started, making Mar 15 – May 15 and Sep 5",
      "It was Mar 15 – May 15, until a sighting on Sep 5, 2026.",
    ]
    expect tab.texts(css("td .badge"))
      == ["Waiting for review", "Extended the season", "Waiting for review"]

    tab.visit("/")
    expect tab.texts(css(".news p"))
      == ["A new season was started", "Now Mar 15 – May 15 and Sep 5", "Was Mar 15 – May 15"]
  })
}

test "once there are three seasons, a card offers only an extension or a stray" with test_tabs {
  play(() => {
    Club { ann, eve, .. } = new_club()
    id = add_whimbrel(eve)
    for day in ["07-03", "12-28"] { _ = log_sighting(ann, id, "2026-{day}") }
    tab = eve.open_tab("/review")
    expect tab.count(css(".new-season")) == 2
    tab.click("Start a new season from Whimbrel, Jul 3, 2026")
    expect tab.texts(css(".case button")) == ["Accept extension", "Mark as stray"]
  })
}
