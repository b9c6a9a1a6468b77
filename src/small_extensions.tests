import server/scenarios
import ../share/season { date }
import ../share/seasons { during }
import ./entries
import ./helpers {
  Club, accept_small, add_species, correct_to, disable_and_hide, editor, joined_by_invitation,
  log_each_in_2026, log_for_review, log_sighting, new_club, plan_seen_by, race, report_on, retyping,
  seasons_of, take_back,
}
import ./main { play }
import ./queue
import ./records
import ./review

with scenarios

// ## What the queue offers

test "an extension is small at 7 days and not at 8, counted in its sighting's year" {
  play(() => {
    Club { ann, eve, .. } = new_club()
    id = add_species(eve, "Chiffchaff", "03-07..09-30")
    for day in ["2024-02-28", "2026-02-28"] { _ = log_sighting(ann, id, day) }
    waiting = eve.send(Server.queue.next_cases())
    expect waiting.total == 2 and waiting.small_count == 1
    expect waiting.small_plan.accepted.map(it => it.date) == [date("2026-02-28")]
  })
}

test "the plan takes sightings in the order logged, and skips one that's covered by then" {
  play(() => {
    Club { ann, eve, swift } = new_club()
    log_each_in_2026(ann, swift, ["04-28", "04-25", "04-27", "06-01", "08-18"])
    waiting = eve.send(Server.queue.next_cases())
    expect waiting.small_count == 4
    expect waiting.small_plan.accepted.map(it => "{it.date}")
      == ["2026-04-28", "2026-04-25", "2026-08-18"]
    expect waiting.small_plan.changes.values() == [
      Change { species: "Swift", before: during("05-01..08-15"), after: during("04-25..08-18") },
    ]
  })
}

// ## Old screens, and editors who act at once

type Event = hidden | stray | withdrawn | corrected | accepted | reprinted | another_logged

test "a plan that no longer holds is refused whole" {
  play(() => {
    Club { ann, eve, swift } = new_club()
    (bob, bob_id) = joined_by_invitation("bob")
    first = log_for_review(bob, swift, "2026-04-28")
    log_each_in_2026(ann, swift, ["04-25"])
    (seen, event) = (plan_seen_by(eve), each(Event.all))
    match event {
      :hidden => disable_and_hide(eve, bob_id)
      :stray => eve.send(Server.review.mark_stray(first))
      :withdrawn => take_back(bob, first.value.sighting_id)
      :corrected => correct_to(bob, first.value.sighting_id, report_on(swift, "2025-04-28"))
      :accepted => { _ = eve.send(Server.review.accept(first, seasons_of(swift))) }
      :reprinted => {
        _ = eve.send(
          Server.entries.reprint(swift, retyping(seasons_of(swift), during("05-02..08-15")))
        )
      }
      :another_logged => log_each_in_2026(ann, swift, ["04-24"])
    }

    before = seasons_of(swift)
    expect eve.send(Server.small_extensions.accept_all(seen)) fails e
      and e.message.contains(if event is :hidden { "has been hidden" } else { "have changed" })
    expect seasons_of(swift) == before
    expect accept_small(eve).still_waiting == 0
  })
}

test "new sightings that leave the plan as it was don't stop it" {
  play(() => {
    Club { ann, eve, swift } = new_club()
    log_each_in_2026(ann, swift, ["04-25"])
    seen = plan_seen_by(eve)
    log_each_in_2026(ann, swift, ["04-27", "06-01", "10-10"])
    expect eve.send(Server.small_extensions.accept_all(seen))
      == Outcome { extensions_made: 1, still_waiting: 1 }
  })
}

test "of two editors who confirm at the same moment, just one makes the extensions" {
  play(() => {
    Club { ann, eve, swift } = new_club()
    log_each_in_2026(ann, swift, ["04-28", "04-25"])
    (flo, accepting) = (editor("flo"), Server.small_extensions.accept_all(plan_seen_by(eve)))
    simulate(only: [], () => {
      statuses = race(() => eve.post_call(accepting), () => flo.post_call(accepting))
      expect statuses.sorted() == [200, 400]
      expect ann.send(Server.records.of_species(swift)).history.map(it => it.after)
        == [during("04-25..08-15"), during("04-28..08-15")]
    })
  })
}

test "of a press and a stray that are sent together, just one is saved" {
  play(() => {
    Club { ann, eve, swift } = new_club()
    (flo, early) = (editor("flo"), log_for_review(ann, swift, "2026-04-28"))
    seen = plan_seen_by(eve)
    simulate(only: [], () => {
      statuses = race(
        () => eve.post_call(Server.small_extensions.accept_all(seen)),
        () => flo.post_call(Server.review.mark_stray(early)),
      )
      expect statuses.sorted() == [200, 400]
      expect seasons_of(swift)
        == during(if statuses[0] == 200 { "04-28..08-15" } else { "05-01..08-15" })
    })
  })
}
