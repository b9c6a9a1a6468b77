import tasks
import server/scenarios { anonymous }
import ../share/season { date }
import ../share/seasons { during }
import ./entries
import ./helpers {
  Club, correct_to, editor, log_and_accept, log_for_review, new_club, race, report_on, retyping,
  seasons_of, take_back,
}
import ./main { play }
import ./sightings
import ./queue

with scenarios

fn as_printed() -> Seasons { during("05-01..08-15") }

test "extensions from one old screen all count, and none shortens the season" {
  play(() => {
    Club { ann, eve, swift } = new_club()
    steps = [
      (log_for_review(ann, swift, "2026-04-25"), during("04-25..08-15")),
      (log_for_review(ann, swift, "2026-09-02"), during("04-25..09-02")),
      (log_for_review(ann, swift, "2026-04-10"), during("04-10..09-02")),
      (log_for_review(ann, swift, "2026-04-20"), during("04-10..09-02")),
    ]
    for (seen, expected) in steps {
      expect eve.send(Server.review.accept(seen, as_printed())) == expected
      expect seasons_of(swift) == expected
    }
  })
}

test "an old screen's extension is refused once the other end is nearer" {
  play(() => {
    Club { ann, eve, swift } = new_club()
    january = log_for_review(ann, swift, "2027-01-10")
    log_and_accept(ann, eve, swift, "2026-12-01")
    grown = seasons_of(swift)
    expect eve.send(Server.review.accept(january, as_printed())) fails e
      and e.message.contains("needs a different extension")
    expect eve.send(Server.review.accept(january, grown)) == during("05-01..01-10")
  })
}

test "an old screen's extension doesn't bring back days that a reprint took away" {
  play(() => {
    Club { ann, eve, swift } = new_club()
    early = log_for_review(ann, swift, "2026-04-29")
    _ = eve.send(Server.entries.reprint(swift, retyping(as_printed(), during("05-02..08-15"))))
    expect eve.send(Server.review.accept(early, as_printed())) fails e
      and e.message.contains("needs a different extension")
  })
}

test "a stray leaves the season alone, and can't be accepted until it's reopened" {
  play(() => {
    Club { ann, eve, swift } = new_club()
    late = log_for_review(ann, swift, "2026-11-20")
    eve.send(Server.review.mark_stray(late))
    expect eve.send(Server.review.accept(late, as_printed())) fails e
      and e.message.contains("marked as a stray")
    expect seasons_of(swift) == as_printed()

    eve.send(Server.review.reopen(late))
    expect eve.send(Server.review.accept(late, as_printed())) == during("05-01..11-20")
    expect eve.send(Server.review.mark_stray(late)) fails e and e.message.contains("now covers")
  })
}

test "a sighting that's been corrected or withdrawn can't be decided from an old screen" {
  play(() => {
    Club { ann, eve, swift } = new_club()
    seen = log_for_review(ann, swift, "2026-04-29")
    correct_to(ann, seen.value.sighting_id, report_on(swift, "2026-01-29"))
    expect eve.send(Server.review.accept(seen, as_printed())) fails e
      and e.message.contains("has been corrected")
    expect eve.send(Server.review.mark_stray(seen)) fails e
      and e.message.contains("has been corrected")
    take_back(ann, seen.value.sighting_id)
    expect eve.send(Server.review.accept(seen, as_printed())) fails e
      and e.message.contains("has been withdrawn")
    expect seasons_of(swift) == as_printed()
  })
}

test "an old screen can't reopen a stray that's been corrected and decided again" {
  play(() => {
    Club { ann, eve, swift } = new_club()
    seen = log_for_review(ann, swift, "2026-04-29")
    eve.send(Server.review.mark_stray(seen))
    correct_to(ann, seen.value.sighting_id, report_on(swift, "2026-01-29"))
    editor("flo")
      .send(Server.review.mark_stray(Seen.of(Facts { ..seen.value, date: date("2026-01-29") })))
    expect eve.send(Server.review.reopen(seen)) fails e and e.message.contains("has been corrected")
    expect eve.send(Server.queue.count()) == 0
  })
}

test "members and visitors can't decide" {
  play(() => {
    Club { ann, swift, .. } = new_club()
    seen = log_for_review(ann, swift, "2026-04-29")
    for (caller, status) in [(ann, 403), (anonymous(), 401)] {
      expect caller.post_call(Server.review.accept(seen, as_printed())).status() == status
      expect caller.post_call(Server.review.mark_stray(seen)).status() == status
      expect caller.post_call(Server.review.reopen(seen)).status() == status
    }
  })
}

test "editors who accept at the same moment all get their way" {
  play(() => {
    Club { ann, eve, swift } = new_club()
    editors = [eve, editor("flo")]
    seen = ["2026-04-20", "2026-09-01", "2026-04-05", "2026-08-20"].map(
      day => log_for_review(ann, swift, day)
    )
    simulate(only: [], () => {
      replies = tasks.map_index(
        seen.size,
        i => editors[i % 2].post_call(Server.review.accept(seen[i], as_printed())),
      )
      expect replies.all(reply => reply.status() == 200)
    })

    expect seasons_of(swift) == during("04-05..09-01")
  })
}

test "of an extension and a stray that are sent together, just one is saved" {
  play(() => {
    Club { ann, eve, swift } = new_club()
    (flo, seen) = (editor("flo"), log_for_review(ann, swift, "2026-04-20"))
    simulate(only: [], () => {
      saved = tasks.map_index(2, i => {
        reply = if i == 0 {
          eve.post_call(Server.review.accept(seen, as_printed()))
        } else {
          flo.post_call(Server.review.mark_stray(seen))
        }

        reply.status() == 200
      })

      expect saved[0] != saved[1]
      expect seasons_of(swift) == if saved[0] { during("04-20..08-15") } else { as_printed() }
    })
  })
}

test "a correction that races an extension leaves the new date waiting for review" {
  play(() => {
    Club { ann, eve, swift } = new_club()
    seen = log_for_review(ann, swift, "2026-04-20")
    change = calls.Edit.of(report_on(swift, "2026-04-20"), report_on(swift, "2026-03-20"))
    simulate(only: [], () => {
      statuses = race(
        () => eve.post_call(Server.review.accept(seen, as_printed())),
        () => ann.post_call(Server.sightings.correct(seen.value.sighting_id, change)),
      )
      expect statuses == [200, 200] or statuses == [400, 200]
      expect seasons_of(swift)
        == if statuses[0] == 200 { during("04-20..08-15") } else { as_printed() }
      expect eve.send(Server.queue.next_cases()).cases.map(it => it.facts.date)
        == [date("2026-03-20")]
    })
  })
}

test "of an extension and a shorter reprint that are sent together, just one is saved" {
  play(() => {
    Club { ann, eve, swift } = new_club()
    (flo, seen, shorter) =
      (editor("flo"), log_for_review(ann, swift, "2026-04-20"), during("05-10..08-15"))
    simulate(only: [], () => {
      statuses = race(
        () => eve.post_call(Server.review.accept(seen, as_printed())),
        () => flo.post_call(Server.entries.reprint(swift, retyping(as_printed(), shorter))),
      )
      expect statuses == [200, 400] or statuses == [400, 200]
      expect seasons_of(swift) == if statuses[0] == 200 { during("04-20..08-15") } else { shorter }
    })
  })
}
