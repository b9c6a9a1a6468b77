import server/scenarios { TestClient }
import ../share/season { date }
import ../share/seasons { only }
import ./entries { add_species }
import ./main { play }
import ./queue
import ./review { Club, new_club }
import ./sightings { see }

with scenarios

fn see_each(member: TestClient, species_id: Str, days: [Str]) {
  for day in days { _ = see(member, species_id, "2026-{day}") }
}

// ## What the queue offers

test "an extension is small at 7 days and not at 8, counted in its sighting's year" {
  play(() => {
    Club { ann, eve, .. } = new_club()
    id = add_species(eve, "Chiffchaff", "03-07", "09-30")
    for day in ["2024-02-28", "2026-02-28"] { _ = see(ann, id, day) }
    waiting = eve.send(Server.queue.next_cases())
    expect waiting.total == 2 and waiting.small_count == 1
    expect waiting.small_plan.accepted.map(it => it.date) == [date("2026-02-28")]
  })
}

test "the plan takes sightings in the order logged, and skips one that's covered by then" {
  play(() => {
    Club { ann, eve, swift } = new_club()
    see_each(ann, swift, ["04-28", "04-25", "04-27", "06-01", "08-18"])
    waiting = eve.send(Server.queue.next_cases())
    expect waiting.small_count == 4
    expect waiting.small_plan.accepted.map(it => "{it.date}")
      == ["2026-04-28", "2026-04-25", "2026-08-18"]
    expect waiting.small_plan.changes.values() == [
      Change { species: "Swift", before: only("05-01", "08-15"), after: only("04-25", "08-18") },
    ]
  })
}
