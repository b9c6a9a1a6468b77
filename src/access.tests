import calls { Edit, Seen }
import server/access_test { Customer }
import server/scenarios { Reply, TestClient, anonymous }
import server/two_worlds
import ../share/season { date }
import ../share/seasons { during }
import ../share/sighting { Report }
import ./helpers {
  Club, accept_small, add_species, correct_to, disable_and_hide, joined, joined_by_invitation,
  log_and_accept, log_for_review, log_sighting, new_club, report_on, signed_in, take_back,
}
import ./main { play }
import ./people
import ./review { Facts }
import ./sightings
import ./small_extensions { Plan }
import ./guide
import ./queue
import ./authors

// This fails if a member can see or change what's another's, or use what's only for editors. It
// finds each export by itself. What's meant to be shared is listed here.
test "each route keeps users apart" with scenarios {
  set_time_limit(5m)
  access_test.run(play, set_up_users, [
    :shared("/_calls/account/join"),
    :shared("/_calls/reset/*"),
    :shared("/_calls/guide/* /_calls/records/* /_calls/logbook/* /_calls/news/*"),
    :shared_input("/_calls/sightings/log /_calls/sightings/correct", "species_id"),
  ])
}

// The test above lets a `:shared` route send anything. This one plays a scene twice, changing only
// a secret, and fails if any route then sends an outsider something different.
test "only an editor can tell what a member's email address is" with scenarios {
  set_time_limit(5m)
  two_worlds.run(play, worlds => {
    (admin, (bo, _)) = (signed_in("admin"), joined_by_invitation("bo"))
    _ = worlds.secretly_either(
      owner: admin,
      outsiders: [bo, anonymous()],
      () => admin.post_call(Server.people.invite("Ann", "ann@example.com", :member)),
      () => admin.post_call(Server.people.invite("Ann", "amy@example.com", :member)),
    )
    for outsider in [bo, anonymous()] {
      try_to_decide(outsider, "no-such-sighting", "no-such-species")
    }
  })
}

test "other members can't tell which of two accounts of one name logged something" with scenarios {
  set_time_limit(5m)
  two_worlds.run(play, worlds => {
    Club { ann, eve, swift } = new_club()
    (bo, (twin, _)) = (joined("bo"), joined_by_invitation("twin", known_as: "ann"))
    logging = Server.sightings.log(report_on(swift, "2026-04-20"))
    _ = worlds.secretly_either(
      owner: eve,
      outsiders: [bo, anonymous()],
      () => ann.post_call(logging),
      () => twin.post_call(logging),
    )
    id = copy eve.send(Server.queue.next_cases()).cases[0].line.id
    for reader in [eve, copy bo, anonymous()] { _ = reader.post_call(Server.authors.emails([id])) }
    for outsider in [bo, anonymous()] { try_to_decide(outsider, id, swift) }
  })
}

test "other members can't tell where a sensitive sighting was" with scenarios {
  set_time_limit(5m)
  two_worlds.run(play, worlds => {
    Club { ann, swift, .. } = new_club()
    (bo, id) = (joined("bo"), log_sighting(ann, swift, "2026-04-20"))
    _ = worlds.secretly_either(
      owner: ann,
      outsiders: [bo, anonymous()],
      () => set_place(ann, id, "Belfry", is_sensitive: true),
      () => set_place(ann, id, "Windmill", is_sensitive: true),
    )
    for outsider in [bo, anonymous()] { try_to_decide(outsider, id, swift) }
  })
}

test "visitors can't tell where any sighting was" with scenarios {
  set_time_limit(5m)
  two_worlds.run(play, worlds => {
    Club { ann, swift, .. } = new_club()
    id = log_sighting(ann, swift, "2026-04-20")
    _ = worlds.secretly_either(
      owner: ann,
      outsiders: [anonymous()],
      () => set_place(ann, id, "Belfry", is_sensitive: false),
      () => set_place(ann, id, "Windmill", is_sensitive: false),
    )
    try_to_decide(anonymous(), id, swift)
  })
}

test "visitors can't tell who saw something" with scenarios {
  set_time_limit(5m)
  two_worlds.run(play, worlds => {
    Club { ann, eve, swift } = new_club()
    (bo, logging) = (joined("bo"), Server.sightings.log(report_on(swift, "2026-04-20")))
    _ = worlds.secretly_either(
      owner: eve,
      outsiders: [anonymous()],
      () => ann.post_call(logging),
      () => bo.post_call(logging),
    )
    try_to_decide(anonymous(), "no-such-sighting", swift)
  })
}

test "no query tells anyone a hidden sighting's species or date, not even an editor"
    with scenarios {
  set_time_limit(5m)
  two_worlds.run(play, worlds => {
    Club { ann, eve, swift } = new_club()
    (admin, wren) = (signed_in("admin"), add_species(eve, "Wren", "01-01..12-31"))

    // Eve can't show an editor's sightings again, or remove an entry that Ann has seen.
    (bo, bo_id) = joined_by_invitation("bo", :editor)
    for species_id in [copy swift, copy wren] { _ = log_sighting(ann, species_id, "2026-03-01") }
    _ = worlds.secretly_either(
      owner: bo,
      outsiders: [copy ann, copy eve, anonymous()],
      () => bo.post_call(Server.sightings.log(report_on(swift, "2026-04-20"))),
      () => bo.post_call(Server.sightings.log(report_on(wren, "2026-06-01"))),
    )
    _ = bo.send(Server.guide.list())  // The worlds differ until the sighting is hidden.
    disable_and_hide(admin, bo_id)
    for outsider in [ann, eve, anonymous()] { try_to_decide(outsider, "no-such-sighting", swift) }
  })
}

fn set_place(member: TestClient, id: Str, place: Str, is_sensitive: Bool) -> Reply {
  saved = member.send(Server.sightings.own_report(id))
  moved = Report { ..saved, place, note: "It nests in the {place}.", is_sensitive }
  member.post_call(Server.sightings.correct(id, Edit.of(saved, moved)))
}

// `two_worlds` can't make up these calls by itself.
fn try_to_decide(outsider: TestClient, sighting_id: Str, species_id: Str) {
  seen = Seen.of(Facts { sighting_id, species_id, date: date("2026-04-20") })
  _ = outsider.post_call(Server.review.accept(seen, during("05-01..08-15")))
  _ = outsider.post_call(Server.review.start_season(seen))
  _ = outsider.post_call(Server.review.mark_stray(seen))
  _ = outsider.post_call(Server.review.reopen(seen))
  _ = outsider.post_call(Server.small_extensions.accept_all(Seen.of(Plan {})))
}

// List what a lower role may use after `except`, so that a route that's added later is refused too.
const only_for_admins = """
  /_calls/people/* except /_calls/people/list /_calls/people/invite /_calls/people/withdraw
  /_calls/people/set_disabled /_calls/people/set_hidden
  """

// This is called for each of two users, on one server. If the test can't make an export work, it
// prints a line to add here, and a release waits for that.
fn set_up_users(name: Str) -> Customer {
  (user, signed_out, admin) = (joined(name), joined("old-{name}"), signed_in("admin"))
  expect signed_out.post("/_calls/sign_out", "").status() == 204
  ((clerk, _), (leaver, leaver_id)) =
    (joined_by_invitation("clerk-{name}", :editor), joined_by_invitation("left-{name}", :editor))
  species_id = add_species(clerk, "Swift of {name}", "05-01..08-15")
  correct_to(
    user,
    log_sighting(user, species_id, "2026-06-01"),
    report_on(species_id, "2026-06-02"),
  )
  take_back(user, log_sighting(user, species_id, "2026-06-03"))
  log_and_accept(user, clerk, species_id, "2026-04-20")
  _ = clerk.send(Server.review.start_season(log_for_review(user, species_id, "2026-10-10")))
  clerk.send(Server.review.mark_stray(log_for_review(user, species_id, "2026-12-01")))
  clerk.send(Server.review.reopen(log_for_review(user, species_id, "2026-12-02")))
  _ = log_sighting(user, species_id, "2026-08-17")
  _ = accept_small(clerk)
  Customer {
    people: [user],
    staff: [copy admin, copy clerk],  // They may see every user's data.
    staff_only: [
      "/_calls/authors/*", "/_calls/queue/*", "/_calls/review/*", "/_calls/entries/*",
      "/_calls/people/*", "/_calls/small_extensions/*",
    ],
    refused: [(signed_out, "/_calls/account/member"), (clerk, only_for_admins)],
    leavers: [(leaver, admin.new_call(Server.people.set_disabled(leaver_id, true)))],
  }
}
