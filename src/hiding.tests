// Hiding the sightings of a disabled account, and showing them again.
import calls { Seen }
import test_tabs { css, open_tab }
import extra/data_table { Query }
import server/scenarios { TestClient, anonymous, kill, start, wait }
import ../share/seasons { during }
import ../share/sighting { Report }
import ./account
import ./entries
import ./helpers {
  Club, correct_to, disable_and_hide, id_of, joined_by_invitation, log_for_review, log_sighting,
  new_club, race, report_on, seasons_of, signed_in,
}
import ./main { play }
import ./people
import ./review
import ./roles { Role }
import ./queue
import ./guide
import ./logbook
import ./records
import ./news
import ./authors

with scenarios, test_tabs

fn hidden_names(staff: TestClient) -> List<Text> {
  staff.send(Server.people.list()).filter(it => it.are_sightings_hidden).map(it => it.name)
}

// ## Who may hide whose

test "a visitor and a member can't hide or show anyone's sightings" {
  play(() => {
    Club { ann, eve, .. } = new_club()
    (bob_id, is_hidden) = (joined_by_invitation("bob").1, each(true, false))
    _ = eve.send(Server.people.set_disabled(bob_id, true))
    eve.send(Server.people.set_hidden(bob_id, is_hidden))
    for (caller, status) in [(ann, 403), (anonymous(), 401)] {
      expect caller.post_call(Server.people.set_hidden(bob_id, not is_hidden)).status() == status
    }

    expect hidden_names(eve).has("bob") == is_hidden
  })
}

test "just those who may enable an account may hide or show its sightings" {
  play(() => {
    (own_role, their_role) = (each(Role.editor, Role.admin), each(Role.all))
    ((staff, own_id), (_, id)) =
      (joined_by_invitation("eve", own_role), joined_by_invitation("bob", their_role))
    _ = signed_in("admin").send(Server.people.set_disabled(id, true))
    status = if own_role is :admin or their_role is :member { 200 } else { 403 }
    for is_hidden in [true, false] {
      expect staff.post_call(Server.people.set_hidden(id, is_hidden)).status() == status
      expect hidden_names(staff).has("bob") == (is_hidden and status == 200)
      expect staff.post_call(Server.people.set_hidden(own_id, is_hidden)).status() == 403
    }

    expect staff.post_call(Server.people.set_disabled(id, false)).status() == status
  })
}

test "it's refused for an account that isn't disabled, or has been enabled since" {
  play(() => {
    (eve, bob_id) = (new_club().eve, joined_by_invitation("bob").1)
    disable_and_hide(eve, bob_id)
    _ = eve.send(Server.people.set_disabled(bob_id, false))
    for id in [id_of(eve, "ann"), bob_id] {
      for is_hidden in [true, false] {
        expect eve.send(Server.people.set_hidden(id, is_hidden)) fails e
          and e.message == "That account isn't disabled, so its sightings are always shown."
        expect hidden_names(eve).is_empty()
      }
    }

    expect eve.send(Server.people.set_hidden("nobody", true)) fails e and e.kind is :not_found
  })
}

test "an account that's hidden and enabled at the same moment ends up shown" {
  play(() => {
    (eve, admin, bob_id) = (new_club().eve, signed_in("admin"), joined_by_invitation("bob").1)
    _ = eve.send(Server.people.set_disabled(bob_id, true))
    simulate(only: [], () => {
      statuses = race(
        () => eve.post_call(Server.people.set_hidden(bob_id, true)),
        () => admin.post_call(Server.people.set_disabled(bob_id, false)),
      )
      expect statuses == [200, 200] or statuses == [400, 200]
      expect hidden_names(eve).is_empty()
    })
  })
}

test "an invitation that was disabled and hidden can still be deleted" {
  play(() => {
    admin = signed_in("admin")
    admin.send(Server.people.invite("bob", "bob@example.com", :member))
    bob_id = id_of(admin, "bob")
    disable_and_hide(admin, bob_id)
    admin.send(Server.people.withdraw(bob_id))
    expect admin.send(Server.people.list()).size == 1
  })
}

test "People hides and shows a disabled account's sightings, and says whose are hidden" {
  play(() => {
    Club { ann, eve, swift } = new_club()
    _ = log_sighting(ann, swift, "2026-04-20")
    tab = eve.open_tab("/people")
    (hide, show) = ("Hide sightings by ann@example.com", "Show sightings by ann@example.com")
    steps = [
      ("Disable ann@example.com", "member, disabled", 1),
      (hide, "member, disabled, sightings hidden", 0),
      (show, "member, disabled", 1),
      (hide, "member, disabled, sightings hidden", 0),
      ("Enable ann@example.com", "member", 1),
    ]
    for (button, standing, waiting) in steps {
      wait(1s)
      tab.click(button)
      expect tab.texts(css(".list small")) == ["admin", "editor", standing]
      expect eve.send(Server.queue.count()) == waiting
    }

    expect not tab.is_visible(hide) and not tab.is_visible(show)
  })
}

test "only an admin is offered a disabled editor's" {
  play(() => {
    (eve, admin) = (new_club().eve, signed_in("admin"))
    _ = admin.send(Server.people.set_disabled(joined_by_invitation("flo", :editor).1, true))
    button = "Hide sightings by flo@example.com"
    expect admin.open_tab("/people").is_visible(button)
    expect not eve.open_tab("/people").is_visible(button)
  })
}

// ## What's left out, and what stays

// Returns Bob's id. He has logged 40 swifts for 20 November, and then Ann has logged two.
fn flood(club: Club) -> Text {
  (bob, bob_id) = joined_by_invitation("bob")
  for _ in 0..40 { _ = log_sighting(bob, club.swift, "2026-11-20") }
  for day in ["2026-04-26", "2026-08-10"] { _ = log_sighting(club.ann, club.swift, day) }
  bob_id
}

// How many are waiting, how many the swift has, and how many a search for Bob finds.
fn counts(club: Club) -> (Int, Int, Int) {
  waiting = club.eve.send(Server.queue.count())
  listing = anonymous().send(Server.guide.one(club.swift))
  found = club.eve.send(Server.logbook.page(:everyone, Query { search: "Bob" }))
  (waiting, listing.sighting_count, found.total)
}

test "hidden junk is off every screen, even after a restart" {
  play(() => {
    club = new_club()
    (Club { ann, eve, swift }, bob_id) = (club, flood(club))
    _ = eve.send(Server.people.set_disabled(bob_id, true))
    expect counts(club) == (41, 42, 40)
    expect open_tab("/?week_of=2026-06-01").is_visible("Last seen Nov 20, 2026")

    eve.send(Server.people.set_hidden(bob_id, true))
    if each(false, true) {
      kill()
      start([])
    }

    expect counts(club) == (1, 2, 0)
    desk = eve.open_tab("/review")
    expect desk.texts(css(".seen")) == ["Apr 26, 2026, by ann"]
    expect desk.texts(css(".effect")) == ["The season would start 5 days earlier"]
    expect desk.texts(css("nav .badge")) == ["1"]
    expect ann.open_tab("/guide/{swift}").texts(css("td.member-cell")) == ["ann", "ann"]

    tab = open_tab("/guide")
    expect tab.texts(css("td.count-cell")) == ["2"]
    tab.click("Swift")
    expect tab.texts(css(".facts dd")).last() == "Aug 10, 2026"
    expect tab.texts(css(".figure")) == ["2"] and tab.count(css(".dot")) == 2
    tab.click("Days when it was seen")
    expect tab.texts(css(".days-seen li"))
      == ["Apr 26: 1 sighting. Waiting for review.", "Aug 10: 1 sighting. In season."]
  })
}

test "sightings come back when they're shown or their account is enabled, and then stay" {
  play(() => {
    club = new_club()
    bob_id = flood(club)
    disable_and_hide(club.eve, bob_id)
    club.eve.send(Server.people.set_hidden(bob_id, false))
    expect counts(club) == (41, 42, 40)
    expect anonymous().send(Server.account.sign_in("bob@example.com", "a-password")) fails e
      and e.kind is :forbidden

    club.eve.send(Server.people.set_hidden(bob_id, true))
    expect counts(club) == (1, 2, 0)
    for is_disabled in [false, true] {
      _ = club.eve.send(Server.people.set_disabled(bob_id, is_disabled))
      expect counts(club) == (41, 42, 40)
    }
  })
}

const hidden_reason = "That member's sightings have been hidden, so this one can't be decided."

test "hidden sightings can't be decided, keep their season and entry, and come back as they were" {
  play(() => {
    (Club { eve, swift, .. }, (bob, bob_id)) = (new_club(), joined_by_invitation("bob"))
    seen = ["2026-04-28", "2026-12-25", "2026-04-20"].map(day => log_for_review(bob, swift, day))
    for i, one in seen {
      report = report_on(swift, "{one.value.date}", place: "Place {i}")
      correct_to(bob, one.value.sighting_id, Report { ..report, note: "Note {i}" })
    }

    grown = eve.send(Server.review.accept(seen[0], seasons_of(swift)))
    eve.send(Server.review.mark_stray(seen[1]))
    history = eve.send(Server.records.of_species(swift)).history
    news = eve.send(Server.news.latest())

    disable_and_hide(eve, bob_id)
    for one in seen {
      expect eve.send(Server.review.accept(one, grown)) fails e and e.message == hidden_reason
      expect eve.send(Server.review.mark_stray(one)) fails e and e.message == hidden_reason
      expect eve.send(Server.review.reopen(one)) fails e and e.message == hidden_reason
    }

    expect eve.send(Server.logbook.page(:strays, Query {})).total == 0
    expect eve.send(Server.authors.emails(seen.map(it => it.value.sighting_id))).size == 0
    expect seasons_of(swift) == during("04-28..08-15")
    expect eve.send(Server.records.of_species(swift)).history == history
    expect eve.send(Server.news.latest()) == news
    removing = Server.entries.remove(swift, Seen.of(eve.send(Server.guide.one(swift)).details))
    expect eve.send(removing) fails e and e.message.contains("its entry has to stay")
    expect not eve.open_tab("/guide/{swift}/edit").is_visible("Remove this entry")

    _ = eve.send(Server.people.set_disabled(bob_id, false))
    lines = eve.send(Server.logbook.page(:everyone, Query {})).rows
    expect lines.map(it => "{it.date}, {it.status.name}, {it.place}, {it.note}") == [
      "2026-12-25, stray, Place 1, Note 1",
      "2026-04-28, extended, Place 0, Note 0",
      "2026-04-20, waiting, Place 2, Note 2",
    ]
    expect eve.open_tab("/review").texts(css(".effect"))
      == ["The season would start 8 days earlier"]
  })
}

test "an editor whose screen was opened before the hiding is told why they're refused" {
  play(() => {
    (Club { eve, swift, .. }, (bob, bob_id)) = (new_club(), joined_by_invitation("bob"))
    _ = log_sighting(bob, swift, "2026-04-20")
    eve.send(Server.review.mark_stray(log_for_review(bob, swift, "2026-12-25")))
    (pile, button) = each(
      ("waiting", "Accept extension for Swift, Apr 20, 2026"),
      ("waiting", "Mark as stray: Swift, Apr 20, 2026"),
      ("strays", "Reopen Swift, Dec 25, 2026"),
    )
    tab = eve.open_tab("/review?pile={pile}")
    tab.set_network(:late_request(1s))
    tab.click(button)
    disable_and_hide(eve, bob_id)
    wait(3s)
    expect tab.has_text(css("body"), hidden_reason)
  })
}

test "an extension that races a hiding is saved whole, or not at all" {
  play(() => {
    (Club { eve, swift, .. }, (bob, bob_id)) = (new_club(), joined_by_invitation("bob"))
    (admin, seen, printed) =
      (signed_in("admin"), log_for_review(bob, swift, "2026-04-20"), seasons_of(swift))
    _ = admin.send(Server.people.set_disabled(bob_id, true))
    simulate(only: [], () => {
      statuses = race(
        () => eve.post_call(Server.review.accept(seen, printed)),
        () => admin.post_call(Server.people.set_hidden(bob_id, true)),
      )
      expect statuses == [200, 200] or statuses == [400, 200]
      expect seasons_of(swift) == if statuses[0] == 200 { during("04-20..08-15") } else { printed }
    })
  })
}
