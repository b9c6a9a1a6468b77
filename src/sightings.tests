import test_tabs { css, open_tab }
import server/scenarios { anonymous, kill, start, wait }
import ./entries
import ./guide
import ./helpers {
  Club, add_species, add_whimbrel, bar, correct_to, editor, joined, log_sighting, new_club, race,
  report_on, sign_in_by_form, signed_in, take_back,
}
import ./main { play }

with scenarios

test "a member logs, corrects and withdraws a sighting" {
  play(() => {
    (ann, swift) = (joined("ann"), add_species(editor("eve"), "Swift", "05-01..08-15"))
    id = log_sighting(ann, swift, "2026-06-01")
    corrected = report_on(swift, "2026-06-02", place: "Church tower")
    correct_to(ann, id, corrected)
    expect ann.send(Server.sightings.own_report(id)) == corrected
    take_back(ann, id)
    expect ann.send(Server.sightings.own_report(id)) fails e
      and e.message == "That sighting has been withdrawn."
  })
}

test "nobody else can correct or withdraw it, not even an editor or an admin" {
  play(() => {
    (ann, eve) = (joined("ann"), editor("eve"))
    swift = add_species(eve, "Swift", "05-01..08-15")
    (id, report) = (log_sighting(ann, swift, "2026-06-01"), report_on(swift, "2026-06-01"))
    correcting = Server.sightings.correct(id, Edit.of(report, report_on(swift, "2026-01-01")))
    refusal = "Only the member who logged a sighting can change it."
    for other in [joined("bo"), eve, signed_in("admin")] {
      expect other.send(correcting) fails e and e.message == refusal
      expect other.send(Server.sightings.withdraw(id, Seen.of(report))) fails e
        and e.message == refusal
    }

    expect anonymous().send(correcting) fails e and e.kind is :signed_out
    expect log_sighting(anonymous(), swift, "2026-06-01") fails e and e.kind is :signed_out
    expect ann.send(Server.sightings.own_report(id)) == report
  })
}

test "a member's old screen can't undo or withdraw their newer correction" {
  play(() => {
    (ann, swift) = (joined("ann"), add_species(editor("eve"), "Swift", "05-01..08-15"))
    (id, as_it_was) = (log_sighting(ann, swift, "2026-06-01"), report_on(swift, "2026-06-01"))
    correct_to(ann, id, report_on(swift, "2026-06-02"))
    change = Edit.of(as_it_was, report_on(swift, "2026-06-01", place: "Church tower"))
    expect ann.send(Server.sightings.correct(id, change)) fails e and e.code == "changed_elsewhere"
    expect ann.send(Server.sightings.withdraw(id, Seen.of(as_it_was))) fails e
      and e.code == "changed_elsewhere"
  })
}

// A scene starts at 09:00 UTC on 1 March 2027, and 2 March first begins an hour later.
test "a date is refused until it has begun somewhere" {
  play(() => {
    (ann, swift) = (joined("ann"), add_species(editor("eve"), "Swift", "05-01..08-15"))
    id = log_sighting(ann, swift, "2027-03-01")
    refusal = "That day hasn't come yet."
    expect log_sighting(ann, swift, "2027-03-02") fails e and e.message == refusal
    expect correct_to(ann, id, report_on(swift, "9999-12-31")) fails e and e.message == refusal
    wait(1h)
    _ = log_sighting(ann, swift, "2027-03-02")
  })
}

// That's one a minute for over eight hours, as when an old notebook is typed in.
test "a member logs 500 sightings in a day, and no more" {
  set_time_limit(2m)
  play(() => {
    Club { ann, eve, swift } = new_club()
    ids = List.filled_by(500, _ => log_sighting(ann, swift, "2026-06-01"))
    refusal = "You've logged 500 sightings today, so please keep this one until tomorrow."
    expect log_sighting(ann, swift, "2025-06-01") fails e and e.message == refusal

    // Neither a correction nor a restart makes room, but a withdrawal does.
    correct_to(ann, ids[0], report_on(swift, "2026-06-02"))
    kill()
    start([])
    expect log_sighting(ann, swift, "2025-06-01") fails e and e.message == refusal
    take_back(ann, ids[1])
    for member in [copy ann, eve] { _ = log_sighting(member, swift, "2025-06-01") }

    wait(15h)
    _ = log_sighting(ann, swift, "2025-06-01")
  })
}

// The server keeps the reply to each for a day, in case it's sent again.
test "a member makes 5,000 changes in a day, and no more" {
  set_time_limit(5m)
  play(() => {
    Club { ann, eve, swift } = new_club()
    report = report_on(swift, "2026-06-01")
    logging = Server.sightings.log(report)
    id = ann.with_header("idempotency-key", "change-1").send(logging)
    correcting = Server.sightings.correct(id, Edit.of(report, report))
    for number in 2..=5_001 {
      reply = ann.with_header("idempotency-key", "change-{number}").post_call(correcting)
      expect reply.status() == if number <= 5_000 { 200 } else { 429 }
    }

    _ = eve.with_header("idempotency-key", "change-1").send(logging)
    wait(25h)
    _ = ann.with_header("idempotency-key", "next-day").send(correcting)
  })
}

test "a sighting always has an entry" {
  play(() => {
    (ann, eve) = (joined("ann"), editor("eve"))
    swift = add_species(eve, "Swift", "05-01..08-15")
    id = log_sighting(ann, swift, "2026-06-01")
    removing = Server.entries.remove(swift, Seen.of(eve.send(Server.guide.one(swift)).details))
    expect eve.send(removing) fails e
      and e.message == "Members have logged sightings of it, so its entry has to stay."
    take_back(ann, id)
    eve.send(removing)
    expect log_sighting(ann, swift, "2026-06-01") fails e
      and e.message == "That species isn't in the guide."
  })
}

test "of a sighting and its entry's removal that are sent together, just one is saved" {
  play(() => {
    Club { ann, eve, swift } = new_club()
    removing = Server.entries.remove(swift, Seen.of(eve.send(Server.guide.one(swift)).details))
    simulate(only: [], () => {
      statuses = race(
        () => ann.post_call(Server.sightings.log(report_on(swift, "2026-06-01"))),
        () => eve.post_call(removing),
      )
      counts = ann.send(Server.guide.list()).map(it => it.sighting_count)
      expect (statuses == [200, 400] and counts == [1])
        or (statuses == [404, 200] and counts.is_empty())
    })
  })
}

test "a sighting is saved once, even if it's sent again after the server is killed" {
  play(() => {
    (ann, swift) = (joined("ann"), add_species(editor("eve"), "Swift", "05-01..08-15"))
    same_call = ann.with_header("idempotency-key", "first-swift")
    id = log_sighting(same_call, swift, "2026-06-01")
    kill()
    start([])
    expect log_sighting(same_call, swift, "2026-06-01") == id
    expect ann.send(Server.sightings.own_report(id)) == report_on(swift, "2026-06-01")
  })
}

// ## Through the page

test "a member logs a sighting, is told what it means, corrects it and withdraws it"
    with test_tabs {
  play(() => {
    tab = new_club().ann.open_tab("/")
    tab.click("Log a sighting")
    expect tab.value("Date") == "2027-03-01"
    tab.type("Species", "swi")
    tab.press("enter")
    tab.type("Date", "2026-08-20")
    expect tab.has_text(css(".forecast"), "the season will end 5 days later.")
    expect bar(tab, ".base rect") == "121+107" and bar(tab, ".added rect") == "121+112"
    tab.type("Note (optional)", "Feeding young")
    tab.type("Place (optional)", "Belfry")
    tab.click("This place is sensitive")
    tab.click("Log it")
    expect tab.texts(css("td .badge")) == ["Waiting for review"] and tab.is_visible("Sensitive")
    expect tab.texts(css("td small")) == ["Feeding young"]

    tab.click("Correct Swift, Aug 20, 2026")
    expect tab.value("Species") == "Swift" and tab.value("Place (optional)") == "Belfry"
    tab.type("Date", "2026-08-02")
    expect tab.is_visible("That's within its season (May 1 – Aug 15).")
    tab.click("Save")
    expect tab.texts(css("td .badge")) == ["In season"]

    tab.click("Correct Swift, Aug 2, 2026")
    tab.click("Withdraw this sighting")
    tab.click("Withdraw it")
    expect tab.has_text(css("main"), "You haven't logged a sighting yet.")
  })
}

test "the form says which of several seasons would grow" with test_tabs {
  play(() => {
    Club { ann, eve, .. } = new_club()
    tab = ann.open_tab("/log?species_id={add_whimbrel(eve)}")
    tab.type("Date", "2026-09-05")
    expect tab.is_visible("That's within its seasons (Mar 15 – May 15 and Aug 21 – Sep 30).")
    tab.type("Date", "2026-08-11")
    expect tab.has_text(css(".forecast"), "the Aug 21 – Sep 30 season will start 10 days earlier.")
  })
}

test "a mistake is explained, and what was typed stays" with test_tabs {
  play(() => {
    Club { ann, swift, .. } = new_club()
    tab = ann.open_tab("/log?species_id={swift}")
    tab.type("Place (optional)", "Belfry")
    tab.type("Date", "1026-06-01")
    tab.click("Log it")
    expect tab.is_visible("Enter a date from 1900 on.")
    tab.type("Date", "2027-03-02")
    tab.click("Log it")
    expect tab.count(css(".field-error")) == 1 and tab.value("Place (optional)") == "Belfry"
  })
}

test "a visitor who has seen something signs in, and finds the form filled in" with test_tabs {
  play(() => {
    tab = open_tab("/guide/{new_club().swift}")
    tab.click("I've seen this")
    sign_in_by_form(tab, "ann", "a-password")
    expect tab.value("Species") == "Swift"
  })
}

test "a sighting is logged once, whatever the network does" with test_tabs {
  play(() => {
    Club { ann, swift, .. } = new_club()
    tab = ann.open_tab("/log?species_id={swift}")
    tab.set_network(each(:lost_request(1), :lost_reply(1), :repeat(5s)))
    tab.click("Log it")
    wait(45s)
    expect tab.texts(css("td.date-cell")) == ["Mar 1, 2027"]
  })
}
