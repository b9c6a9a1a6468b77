// A half-typed form doesn't save over a change that it hasn't pointed out, however it was left.
import calls { Edit }
import test_tabs { BrowserTab, css }
import server/scenarios { TestClient, wait }
import ../share/seasons { during }
import ../share/sighting { Report }
import ../share/species { Details }
import ./entries
import ./form_helpers { Form, Way, leave_and_return, was_stopped }
import ./helpers {
  Club, add_species, add_whimbrel, correct_to, editor, joined, log_and_accept, log_for_review,
  log_sighting, named, new_club, report_on, retyping, seasons_of, sign_in_by_form, type_season,
}
import ./main { play }
import ./sightings
import ./guide { Listing }
import ./review

with scenarios, test_tabs

// The text of each cell that `selector` finds in the Swift's sightings, as this reader gets them.
fn swift_cells(club: Club, reader: TestClient, selector: Str) -> List<Text> {
  reader.open_tab("/guide/{club.swift}", browser: "another").texts(css(selector))
}

// ## A reprint that stays open

test "forms that were open while an extension was accepted don't undo it" {
  play(() => {
    Club { ann, eve, swift } = new_club()
    tab = editor("flo").open_tab("/guide/{swift}/edit")
    tab.type("Description", "It screams.")
    tab.type("Last day", "10")
    log_and_accept(ann, eve, swift, "2026-04-21")
    wait(2s)
    tab.click("Save")
    expect tab.is_visible("The entry has been saved.") and not tab.is_visible("Remove this entry")
    expect seasons_of(swift) == during("04-21..08-15")

    // The first press only points out the other editor's change.
    tab.click("Reprint")
    expect seasons_of(swift) == during("04-21..08-15")
    tab.click("Reprint")
    expect seasons_of(swift) == during("04-21..08-10")
  })
}

test "what's typed stays with its season when an extension changes their order" {
  play(() => {
    Club { ann, eve, .. } = new_club()
    id = add_whimbrel(eve)
    tab = editor("flo").open_tab("/guide/{id}/edit")
    tab.type("Last day of season 1", "10")
    log_and_accept(ann, eve, id, "2026-12-28")
    grown = seasons_of(id)
    wait(2s)
    tab.click("Reprint")
    expect seasons_of(id) == grown
    tab.click("Reprint")
    expect seasons_of(id) == during("08-21..09-30 12-28..05-10")
  })
}

test "a reprint form that was open while a season was started doesn't drop it" {
  play(() => {
    Club { ann, eve, .. } = new_club()
    id = add_species(eve, "Wheatear", "03-15..05-15")
    tab = editor("flo").open_tab("/guide/{id}/edit")
    tab.type("Last day", "20")
    started = eve.send(Server.review.start_season(log_for_review(ann, id, "2026-01-10")))
    wait(2s)
    tab.click("Reprint")
    expect seasons_of(id) == started and tab.screen().contains("That wasn't saved")
    tab.click("Reprint")
    expect seasons_of(id) == during("01-10..01-10 03-15..05-20")
  })
}

test "a reprint that arrives after an extension is refused" {
  play(() => {
    Club { ann, eve, .. } = new_club()
    id = add_whimbrel(eve)
    tab = editor("flo").open_tab("/guide/{id}/edit")
    tab.click("Remove season 1")
    tab.set_network(:late_request(2s))
    tab.click("Reprint")
    log_and_accept(ann, eve, id, "2026-08-11")
    grown = seasons_of(id)
    wait(5s)
    expect seasons_of(id) == grown and tab.count(css(".form-error")) == 1
  })
}

test "a reprint that the server refuses says what the season is too" {
  play(() => {
    club = new_club()
    tab = club.eve.open_tab("/guide/{club.swift}/edit")
    tab.type("Last month", "July")
    tab.set_network(:late_request(2s))
    tab.click("Reprint")
    log_and_accept(club.ann, club.eve, club.swift, "2026-08-30")
    wait(5s)
    expect tab.is_visible("The season is now May 1 – Aug 30.")
  })
}

// ## A reprint that comes back

test "a reprint that comes back after an extension is stopped once, and says what the season is" {
  play(() => {
    (club, way) = (new_club(), each(Way.all))
    tab = club.eve.open_tab("/guide/{club.swift}/edit")
    tab.type("Last month", "July")
    leave_and_return(tab, way, () => log_and_accept(club.ann, club.eve, club.swift, "2026-08-30"))
    if each(false, true) {
      leave_and_return(tab, way, () => {})
    }

    tab.click("Reprint")
    expect seasons_of(club.swift) == during("05-01..08-30")
    expect was_stopped(tab) and tab.is_visible("The season is now May 1 – Aug 30.")
    expect swift_cells(club, club.ann, "td .badge") == ["Extended the season"]

    tab.type("Last day", "15")
    tab.click("Reprint")
    expect seasons_of(club.swift) == during("05-01..07-15")
    expect not tab.screen().contains("The season is now")
    expect swift_cells(club, club.ann, "td .badge") == ["Waiting for review"]
  })
}

test "a reprint that comes back is saved at the first press, unless the season has changed" {
  play(() => {
    (club, is_extended) = (new_club(), each(false, true))
    tab = club.eve.open_tab("/guide/{club.swift}/edit")
    tab.type("First day", "10")
    leave_and_return(tab, :link_and_back, () => if is_extended {
      log_and_accept(club.ann, club.eve, club.swift, "2026-04-01")
    })

    tab.click("Reprint")
    expect seasons_of(club.swift)
      == during(if is_extended { "04-01..08-15" } else { "05-10..08-15" })
  })
}

test "an old draft of a reprint doesn't undo an extension unasked" {
  play(() => {
    Club { ann, eve, swift } = new_club()
    tab = eve.open_tab("/guide/{swift}/edit")
    tab.type("Last day", "20")
    tab.click("Field guide")
    log_and_accept(ann, eve, swift, "2026-08-30")
    tab.visit("/guide/{swift}/edit")
    tab.click("Reprint")
    expect seasons_of(swift) == during("05-01..08-30")
    expect tab.screen().contains("That wasn't saved")
  })
}

test "an old draft with an added season doesn't drop one that's been started since" {
  play(() => {
    Club { ann, eve, swift } = new_club()
    tab = eve.open_tab("/guide/{swift}/edit")
    tab.click("Add a season")
    type_season(tab, 2, ("January", "5"), ("January", "9"))
    tab.click("Field guide")
    started = eve.send(Server.review.start_season(log_for_review(ann, swift, "2026-10-10")))
    tab.visit("/guide/{swift}/edit")
    tab.click("Reprint")
    expect seasons_of(swift) == started and tab.screen().contains("That wasn't saved")
  })
}

test "a reprint is stopped if its season has been joined to another, or has become what was typed" {
  play(() => {
    club = new_club()
    id = add_species(club.eve, "Whimbrel", "03-15..05-15 05-17..09-20")
    (day, seasons, news) = each(
      ("2026-05-16", "03-15..09-20", "The season is now Mar 15 – Sep 20."),
      (
        "2026-09-25",
        "03-15..05-15 05-17..09-25",
        "The seasons are now Mar 15 – May 15 and May 17 – Sep 25.",
      ),
    )
    tab = club.eve.open_tab("/guide/{id}/edit")
    tab.type("Last day of season 2", "25")
    leave_and_return(tab, each(Way.all), () => log_and_accept(club.ann, club.eve, id, day))
    tab.click("Reprint")
    expect was_stopped(tab) and tab.is_visible(news) and tab.screen().contains("25")
    expect club.eve.send(Server.guide.one(id)).printed == during("03-15..05-15 05-17..09-20")
    tab.click("Reprint")
    expect club.eve.send(Server.guide.one(id)).printed == during(seasons)
  })
}

// ## A correction or a description that comes back

test "a place that was typed as sensitive isn't shown because the box was unticked elsewhere" {
  play(() => {
    (club, bo) = (new_club(), joined("bo"))
    secret = report_on(club.swift, "2026-06-01", place: "Old barn", is_sensitive: true)
    id = club.ann.send(Server.sightings.log(secret))
    tab = club.ann.open_tab("/sightings/{id}")
    tab.type("Place (optional)", "Mill roof")
    unticked = report_on(club.swift, "2026-06-01", place: "Old barn")
    leave_and_return(tab, each(Way.all), () => correct_to(club.ann, id, unticked))
    tab.click("Save")
    expect club.ann.send(Server.sightings.own_report(id)) == unticked
    expect was_stopped(tab) and tab.value("Place (optional)") == "Mill roof"
    expect tab.is_visible("“This place is sensitive” changed while you were editing.")
    shown = swift_cells(club, bo, "td").join(" ")
    expect shown.contains("Old barn") and not shown.contains("Mill roof")

    tab.click("This place is sensitive")
    tab.click("Save")
    expect club.ann.send(Server.sightings.own_report(id)).place == "Mill roof"
    hidden = swift_cells(club, bo, "td").join(" ")
    expect not hidden.contains("Old barn") and not hidden.contains("Mill roof")
  })
}

test "a correction takes in a new species and date, and keeps the note that was typed" {
  play(() => {
    club = new_club()
    id = log_sighting(club.ann, club.swift, "2026-06-01")
    wren = report_on(add_species(club.eve, "Wren", "01-01..12-31"), "2026-06-02")
    tab = Form.correct.open(club, id)
    tab.type("Note (optional)", "Two")
    leave_and_return(tab, :link_and_back, () => correct_to(club.ann, id, wren))
    tab.click("Save")
    expect club.ann.send(Server.sightings.own_report(id)) == wren
    expect_changed_fields(tab, ["Species", "Date"])
    tab.click("Save")
    expect club.ann.send(Server.sightings.own_report(id)) == Report { ..wren, note: "Two" }
  })
}

test "a description takes in a new name and kind, and keeps what was typed" {
  play(() => {
    (club, flo) = (new_club(), editor("flo"))
    renamed = Details { ..named("Common swift"), kind: :bird }
    tab = Form.describe.open(club)
    tab.type("Description", "It screams.")
    leave_and_return(tab, :link_and_back, () => {
      _ = flo.send(Server.entries.describe(club.swift, Edit.of(named("Swift"), renamed)))
    })

    tab.click("Save")
    expect flo.send(Server.guide.one(club.swift)).details == renamed
    expect_changed_fields(tab, ["Name", "Kind"])
    tab.click("Save")
    expect flo.send(Server.guide.one(club.swift)).details
      == Details { ..renamed, description: "It screams." }
  })
}

fn expect_changed_fields(tab: BrowserTab, labels: [Str]) {
  expect tab.texts(css(".alert p")) == labels.map(it => "“{it}” changed while you were editing.")
}

// Ann has typed a new place for a sensitive sighting, and its note and box have changed since.
fn stale_correction(club: Club, place_now: Str) -> (BrowserTab, Text) {
  secret = report_on(club.swift, "2026-06-01", place: "Old barn", is_sensitive: true)
  id = club.ann.send(Server.sightings.log(secret))
  tab = club.ann.open_tab("/sightings/{id}")
  tab.type("Place (optional)", "Mill roof")
  changed = Report { ..secret, place: place_now, note: "Two", is_sensitive: false }
  leave_and_return(tab, :link_and_back, () => correct_to(club.ann, id, changed))
  (tab, id)
}

test "one press points out every change, whether or not it's to a part that was typed in" {
  play(() => {
    club = new_club()
    (tab, id) = stale_correction(club, place_now: "Church")
    tab.click("Save")
    expect_changed_fields(tab, ["Place", "Note", "This place is sensitive"])
    tab.click("Keep mine")
    tab.click("Save")
    expect club.ann.send(Server.sightings.own_report(id)).place == "Mill roof"
  })
}

test "a form is still stopped if it's typed back to what's saved, but not if it's discarded" {
  play(() => {
    (club, is_discarded) = (new_club(), each(false, true))
    (tab, id) = stale_correction(club, place_now: "Old barn")
    if is_discarded { tab.click("Discard") } else { tab.type("Place (optional)", "Old barn") }
    tab.type("Place (optional)", "Belfry")
    if each(false, true) {
      leave_and_return(tab, :reload, () => {})
    }

    tab.click("Save")
    expect club.ann.send(Server.sightings.own_report(id)).place
      == if is_discarded { "Belfry" } else { "Old barn" }
  })
}

test "what a form was editing leaves the device with its draft" {
  play(() => {
    (tab, _) = stale_correction(new_club(), place_now: "Old barn")
    expect has_stored(tab, "Two")
    steps: [[Str]] = [["Save", "Save"], ["Cancel"], ["Discard"], ["Your menu", "Sign out"]]
    for button in each(steps) { tab.click(button) }
    if tab.is_visible("Sign in or join") {
      tab.click("Sign in or join")
      sign_in_by_form(tab, "ann", "a-password")
    }

    expect not has_stored(tab, "Two") and not has_stored(tab, "Old barn")
  })
}

fn has_stored(tab: BrowserTab, text: Str) -> Bool {
  tab.stored_keys(:unsent).any(key => (tab.stored(:unsent, key) else "").contains(text))
}

// ## Which changes a draft answers for

test "each tab's draft answers only for the changes since it was begun" {
  play(() => {
    club = new_club()
    first = club.eve.open_tab("/guide/{club.swift}/edit")
    first.type("First day", "10")
    log_and_accept(club.ann, club.eve, club.swift, "2026-08-30")
    second = club.eve.open_tab("/guide/{club.swift}/edit")
    second.type("Last month", "July")
    (tab, is_old) = each((first, true), (second, false))
    leave_and_return(tab, each(Way.all), () => {})
    tab.click("Reprint")
    expect seasons_of(club.swift) == during(if is_old { "05-01..08-30" } else { "05-01..07-30" })
  })
}

test "a form's own save isn't taken for a change, even if its reply was lost" {
  play(() => {
    club = new_club()
    tab = club.eve.open_tab("/guide/{club.swift}/edit")
    tab.type("Description", "It screams.")
    tab.set_network(:lost_reply(1))
    tab.click("Save")
    leave_and_return(tab, each(Way.all), () => {})
    wait(45s)
    tab.type("Description", "It sleeps on the wing.")
    tab.click("Save")
    expect club.eve.send(Server.guide.one(club.swift)).details.description
      == "It sleeps on the wing."
  })
}

test "an earlier release's draft is stopped once, since what it was begun from isn't known" {
  play(() => {
    club = new_club()
    tab = club.eve.open_tab("/guide/{club.swift}/edit")
    tab.type("Last month", "July")
    leave_and_return(tab, :link_and_back, () => tab.store(:unsent, "draft trails", none))
    is_reloaded = each(false, true)
    if is_reloaded {
      leave_and_return(tab, :reload, () => {})
    }

    tab.click("Reprint")
    expect tab.has_text(css(".form-error"), "may have changed")
    expect tab.is_visible("The season is now May 1 – Aug 15.")
    if is_reloaded {
      leave_and_return(tab, :reload, () => {})
    }

    tab.click("Reprint")
    expect seasons_of(club.swift) == during("05-01..07-15")
  })
}

// ## Any form, left in any way

type EditForm = Form where it.edits_saved

// Two parts of what a form edits, each a number. `typed` is the one in the form's `field`.
data Parts { typed: Text, other: Text }

fn saved_parts(form: EditForm, club: Club, sighting_id: Str) -> Parts {
  listing = club.eve.send(Server.guide.one(club.swift))
  (report, season) =
    (club.ann.send(Server.sightings.own_report(sighting_id)), listing.seasons.list[0])
  match form {
    :correct => Parts { typed: report.place, other: report.note }
    :describe => Parts { typed: listing.details.description, other: listing.details.latin_name }
    :reprint => Parts { typed: "{season.last.day}", other: "{season.first.day}" }
    :log | :add => panic("it edits nothing")
  }
}

fn save_elsewhere(form: EditForm, club: Club, sighting_id: Str, parts: Parts) {
  Listing { details, seasons, .. } = club.eve.send(Server.guide.one(club.swift))
  match form {
    :correct => {
      report = report_on(club.swift, "2026-06-01", place: parts.typed)
      correct_to(club.ann, sighting_id, Report { ..report, note: parts.other })
    }
    :describe => {
      changed = Details { ..details, description: parts.typed, latin_name: parts.other }
      _ = club.eve.send(Server.entries.describe(club.swift, Edit.of(details, changed)))
    }
    :reprint => {
      changed = during("05-{parts.other}..08-{parts.typed}")
      _ = club.eve.send(Server.entries.reprint(club.swift, retyping(seasons, changed)))
    }
    :log | :add => panic("it edits nothing")
  }
}

type Step =
  | enter
  | change_typed_part
  | change_other_part
  | leave(Way)
  | reopen_tab
  | continue_in_new_tab
  | press

// A press saves just when nothing has changed since the form was begun or was last stopped.
fn expect_no_unseen_saves(form: EditForm, steps: [Step]) {
  club = new_club()
  id = log_sighting(club.ann, club.swift, "2026-06-01")
  var saved = Parts { typed: "10", other: "10" }
  save_elsewhere(form, club, id, saved)
  var tab = form.open(club, id), entered: Text? = none, has_changed = false

  for i, step in steps {
    fresh = "{11 + i}"
    match step {
      :enter => {
        tab.type(form.field, fresh)
        entered = fresh
      }
      :change_typed_part | :change_other_part => {
        if step is :change_typed_part { saved.typed = fresh } else { saved.other = fresh }
        save_elsewhere(form, club, id, saved)
        has_changed = entered is not none
        wait(2s)
      }
      :leave(way) => leave_and_return(tab, way, () => {})
      :reopen_tab => {
        tab.close()
        tab = form.open(club, id)
      }
      :continue_in_new_tab => {
        previous = tab
        tab = form.open(club, id)
        if entered is not none { tab.click("Continue here") }
        previous.close()
      }
      :press => if entered is some(text) {
        tab.click(form.button)
        expect was_stopped(tab) == has_changed
        if has_changed {
          expect tab.screen().contains(
            if form is :reprint {
              "is now May {saved.other} – Aug {saved.typed}."
            } else {
              "while you were editing"
            }
          )
          if tab.is_visible("Keep mine") { tab.click("Keep mine") }
        } else {
          saved.typed = text
          entered = none
          if form is :correct { tab.visit("/sightings/{id}") }
        }

        has_changed = false
      }
    }

    expect saved_parts(form, club, id) == saved
    expect tab.value(form.field) == (entered else saved.typed)
  }
}

test "each form is stopped once by a change, however it was left" {
  set_time_limit(3m)
  play(() => {
    leave = each(Way.all.map(it => Step.leave(it)) + [Step.reopen_tab, Step.continue_in_new_tab])
    expect_no_unseen_saves(each(Form.all.filter(it => it.edits_saved)), [
      :enter, :change_other_part, leave, leave, :press, :press,
      :enter, leave, :press,
      :enter, leave, :change_typed_part, leave, :press, leave, :press,
    ])
  })
}

type Steps = List<Step> where it.size <= 16

test "no form saves over a change that it hasn't pointed out" (form: EditForm, steps: Steps) {
  set_time_limit(3m)
  play(() => expect_no_unseen_saves(form, [Step.enter] + steps + [Step.press, Step.press]))
}
