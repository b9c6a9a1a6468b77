// What's been entered in a form isn't lost when the form is left, or sent before it's meant to be.
import test_tabs { BrowserTab, css }
import server/scenarios { wait }
import ./form_helpers { Form, Way, leave_and_return }
import ./helpers { Club, add_species, editor, log_sighting, new_club, sign_in_by_form }
import ./main { play }
import ./sightings
import ./entries
import ./guide
import ./records

with scenarios, test_tabs

test "a member looks something up in the guide, and comes back to finish their sighting" {
  play(() => {
    tab = new_club().ann.open_tab("/log")
    tab.type("Species", "swi")
    tab.press("enter")
    tab.type("Place (optional)", "Belfry")
    tab.click("This place is sensitive")
    leave_and_return(tab, :link_and_back, () => {})
    expect tab.value("Place (optional)") == "Belfry" and tab.is_checked("This place is sensitive")
  })
}

fn half_filled(form: Form, club: Club) -> BrowserTab {
  tab = if form is :correct {
    wren = add_species(club.eve, "Wren", "01-01..12-31")
    form.open(club, log_sighting(club.ann, wren, "2026-06-01"))
  } else {
    form.open(club)
  }

  if form is :log | :correct {
    tab.type("Species", "swi")
    tab.press("enter")
    tab.type("Date", "2026-08-20")
    tab.type("Note (optional)", "Feeding young")
    tab.click("This place is sensitive")
  }

  if form is :add | :describe {
    tab.type("Kind", "Bird")
    tab.type("Description", "It screams.")
  }

  if form is :add | :reprint { tab.click("It's here all year") }
  tab
}

fn contents(tab: BrowserTab, form: Form) -> List<Text> {
  if form is :log | :correct {
    [
      tab.value("Species"),
      tab.value("Date"),
      tab.value("Note (optional)"),
      "{tab.is_checked("This place is sensitive")}",
    ]
  } else {
    ["Kind", "Description", "First month", "Last day"].map(label => tab.value(label))
  }
}

test "each form comes back as it was, however it was left" {
  set_time_limit(3m)
  play(() => {
    form = each(Form.all)
    tab = half_filled(form, new_club())
    entered = contents(tab, form)
    leave_and_return(tab, each(Way.all), () => {})
    expect contents(tab, form) == entered
  })
}

test "a draft goes once it's saved or canceled, or its author signs out" {
  play(() => {
    tab = half_filled(:log, new_club())
    ending = each("Log it", "Cancel", "Your menu")
    tab.click(ending)
    if ending == "Your menu" { tab.click("Sign out") }
    tab.visit("/log")
    if ending == "Your menu" { sign_in_by_form(tab, "ann", "a-password") }
    wait(1s)
    expect contents(tab, :log) == ["", "2027-03-01", "", "false"]
    expect not tab.screen().contains("Feeding young")
  })
}

test "a draft isn't moved to another species or another day" {
  play(() => {
    Club { ann, eve, swift } = new_club()
    tab = ann.open_tab("/log?species_id={swift}")
    tab.type("Note (optional)", "Feeding young")
    tab.click("Field guide")
    tab.visit("/log?species_id={add_species(eve, "Wren", "01-01..12-31")}")
    expect contents(tab, :log) == ["Wren", "2027-03-01", "", "false"]
    wait(24h)
    tab.visit("/log?species_id={swift}")
    tab.click("Continue here")
    expect contents(tab, :log) == ["Swift", "2027-03-01", "Feeding young", "false"]
  })
}

test "a season that's been added to a form comes back too" {
  play(() => {
    Club { eve, swift, .. } = new_club()
    tab = eve.open_tab(if each(true, false) { "/new-entry" } else { "/guide/{swift}/edit" })
    tab.click("Add a season")
    tab.type("Last day of season 1", "12")
    tab.type("First day of season 2", "21")
    leave_and_return(tab, :reload, () => {})
    expect tab.value("Last day of season 1") == "12" and tab.value("First day of season 2") == "21"
  })
}

test "an entry's draft goes once it's saved, even if its form was left while it was being sent" {
  play(() => {
    (form, club) = (each(Form.add, Form.reprint), new_club())
    tab = half_filled(form, club)
    address = tab.address()
    if form is :add { tab.type("Name", "Wren") }
    tab.set_network(each(:late_request(2s), :lost_reply(1)))
    tab.click(form.button)
    tab.click("Field guide")
    wait(45s)
    expect club.eve.send(Server.guide.list()).count(it => it.seasons.is_all_year()) == 1
    tab.visit(address)
    wait(1s)
    expect tab.screen() == club.eve.open_tab(address, browser: "another").screen()
  })
}

test "a form whose reply was lost before a reload isn't saved twice" {
  play(() => {
    (form, club) = (each(Form.add, Form.reprint), new_club())
    tab = half_filled(form, club)
    if form is :add { tab.type("Name", "Wren") }
    tab.set_network(:lost_reply(1))
    tab.click(form.button)
    tab.reload()
    wait(5s)
    tab.click(form.button)
    expect club.eve.send(Server.guide.list()).count(it => it.seasons.is_all_year()) == 1
    expect club.eve.send(Server.records.of_species(club.swift)).history.size
      == if form is :add { 0 } else { 1 }
  })
}

// ## Enter in the Species field

test "Enter after a species' name picks it, and logs nothing" {
  set_time_limit(2m)
  play(() => {
    club = new_club()
    tab = club.ann.open_tab("/log")
    tab.type("Species", each("swif", "swift", "Swift"))
    for _ in 0..2 { tab.press("enter") }
    expect tab.address() == "/log" and tab.value("Species") == "Swift"
    expect club.ann.send(Server.guide.one(club.swift)).sighting_count == 0
    tab.type("Date", "2026-06-01")
    tab.click("Log it")
    expect tab.texts(css("td.date-cell")) == ["Jun 1, 2026"]
  })
}

test "a scientific name finds its species, there and in the field guide" {
  set_time_limit(2m)
  play(() => {
    eve = editor("eve")
    eve.send(Server.entries.add_starter_guide())
    tab = eve.open_tab("/log")
    tab.type("Species", "apus")
    tab.press("enter")
    expect tab.value("Species") == "Swift"
    tab.click("Field guide")
    tab.type(css("input[type=search]"), "apus")
    expect tab.texts(css(".row-link")) == ["Swift"]
  })
}

test "no Enter in that field logs or corrects anything, whatever the field has" {
  set_time_limit(3m)
  play(() => {
    Club { ann, eve, swift } = new_club()
    _ = add_species(eve, "Alpine swift", "05-01..08-15")
    id = log_sighting(ann, swift, "2026-06-01")
    tab = ann.open_tab(each("/log?species_id={swift}", "/sightings/{id}"))
    (address, key) = (tab.address(), each("enter", "shift+enter", "ctrl+enter"))
    tab.type("Place (optional)", "Belfry")
    tab.press_in("Species", key)
    expect tab.address() == address
    for typed in ["swif", "swift", "ALPINE SWIFT", "dodo", ""] {
      for keys_first in [[], ["down"], ["down", "down"], ["escape"]] {
        tab.type("Species", typed)
        for pressed in keys_first { tab.press(pressed) }
        highlighted = tab.texts(css("[role=option][aria-selected=true]"))
        for _ in 0..2 { tab.press(key) }
        expect tab.address() == address and tab.count(css(".field-error, .form-error")) == 0
        if key == "enter" and highlighted is [name] { expect tab.value("Species") == name }
      }
    }

    expect ann.send(Server.guide.list()).sum(it => it.sighting_count) == 1
    expect ann.send(Server.sightings.own_report(id)).place == "Mill Pond"
  })
}
