// The forms that keep a draft, and the ways of leaving one and coming back.
import test_tabs { BrowserTab, css }
import server/scenarios { wait }
import ./helpers { Club }

// Add each new form that has more than a few short fields, or edits something that's saved.
// `field` is one that takes a number of two digits.
pub table Form | edits_saved: Bool | field: Str         | button: Str {
  log          | false             | "Place (optional)" | "Log it"
  correct      | true              | "Place (optional)" | "Save"
  add          | false             | "Description"      | "Add to the guide"
  describe     | true              | "Description"      | "Save"
  reprint      | true              | "Last day"         | "Reprint"
}

// Opens the form for Ann or for Eve. Only a correction needs `sighting_id`, which is one of Ann's.
pub fn Form.open(self, club: Club, sighting_id: Str = "") -> BrowserTab {
  match self {
    :log => club.ann.open_tab("/log")
    :correct => club.ann.open_tab("/sightings/{sighting_id}")
    :add => club.eve.open_tab("/new-entry")
    :describe | :reprint => club.eve.open_tab("/guide/{club.swift}/edit")
  }
}

pub type Way = reload | link_and_back | link_and_address

// `meanwhile` happens while the form is away, or just before the reload.
pub fn leave_and_return(tab: BrowserTab, way: Way, meanwhile: fn()) {
  address = tab.address()
  if way is not :reload { tab.click("Field guide") }
  meanwhile()
  match way {
    :reload => tab.reload()
    :link_and_back => tab.back()
    :link_and_address => tab.visit(address)
  }

  wait(1s)
}

pub fn was_stopped(tab: BrowserTab) -> Bool {
  tab.texts(css(".form-error")).any(it => it.starts_with("That wasn't saved"))
}
