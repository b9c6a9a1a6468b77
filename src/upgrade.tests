// The server starts on what earlier releases saved, and the page opens the drafts that they stored.
import calls { Edit, Seen }
import test_tabs { css }
import server/scenarios { anonymous, kill, start, wait }
import ../share/seasons { during }
import ../share/species { Details }
import ./account
import ./entries
import ./form_helpers { was_stopped }
import ./guide
import ./helpers {
  Club, add_species, add_whimbrel, id_of, log_and_accept, new_club, retyping, seasons_of, signed_in,
}
import ./main { play, play_on }
import ./people
import ./reset

with scenarios, test_tabs

// The last release in which a species had one season wrote this in a scene. In `new_club()`, Eve
// accepted a swift on 28 April 2026, marked one on 25 December as a stray, and left one on
// 10 October waiting.
const journal: [u8] = embed "samples/one_season.journal"

test "an entry that was saved with one season reads as it did, and can gain another" {
  play_on([("data/state.1", journal)], () => {
    tab = signed_in("eve").open_tab("/")
    expect tab.texts(css(".news p")) == ["Now Apr 28 – Aug 15", "Was May 1 – Aug 15"]
    tab.click("Swift")
    expect tab.texts(css(".facts dt")) == ["Season", "As printed", "Today", "Last seen"]
    expect tab.texts(css(".facts dd"))
      == ["Apr 28 – Aug 15", "May 1 – Aug 15", "Due in 58 days", "Oct 10, 2026"]
    expect tab.texts(css(".history strong, .history small, .history .muted")) == [
      "Extended to Apr 28 – Aug 15",
      "It was May 1 – Aug 15, until a sighting on Apr 28, 2026.",
      "Mar 1, 2027, by eve",
    ]
    expect tab.texts(css("td .badge")) == ["Stray", "Waiting for review", "Extended the season"]
    tab.visit("/review")
    expect tab.texts(css(".effect")) == ["The season would end 56 days later"]

    // Old rows and new ones then sit side by side.
    tab.click("Start a new season from Swift, Oct 10, 2026")
    kill()
    start([])
    tab.visit("/")
    tab.click("Swift")
    expect tab.texts(css(".history strong")) == [
      "A new season was started, making Apr 28 – Aug 15 and Oct 10",
      "Extended to Apr 28 – Aug 15",
    ]
  })
}

// The last release that didn't save an invitation's sender wrote this in a scene. Flo, an admin,
// invited old@example.com, and added Cetti's warbler, Cetti‘s warbler, Phoebe and Phœbe.
const no_senders: [u8] = embed "samples/no_senders.journal"
const old_invitation_code = "1d14f298811f907c5f6dcef0fd164d9n"

// Every scene numbers its calls alike, so for a day ours would be taken for repeats of that one's.
fn play_on_no_senders(scene: fn()) {
  play_on([("data/state.1", no_senders)], () => {
    wait(25h)
    scene()
  })
}

test "an invitation whose sender isn't known outlasts them" {
  play_on_no_senders(() => {
    admin = signed_in("admin")
    expect admin.send(Server.people.set_disabled(id_of(admin, "flo"), true)).is_empty()
    anonymous().send(Server.reset.set_password(old_invitation_code, "a-password"))
    expect signed_in("old").send(Server.account.member()).name == "old"
  })
}

test "once it's sent again, it has a sender" {
  play_on_no_senders(() => {
    admin = signed_in("admin")
    signed_in("flo").send(Server.people.invite("old", "old@example.com", :member))
    expect admin.send(Server.people.set_role(id_of(admin, "flo"), :editor)) == ["old@example.com"]
  })
}

test "a guide that already has twin names keeps them, and each can be described and reprinted" {
  play_on_no_senders(() => {
    flo = signed_in("flo")
    for old in flo.send(Server.guide.list()) {
      described = Details { ..old.details, description: "It's loud." }
      _ = flo.send(Server.entries.describe(old.id, Edit.of(old.details, described)))
      _ = flo.send(Server.entries.reprint(old.id, retyping(old.seasons, during("03-01..03-09"))))
    }

    listings = flo.send(Server.guide.list())
    expect listings.map(it => it.details.name).sorted()
      == ["Cetti's warbler", "Cetti‘s warbler", "Phoebe", "Phœbe"]
    expect listings.all(
      it => it.details.description == "It's loud." and it.seasons == during("03-01..03-09")
    )
  })
}

test "an old entry's name is compared by today's rule" {
  play_on_no_senders(() => {
    flo = signed_in("flo")
    for old in flo.send(Server.guide.list()) {
      if old.details.name == "Phoebe" {
        flo.send(Server.entries.remove(old.id, Seen.of(old.details)))
      }
    }

    expect add_species(flo, "Phoebe", "05-01..08-15") fails e
      and e.message == "The guide already has an entry for Phœbe."
  })
}

// ## Drafts

// An earlier release stored these on Eve's device. Each line has a key and its value. She had typed
// a new entry's last day, the whimbrel's description and last day, and the swift's last month. The
// swift's draft was older still, so what it was begun from wasn't known. The trails come last,
// since the page erases one that has no draft.
const stored_drafts: Str = embed "samples/eve.drafts"

test "an earlier release's drafts come back, and are stopped just as they would have been" {
  play(() => {
    Club { ann, eve, swift } = new_club()
    (whimbrel, is_extended) = (add_whimbrel(eve), each(false, true))
    if is_extended { log_and_accept(ann, eve, whimbrel, "2026-08-11") }
    tab = eve.open_tab("/guide")
    for line in stored_drafts.replace("SWIFT", swift).replace("WHIMBREL", whimbrel).lines() {
      (key, value) = line.cut('\t')
      tab.store(:unsent, key, value)
    }

    tab.visit("/new-entry")
    expect tab.value("Last day") == "3"

    tab.visit("/guide/{whimbrel}/edit")
    tab.click("Save")
    expect eve.send(Server.guide.one(whimbrel)).details.description == "It whistles."
    tab.click("Reprint")
    expect was_stopped(tab) == is_extended
    if is_extended { tab.click("Reprint") }
    expect seasons_of(whimbrel)
      == during(if is_extended { "03-15..05-15 08-11..09-20" } else { "03-15..05-15 08-21..09-20" })

    tab.visit("/guide/{swift}/edit")
    tab.click("Reprint")
    expect tab.has_text(css(".form-error"), "may have changed")
    expect tab.is_visible("The season is now May 1 – Aug 15.")
    tab.click("Reprint")
    expect seasons_of(swift) == during("05-01..07-15")
  })
}
