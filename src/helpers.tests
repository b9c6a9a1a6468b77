// What the scenes share. They start with `play`, from main.tests.
//
// `Server.FILE.NAME(…)` makes the call that the page would. A client's `send` sends it and returns
// the result, or fails as it would on the page. `post_call` returns the whole reply.
import calls { Edit, Seen }
import tasks
import test_tabs { BrowserTab, css }
import server/scenarios {
  Checkpoint, Reply, TestClient, anonymous, as_user, becomes_true, checkpoint, last_as_reply,
}
import ../share/joining { anyone_may_join }
import ../share/season { Season, date }
import ../share/seasons { Seasons, spans }
import ../share/sighting { Report }
import ../share/species { Details }
import ./account
import ./entries { NewEntry }
import ./guide
import ./people
import ./queue
import ./reset
import ./review { Facts }
import ./roles { Role }
import ./sightings
import ./small_extensions { Outcome, Plan }

// Ann is a member, and Eve is an editor who has written an entry for the swift.
pub data Club { ann: TestClient, eve: TestClient, swift: Text }

pub fn new_club() -> Club {
  eve = editor("eve")
  Club { ann: joined("ann"), swift: add_species(eve, "Swift", "05-01..08-15"), eve }
}

// Sends two calls at the same moment, and returns their statuses.
pub fn race(first: concurrent fn() -> Reply, second: concurrent fn() -> Reply) -> List<Int> {
  tasks.map_index(2, i => Int(if i == 0 { first().status() } else { second().status() }))
}

// ## Accounts

pub fn joined(name: Str) -> TestClient {
  if not anyone_may_join { return joined_by_invitation(name).0 }
  since = checkpoint()
  _ = post_join(name, none)
  as_user(name).with_login(post_join(name, mailed_code(name, since)))
}

pub fn post_join(name: Str, code: Text?) -> Reply {
  anonymous().post_call(Server.account.join(name, "{name}@example.com", "a-password", code))
}

// Returns the code in the newest mail to them, which starts with that or with a link that ends in
// it.
pub fn mailed_code(name: Str, since: Checkpoint) -> Text {
  to_them: Text = "MAIL {name.lower_ascii()}@example.com"
  expect becomes_true(20s, () => not since.outgoing_calls(to_them).is_empty())
  line = copy last_as_reply(since.outgoing_calls(to_them)).body.lines()[0]
  Text(line.cut('#').1 else line)
}

// The settings in `play` add an admin, who is `signed_in("admin")`.
pub fn signed_in(name: Str) -> TestClient {
  signing_in = Server.account.sign_in("{name}@example.com", "a-password")
  as_user(name).with_login(anonymous().post_call(signing_in))
}

// Returns the code in the link that they're mailed.
pub fn send_invitation(
  sender: TestClient,
  name: Str,
  role: Role = :member,
  known_as: Str? = none,
) -> Text {
  since = checkpoint()
  sender.send(Server.people.invite(known_as else name, "{name}@example.com", role))
  mailed_code(name, since)
}

// Opens the link, and returns whether it worked.
pub fn use_invitation(code: Str) -> Bool {
  anonymous().post_call(Server.reset.set_password(code, "a-password")).status() == 200
}

// Returns someone who has taken up the admin's invitation, and their account's id.
pub fn joined_by_invitation(
  name: Str,
  role: Role = :member,
  known_as: Str? = none,
) -> (TestClient, Text) {
  admin = signed_in("admin")
  expect use_invitation(send_invitation(admin, name, role, known_as))
  (signed_in(name), id_of(admin, name))
}

pub fn id_of(staff: TestClient, name: Str) -> Text {
  everyone = staff.send(Server.people.list())
  copy (everyone.first_where(it => it.email == "{name}@example.com") else panic("not listed")).id
}

pub fn editor(name: Str) -> TestClient { joined_by_invitation(name, :editor).0 }

pub fn disable_and_hide(staff: TestClient, id: Str) {
  _ = staff.send(Server.people.set_disabled(id, true))
  staff.send(Server.people.set_hidden(id, true))
}

// ## Entries

pub fn named(name: Str) -> Details { Details { name, description: "Look by the river." } }

// `seasons` is as in "03-15..05-15 08-21..09-30". Returns the new entry's id.
pub fn add_species(author: TestClient, name: Str, seasons: Str) -> Text {
  author.send(Server.entries.add(NewEntry { details: named(name), seasons: spans(seasons) }))
}

pub fn add_whimbrel(author: TestClient) -> Text {
  add_species(author, "Whimbrel", "08-21..09-30 03-15..05-15")
}

pub fn seasons_of(id: Str) -> Seasons { anonymous().send(Server.guide.one(id)).seasons }

// What the reprint form sends, if it showed `shown`.
pub fn retyping(shown: Seasons, typed: Seasons) -> Edit<List<Season>> {
  Edit.of(shown.list, typed.list)
}

// ## Sightings

pub fn report_on(
  species_id: Str,
  day: Str,
  place: Str = "Mill Pond",
  is_sensitive: Bool = false,
) -> Report {
  Report { species_id: Text(species_id), date: date(day), place, note: "", is_sensitive }
}

// Returns the sighting's id.
pub fn log_sighting(member: TestClient, species_id: Str, day: Str) -> Text {
  member.send(Server.sightings.log(report_on(species_id, day)))
}

// `days` are as in "04-28".
pub fn log_each_in_2026(member: TestClient, species_id: Str, days: [Str]) {
  for day in days { _ = log_sighting(member, species_id, "2026-{day}") }
}

// Returns the sighting as an editor's screen would have it, for passing to a decision.
pub fn log_for_review(member: TestClient, species_id: Str, day: Str) -> Seen<Facts> {
  Seen.of(Facts { sighting_id: log_sighting(member, species_id, day), species_id, date: date(day) })
}

pub fn correct_to(member: TestClient, id: Str, report: Report) {
  saved = member.send(Server.sightings.own_report(id))
  _ = member.send(Server.sightings.correct(id, Edit.of(saved, report)))
}

pub fn take_back(member: TestClient, id: Str) {
  member.send(Server.sightings.withdraw(id, Seen.of(member.send(Server.sightings.own_report(id)))))
}

// ## Review

// The member logs a sighting, and the editor accepts its extension.
pub fn log_and_accept(member: TestClient, staff: TestClient, species_id: Str, day: Str) {
  seen = log_for_review(member, species_id, day)
  grown = staff.send(Server.review.accept(seen, seasons_of(species_id)))
  expect seasons_of(species_id) == grown
}

pub fn plan_seen_by(staff: TestClient) -> Seen<Plan> {
  Seen.of(staff.send(Server.queue.next_cases()).small_plan)
}

// Presses the button on a screen that's up to date.
pub fn accept_small(staff: TestClient) -> Outcome {
  staff.send(Server.small_extensions.accept_all(plan_seen_by(staff)))
}

// ## On the page

pub fn sign_in_by_form(tab: BrowserTab, name: Str, password: Str) {
  tab.type("Email", "{name}@example.com")
  tab.type("Password", password)
  tab.click("Sign in")
}

pub fn type_season(tab: BrowserTab, number: Int, first: (Str, Str), last: (Str, Str)) {
  for (end, (month, day)) in [("First", first), ("Last", last)] {
    tab.type("{end} month of season {number}", month)
    tab.type("{end} day of season {number}", day)
  }
}

// Where a part of a year's bar starts, and how many days it spans.
pub fn bar(tab: BrowserTab, selector: Str) -> Text {
  rect = css(selector)
  "{tab.attribute(rect, "x") else "?"}+{tab.attribute(rect, "width") else "?"}"
}
