// Plays generated actions on the server and on a plain model of NOTES.md, and compares what members
// and editors then read. The model shares no arithmetic with the server.
import calls { Edit, Seen }
import time
import extra/data_table { Query }
import server/scenarios { TestClient, kill, start }
import ../share/month_day { MonthDay }
import ../share/season { Season, between, date }
import ../share/seasons { Seasons }
import ../share/sighting { Status, Verdict }
import ./entries
import ./guide
import ./helpers {
  Club, accept_small, correct_to, joined_by_invitation, log_sighting, new_club, report_on,
  take_back,
}
import ./logbook
import ./main { play }
import ./people
import ./queue
import ./records
import ./review { Facts }

// There are few, so that actions often meet.
table Day     | number: Int {
  january_10  | 9
  april_20    | 110
  april_24    | 114
  april_28    | 118
  june_1      | 152
  august_16   | 228
  august_22   | 234
  september_2 | 245
  december_1  | 335
}

const february_29 = 59
const may_1 = 121
const august_15 = 227
const refused = 400

fn date_at(number: Int) -> time.Date {
  date("2024-01-01").plus_days(number) else panic("that's in 2024")
}

// The model keeps just the days that are in season, whichever season has them.
fn days_from(first: Int, last: Int) -> List<Int> {
  var days: List<Int> = [first]
  while days[days.size - 1] != last { days.push((days[days.size - 1] + 1) % 366) }
  days
}

// Walks from `seen`, a day at a time, until it reaches a season.
fn walk(days: [Int], seen: Int, step: Int) -> List<Int> {
  var passed = List<Int>(), at = seen
  while not days.has(at) {
    passed.push(at)
    at = (at + step).floor_mod(366)
  }

  passed
}

fn cost(added: [Int]) -> (Int, Int) { (added.size, added.count(it => it != february_29)) }

fn days_added(days: [Int], seen: Int) -> List<Int> {
  (to_next, to_previous) = (walk(days, seen, 1), walk(days, seen, -1))
  if cost(to_previous) < cost(to_next) { to_previous } else { to_next }
}

fn grown(days: [Int], seen: Int) -> List<Int> { (days + days_added(days, seen)).sorted() }

fn started(days: [Int], seen: Int) -> List<Int>? {
  is_offered = days_added(days, seen).size > 30 and runs(days).size < 3
  if is_offered { (days + [seen]).sorted() } else { none }
}

// Each unbroken run of days is a season.
fn runs(days: [Int]) -> List<Season> {
  // These tests only reach the whole year by a reprint from 16 August.
  if days.size == 366 { return [between("08-16", "08-15")] }

  days.filter(it => not days.has((it + 365) % 366)).map(first => {
    var last = first
    while days.has((last + 1) % 366) { last = (last + 1) % 366 }
    Season { first: MonthDay(date_at(first)), last: MonthDay(date_at(last)) }
  })
}

fn as_seasons(days: [Int]) -> Seasons { Seasons { list: runs(days) } }

type DayNumber = Int where 0 <= it < 366
type Lengths = List<u8> where 1 <= it.size <= 5

// The lengths are those of a season, a gap, a season and so on.
test "any seasons grow, or gain a new one, as the model's do" (
  first: DayNumber,
  lengths: Lengths,
  chosen: DayNumber,
) {
  var days = List<Int>(), at = first, tried: List<Int> = [chosen]
  for i, length in lengths {
    span = days_from(at, (at + Int(length) % 73) % 366)
    if i % 2 == 0 { days.extend(span) } else { tried.push(span[span.size / 2]) }
    at = (at + span.size) % 366
  }

  days.sort()
  seasons = as_seasons(days)
  for seen in tried {
    expect seasons.extended_to(MonthDay(date_at(seen))) == as_seasons(grown(days, seen))
    expect seasons.with_new_season(date_at(seen)) == started(days, seen).map(it => as_seasons(it))
  }
}

// `seasons` has the swift's days after each change, newest first.
data Model {
  seasons: List<List<Int>>,
  printed: List<Int>,
  logged: List<Logged> = [],
  bob_id: Text,
  bob: Standing = :enabled,
}

data Logged { id: Text, day: Int, verdict: Verdict = :undecided, is_bobs: Bool = false }
type Standing = enabled | disabled | hidden

// An editor's screen is `screen_age` changes out of date.
type Step = correct(Day) | withdraw | accept(screen_age: u8) | start_season | mark_stray | reopen

type Action =
  | log(Day)
  | reprint(first: Day, has_autumn: Bool, has_winter: Bool)
  | accept_small
  | restart
  | set_disabled(Bool)
  | set_hidden(Bool)
  | on_sighting(choice: u8, step: Step)

type Actions = List<Action> where it.size <= 20

fn Model.act(edit self, club: Club, action: Action) {
  match action {
    :log(day) => @logged.push(Logged {
      id: log_sighting(club.ann, club.swift, "{date_at(day.number)}"),
      day: day.number,
    })
    :reprint(first, has_autumn, has_winter) => {
      var spans: List<List<Int>> = [days_from(first.number, august_15)]
      if has_winter {
        spans.push(days_from(Day.december_1.number + 1, Day.january_10.number - 1))
      }

      if has_autumn {
        spans.push(days_from(Day.august_16.number + 1, Day.september_2.number - 1))
      }

      days = days_from(0, 365).filter(day => spans.any(it => it.has(day)))
      typed = Edit.of(runs(@seasons[0]), spans.flat_map(it => runs(it)))
      are_apart = runs(days).size == spans.size
      expect club.eve.post_call(Server.entries.reprint(club.swift, typed)).status()
        == if are_apart { 200 } else { refused }
      if not are_apart { return }
      if days != @seasons[0] or days != @printed { @seasons.insert(0, days) }
      @printed = days
    }
    :accept_small => {
      changes_before = @seasons.size
      for index in @small_ones() {
        if @seasons[0].has(@logged[index].day) { continue }
        @seasons.insert(0, grown(@seasons[0], @logged[index].day))
        @logged[index].verdict = :accepted
      }

      outcome = accept_small(club.eve)
      expect outcome.extensions_made == @seasons.size - changes_before
      expect outcome.still_waiting == @logged.count(it => @is_in_queue(it))
    }
    :restart => {
      kill()
      start([])
    }
    :set_disabled(is_disabled) => {
      _ = club.eve.send(Server.people.set_disabled(@bob_id, is_disabled))
      if not is_disabled { @bob = :enabled } else if @bob is :enabled { @bob = :disabled }
    }
    :set_hidden(is_hidden) => {
      reply = club.eve.post_call(Server.people.set_hidden(@bob_id, is_hidden))
      expect reply.status() == if @bob is :enabled { refused } else { 200 }
      if @bob is not :enabled {
        @bob = if is_hidden { :hidden } else { :disabled }
      }
    }
    :on_sighting(choice, step) => if not @logged.is_empty() {
      @take_step(club, Int(choice) % @logged.size, step)
    }
  }
}

fn Model.take_step(edit self, club: Club, index: Int, step: Step) {
  Club { ann, eve, swift } = club
  Logged { id, day, verdict, is_bobs } = copy @logged[index]
  seen = Seen.of(Facts { sighting_id: id, species_id: swift, date: date_at(day) })
  match step {
    :correct(_) | :withdraw if is_bobs => {}
    _ if is_bobs and @bob is :hidden => {
      replies = [
        eve.post_call(Server.review.accept(seen, as_seasons(@seasons[0]))),
        eve.post_call(Server.review.start_season(seen)),
        eve.post_call(Server.review.mark_stray(seen)),
        eve.post_call(Server.review.reopen(seen)),
      ]
      expect replies.all(it => it.status() == refused)
    }
    :correct(other) => {
      correct_to(ann, id, report_on(swift, "{date_at(other.number)}", place: "Weir"))
      if other.number != day { @logged[index] = Logged { id, day: other.number } }
    }
    :withdraw => {
      take_back(ann, id)
      @logged.remove(index)
    }
    :accept(screen_age) => {
      shown = copy @seasons[Int(screen_age) % @seasons.size]
      (needed, proposed) = (days_added(@seasons[0], day), days_added(shown, day))
      grows = not needed.is_empty() and verdict != :stray and needed.all(it => proposed.has(it))
      reply = eve.post_call(Server.review.accept(seen, as_seasons(shown)))
      expect reply.status() == if grows or needed.is_empty() { 200 } else { refused }
      if grows {
        @seasons.insert(0, grown(@seasons[0], day))
        @logged[index].verdict = :accepted
      }
    }
    :start_season => {
      status = eve.post_call(Server.review.start_season(seen)).status()
      if verdict != :stray and started(@seasons[0], day) is some(days) {
        expect status == 200
        @seasons.insert(0, days)
        @logged[index].verdict = :accepted
      } else {
        expect status == if @seasons[0].has(day) { 200 } else { refused }
      }
    }
    :mark_stray => {
      is_covered = @seasons[0].has(day)
      expect eve.post_call(Server.review.mark_stray(seen)).status()
        == if is_covered { refused } else { 200 }
      if not is_covered { @logged[index].verdict = :stray }
    }
    :reopen => {
      eve.send(Server.review.reopen(seen))
      if verdict is :stray { @logged[index].verdict = :undecided }
    }
  }
}

fn Model.status(self, logged: Logged) -> Status {
  if @seasons[0].has(logged.day) {
    if logged.verdict is :accepted { :extended } else { :in_season }
  } else if logged.verdict is :stray {
    :stray
  } else {
    :waiting
  }
}

fn Model.is_in_queue(self, logged: Logged) -> Bool {
  @status(logged) is :waiting and not (logged.is_bobs and @bob is :hidden)
}

// These are positions in `logged`.
fn Model.small_ones(self) -> List<Int> {
  var small = List<Int>()
  for index, logged in @logged {
    if @is_in_queue(logged) and days_added(@seasons[0], logged.day).size <= 7 { small.push(index) }
  }

  small
}

fn Model.compare(self, club: Club) {
  Club { ann, eve, swift } = club
  shown = @logged.filter(it => not (it.is_bobs and @bob is :hidden))
  listing = ann.send(Server.guide.one(swift))
  expect listing.seasons == as_seasons(@seasons[0]) and listing.printed == as_seasons(@printed)
  expect listing.sighting_count == shown.size
  believed = shown.filter(it => @status(it) is not :stray)
  expect listing.last_seen == believed.map(it => date_at(it.day)).max()

  @compare_logbook(ann, :everyone, shown)
  @compare_logbook(ann, :species(swift), shown)
  @compare_logbook(ann, :mine, shown.filter(it => not it.is_bobs))
  @compare_logbook(eve, :strays, shown.filter(it => @status(it) is :stray))

  waiting = shown.filter(it => @status(it) is :waiting).map(it => it.id)
  offered = eve.send(Server.queue.next_cases())
  expect offered.cases.map(it => it.line.id) == waiting
  expect offered.small_count == @small_ones().size
  expect eve.send(Server.queue.count()) == waiting.size

  found = ann.send(Server.records.of_species(swift))
  expect found.history.map(it => it.before) == @seasons[1..].map(it => as_seasons(it))
  expect found.marks.sum(it => it.count) == shown.size
  for mark in found.marks {
    expect mark.count
      == shown.count(it => MonthDay(date_at(it.day)) == mark.day and @status(it) == mark.status)
  }
}

fn Model.compare_logbook(self, reader: TestClient, scope: logbook.Scope, expected: [Logged]) {
  found = reader.send(Server.logbook.page(scope, Query { page_size: 50 }))
  expect found.total == expected.size
  expect found.rows.sorted_by(it => it.id[..]).map(it => (it.id, it.date, it.status))
    == expected.map(it => (it.id, date_at(it.day), @status(it)))
}

test "the server agrees with a plain model of the club" (actions: Actions) with scenarios {
  set_time_limit(5m)
  play(() => {
    (club, printed) = (new_club(), days_from(may_1, august_15))
    (bob, bob_id) = joined_by_invitation("bob")
    var model = Model { seasons: [printed], printed, bob_id }
    for day in Day.all { model.act(club, :log(day)) }
    for day in [Day.april_20, Day.june_1, Day.december_1] {
      id = log_sighting(bob, club.swift, "{date_at(day.number)}")
      model.logged.push(Logged { id, day: day.number, is_bobs: true })
    }

    // Whatever has happened by then, Bob's sightings are hidden and come back, with a press
    // between.
    ending: List<Action> = [
      :set_disabled(true), :set_hidden(true), :accept_small, :set_disabled(false),
    ]
    model.act(club, :set_disabled(true))
    for action in actions + ending {
      model.act(club, action)
      model.compare(club)
    }
  })
}
