import test_tabs { css, open_blank_tab, open_tab }
import server/scenarios { wait }
import ../share/seasons { during }
import ./entries
import ./helpers {
  Club, add_species, add_whimbrel, bar, editor, joined, log_and_accept, log_for_review,
  log_sighting, new_club, retyping, seasons_of, take_back,
}
import ./main { play }
import ./review

with scenarios, test_tabs

// ## The field guide

test "the guide lists each species with its season and its count" {
  play(() => {
    Club { ann, eve, swift } = new_club()
    _ = add_species(eve, "Redwing", "10-05..03-31")
    _ = add_species(eve, "Wren", "03-01..02-29")
    _ = log_sighting(ann, swift, "2026-06-01")
    log_and_accept(ann, eve, swift, "2026-04-21")
    tab = open_tab("/guide")
    expect tab.texts(css(".row-link")) == ["Redwing", "Swift", "Wren"]
    expect tab.texts(css("td.season-cell")) == ["Oct 5 – Mar 31", "Apr 21 – Aug 15", "All year"]
    expect tab.texts(css("td.count-cell")) == ["0", "2", "0"]

    tab.type(css("input[type=search]"), "swi")
    expect bar(tab, ".base rect") == "121+107" and bar(tab, ".added rect") == "111+117"
    expect tab.attribute(css(".mark"), "x1") == "60.5"
    tab.type(css("input[type=search]"), "redw")
    expect bar(tab, ".base rect:first-child") == "0+91"
      and bar(tab, ".base rect:last-child") == "278+88"
  })
}

test "the guide draws every season, and sorts by the first" {
  play(() => {
    Club { ann, eve, .. } = new_club()
    id = add_whimbrel(eve)
    _ = add_species(eve, "Ruff", "11-01..01-31 04-01..04-20 07-01..07-01")
    log_and_accept(ann, eve, id, "2026-08-11")
    tab = open_tab("/guide")
    tab.click(css("th button", text: "Season"))
    expect tab.texts(css("td.season-cell")) == [
      "Mar 15 – May 15 and Aug 11 – Sep 30",
      "Apr 1 – Apr 20, Jul 1 and Nov 1 – Jan 31",
      "May 1 – Aug 15",
    ]

    tab.type(css("input[type=search]"), "whim")
    expect bar(tab, ".base rect:first-child") == "74+62"
      and bar(tab, ".added rect:first-child") == "74+62"
    expect bar(tab, ".base rect:last-child") == "233+41"
      and bar(tab, ".added rect:last-child") == "223+51"

    tab.click("Whimbrel")
    expect tab.attribute(css(".printed .arc:last-child"), "stroke-dasharray") == "41 366"
    expect tab.attribute(css(".grown .arc:last-child"), "stroke-dasharray") == "51 366"
    expect tab.texts(css(".history strong, .history small")) == [
      "Extended to Mar 15 – May 15 and Aug 11 – Sep 30",
      "It was Mar 15 – May 15 and Aug 21 – Sep 30, until a sighting on Aug 11, 2026.",
    ]
  })
}

test "an empty guide offers the starter guide, but only to an editor" {
  play(() => {
    member = joined("ann").open_tab("/guide")
    expect member.is_visible("The guide has no entries yet")
      and not member.is_visible("Load the starter guide")
    tab = editor("eve").open_tab("/guide")
    tab.click("Load the starter guide")
    expect tab.is_visible("25 species, and when to find them")
  })
}

// ## The week

// A scene starts on Monday 1 March 2027.
test "a visitor sees what to look for this week, and in the next" {
  play(() => {
    editor("eve").send(Server.entries.add_starter_guide())
    tab = open_tab("/")
    expect tab.texts(css(".dates")) == ["Mar 1 – Mar 7, 2027"]
    expect tab.texts(css(".phase-beginning h3")) == ["Brimstone", "Primrose"]
    expect tab.texts(css(".phase-ending h3")) == ["Snowdrop", "Waxwing"]
    expect tab.texts(css(".phase-under_way h3"))
      == ["Common frog", "Hazel", "Lesser celandine", "Redwing", "Scarlet elf cup"]
    expect tab.texts(css(".phase-coming h3"))
      == ["Blackthorn", "Chiffchaff", "Hedgehog", "Wood anemone"]
    expect tab.texts(css(".phase-all_year h3")) == ["Kingfisher"]
    expect tab.texts(css(".figure")) == ["10"] and tab.count(css(".ring")) == 10

    tab.click("Week after")
    expect tab.texts(css(".phase-beginning h3")) == ["Blackthorn", "Chiffchaff"]
    tab.click("Back to this week")
    tab.click("Week before")
    expect tab.texts(css(".dates")) == ["Feb 22 – Feb 28, 2027"]
    tab.visit("/?week_of=9999-12-31")
    expect tab.texts(css(".dates")) == ["Mar 1 – Mar 7, 2027"]
  })
}

test "an extension brings a species into an earlier week, on a visitor's open page" {
  play(() => {
    Club { ann, eve, swift } = new_club()
    tab = open_tab("/?week_of=2027-04-21")
    expect tab.texts(css(".phase-coming h3")) == ["Swift"] and tab.texts(css(".figure")) == ["0"]
    log_and_accept(ann, eve, swift, "2026-04-21")
    wait(3s)
    expect tab.texts(css(".phase-beginning strong")) == ["Apr 21 – Aug 15"]
    expect bar(tab, ".base rect") == "121+107" and bar(tab, ".added rect") == "111+117"
    expect tab.attribute(css(".ring .arc"), "stroke-dasharray") == "117 366"
    expect tab.attribute(css(".marked .arc"), "stroke-dasharray") == "7 366"
  })
}

test "a whimbrel is listed for each of its passages, and not between them" {
  play(() => {
    _ = add_whimbrel(editor("eve"))
    tab = open_tab("/")
    for (monday, listed, count) in [
      ("05-11", "Last chance, Whimbrel, Back on Aug 21", "1"),
      ("07-06", "", "0"),
      ("07-20", "", "0"),
      ("07-27", "Coming soon, Whimbrel", "0"),
      ("08-17", "Just beginning, Whimbrel", "1"),
      ("09-28", "Last chance, Whimbrel, Back on Mar 15", "1"),
    ] {
      tab.visit("/?week_of=2026-{monday}")
      expect tab.texts(css(".groups h2, .groups h3, .back")).join(", ") == listed
      expect tab.texts(css(".figure")) == [count]
    }

    expect tab.attribute(css(".ring"), "data-tip")
      == "Whimbrel, Mar 15 – May 15 and Aug 21 – Sep 30"
    expect tab.attribute(css(".ring .arc:first-child"), "stroke-dasharray") == "62 366"
    expect tab.attribute(css(".ring .arc:last-child"), "stroke-dasharray") == "41 366"
  })
}

test "a species with one season doesn't say when it's back" {
  play(() => {
    _ = new_club()
    tab = open_tab("/?week_of=2026-08-10")
    expect tab.texts(css(".groups h2, .groups h3, .back")) == ["Last chance", "Swift"]
  })
}

test "the week is the reader's, and turns over at their midnight" {
  play(() => {
    tab = open_blank_tab()
    tab.set_time_zone("Pacific/Honolulu")
    tab.visit("/")
    expect tab.texts(css(".dates")) == ["Feb 22 – Feb 28, 2027"]
    wait(62m)
    expect tab.texts(css(".dates")) == ["Mar 1 – Mar 7, 2027"]
  })
}

// ## When a species was last seen

test "a card has the latest date that was seen, whichever was logged last" {
  play(() => {
    Club { ann, swift, .. } = new_club()
    for day in ["2026-06-01", "2026-07-04", "2025-08-01"] { _ = log_sighting(ann, swift, day) }
    expect open_tab("/").has_text(css(".empty"), "Nothing in the guide is due just now.")
    expect open_tab("/?week_of=2027-06-01").is_visible("Last seen Jul 4, 2026")
  })
}

// What a visitor reads of when the swift was last seen: on its card, on its page, and its count.
fn last_seen(swift: Str) -> (Text, Text, Text) {
  tab = open_tab("/?week_of=2026-06-01")
  card = tab.texts(css(".species-card .muted")).join("")
  tab.visit("/guide/{swift}")
  (card, tab.texts(css(".facts div:last-child dd")).join(""), tab.texts(css(".figure")).join(""))
}

test "a stray is counted, but isn't when a species was last seen" {
  play(() => {
    Club { ann, eve, swift } = new_club()
    (august, september) =
      (log_sighting(ann, swift, "2026-08-10"), log_for_review(ann, swift, "2026-09-01"))
    expect last_seen(swift) == ("Last seen Sep 1, 2026", "Sep 1, 2026", "2")
    eve.send(Server.review.mark_stray(september))
    expect last_seen(swift) == ("Last seen Aug 10, 2026", "Aug 10, 2026", "2")
    take_back(ann, august)
    expect last_seen(swift) == ("", "Not yet", "1")

    // It's no longer a stray once the season covers it.
    longer = retyping(seasons_of(swift), during("05-01..09-05"))
    _ = eve.send(Server.entries.reprint(swift, longer))
    expect last_seen(swift) == ("Last seen Sep 1, 2026", "Sep 1, 2026", "1")
  })
}
