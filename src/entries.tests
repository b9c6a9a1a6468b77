import test_tabs { css }
import server/scenarios { anonymous, wait }
import ../share/seasons { during, spans, whimbrel }
import ./guide
import ./helpers {
  Club, add_species, add_whimbrel, editor, joined, log_and_accept, log_for_review, named, new_club,
  retyping, seasons_of, type_season,
}
import ./main { play }
import ./records

with scenarios

test "an editor adds, renames and removes entries, which a visitor reads in order" {
  play(() => {
    eve = editor("eve")
    (swift, wren) =
      (add_species(eve, "Swift", "05-01..08-15"), add_species(eve, "Wren", "01-01..12-31"))
    _ = add_species(eve, "bluebell", "04-10..05-20")
    _ = eve.send(Server.entries.describe(wren, Edit.of(named("Wren"), named("Jenny wren"))))
    eve.send(Server.entries.remove(swift, Seen.of(named("Swift"))))
    names = anonymous().send(Server.guide.list()).map(it => it.details.name)
    expect names == ["bluebell", "Jenny wren"]
  })
}

test "a name with an accent is listed with its letter" {
  play(() => {
    eve = editor("eve")
    for name in ["Wren", "Rüppell's warbler", "Érable", "Rustic bunting", " Swift"] {
      _ = add_species(eve, name, "05-01..08-15")
    }

    expect eve.send(Server.guide.list()).map(it => it.details.name)
      == ["Érable", "Rüppell's warbler", "Rustic bunting", " Swift", "Wren"]
  })
}

test "no two entries have the same name" {
  play(() => {
    eve = editor("eve")
    (_, wren) =
      (add_species(eve, "Swift", "05-01..08-15"), add_species(eve, "Wren", "01-01..12-31"))
    refusal = "The guide already has an entry for Swift."
    expect add_species(eve, " SWIFT", "05-01..08-15") fails e and e.message == refusal
    renaming = Server.entries.describe(wren, Edit.of(named("Wren"), named("swift")))
    expect eve.send(renaming) fails e and e.message == refusal
  })
}

test "a second space doesn't make a new name" {
  play(() => {
    eve = editor("eve")
    _ = add_species(eve, "Common frog", "02-01..10-31")
    expect add_species(eve, "Common  frog", "02-01..10-31") fails e
      and e.message == "The guide already has an entry for Common frog."
  })
}

// Text that's typed on a phone, or pasted from a book or a web page, has these.
test "nor does anything else that a reader can't see, however the name comes in" {
  play(() => {
    eve = editor("eve")
    (plain, disguised) = each(
      ("Common frog", "Common\u{a0}frog"),
      ("Common frog", "common \t frog"),
      ("Chiffchaff", "Chiff\u{ad}chaff"),
      ("Swift", "Swift\u{200b}"),
      ("Kingfisher", "King\u{fb01}sher"),
      ("St John's wort", "St John’s wort"),
    )
    _ = add_species(eve, disguised, "05-01..08-15")
    refusal = "The guide already has an entry for {disguised}."
    expect add_species(eve, plain, "05-01..08-15") fails e and e.message == refusal
    wren = add_species(eve, "Wren", "01-01..12-31")
    renaming = Server.entries.describe(wren, Edit.of(named("Wren"), named(plain)))
    expect eve.send(renaming) fails e and e.message == refusal
    eve.send(Server.entries.add_starter_guide())
    expect eve.send(Server.guide.list()).all(it => it.details.name != plain)
  })
}

const apostrophes: [Str] = ["'", "`", "\u{b4}", "\u{2bc}", "\u{2018}", "\u{2019}", "\u{2032}"]

test "nor does another apostrophe, or œ or æ, though an entry's own name can be respelled" {
  play(() => {
    Club { eve, swift, .. } = new_club()
    phoebe = add_species(eve, "Phoebe", "05-01..08-15")
    for name in ["Cetti's warbler", "Caesar's mushroom"] {
      _ = add_species(eve, name, "05-01..08-15")
    }

    twins: List<(Text, Text)> = apostrophes.map(it => ("Cetti{it}s warbler", "Cetti's warbler"))
      + [("Phœbe", "Phoebe"), ("PHŒBE", "Phoebe"), ("Cæsar‘s mushroom", "Caesar's mushroom")]
    for (twin, original) in twins {
      refusal = "The guide already has an entry for {original}."
      expect add_species(eve, twin, "05-01..08-15") fails e and e.message == refusal
      renaming = Server.entries.describe(swift, Edit.of(named("Swift"), named(twin)))
      expect eve.send(renaming) fails e and e.message == refusal
    }

    _ = eve.send(Server.entries.describe(phoebe, Edit.of(named("Phoebe"), named("Phœbe"))))
    expect eve.send(Server.guide.one(phoebe)).details.name == "Phœbe"
  })
}

test "a change from an old screen doesn't undo another editor's" {
  play(() => {
    (eve, flo) = (editor("eve"), editor("flo"))
    swift = add_species(eve, "Swift", "05-01..08-15")
    as_it_was = seasons_of(swift)
    _ = eve.send(Server.entries.reprint(swift, retyping(as_it_was, during("04-20..08-15"))))
    _ = eve.send(Server.entries.describe(swift, Edit.of(named("Swift"), named("Common swift"))))

    reprinting = Server.entries.reprint(swift, retyping(as_it_was, during("05-01..08-20")))
    expect flo.send(reprinting) fails e and e.code == "changed_elsewhere"
    renaming = Server.entries.describe(swift, Edit.of(named("Swift"), named("Devil bird")))
    expect flo.send(renaming) fails e and e.code == "changed_elsewhere"
    expect flo.send(Server.entries.remove(swift, Seen.of(named("Swift")))) fails e
      and e.code == "changed_elsewhere"
    expect seasons_of(swift) == during("04-20..08-15")
  })
}

test "reprinting an extended season as it stands makes those the printed dates, once" {
  play(() => {
    Club { ann, eve, swift } = new_club()
    log_and_accept(ann, eve, swift, "2026-04-21")
    grown = seasons_of(swift)
    for _ in 0..2 {
      _ = eve.send(Server.entries.reprint(swift, retyping(grown, grown)))
    }

    expect eve.send(Server.guide.one(swift)).printed == grown
    expect eve.send(Server.records.of_species(swift)).history.size == 2
  })
}

test "members and visitors can't change the guide" {
  play(() => {
    swift = add_species(editor("eve"), "Swift", "05-01..08-15")
    dragon = NewEntry { details: named("Dragon"), seasons: spans("01-01..01-02") }
    shorter = retyping(seasons_of(swift), during("06-01..06-02"))
    for (caller, status) in [(joined("ann"), 403), (anonymous(), 401)] {
      replies = [
        caller.post_call(Server.entries.add_starter_guide()),
        caller.post_call(Server.entries.add(dragon)),
        caller.post_call(Server.entries.describe(swift, Edit.of(named("Swift"), named("Dragon")))),
        caller.post_call(Server.entries.reprint(swift, shorter)),
        caller.post_call(Server.entries.remove(swift, Seen.of(named("Swift")))),
      ]
      expect replies.all(reply => reply.status() == status)
    }
  })
}

test "the starter guide neither repeats nor replaces an entry" {
  play(() => {
    eve = editor("eve")
    swift = add_species(eve, "Swift", "04-01..09-01")
    for _ in 0..2 { eve.send(Server.entries.add_starter_guide()) }
    expect anonymous().send(Server.guide.list()).size == 25
    expect seasons_of(swift) == during("04-01..09-01")
  })
}

test "too few seasons, too many, or two that meet are refused, in a new entry or a reprint" {
  play(() => {
    eve = editor("eve")
    id = add_whimbrel(eve)
    for (typed, reason) in [
      ("", "one to three"),
      ("01-01..01-02 02-01..02-02 03-01..03-02 04-01..04-02", "one to three"),
      ("03-01..04-30 05-01..06-01", "overlap or touch"),
      ("11-01..12-31 01-01..02-01", "overlap or touch"),
      ("11-01..03-10 01-05..01-20", "overlap or touch"),
      ("01-01..12-31 06-01..06-10", "overlap or touch"),
    ] {
      expect add_species(eve, "Dodo", typed) fails e and e.message.contains(reason)
      reprinting = Server.entries.reprint(id, Edit.of(whimbrel().list, spans(typed)))
      expect eve.send(reprinting) fails e and e.message.contains(reason)
    }

    expect eve.send(Server.guide.list()).map(it => it.seasons) == [whimbrel()]
  })
}

test "seasons with one day between them are saved, in a new entry or a reprint" {
  play(() => {
    (eve, typed) = (editor("eve"), each("03-01..04-30 05-02..06-01", "01-01..02-28 03-01..04-30"))
    expect seasons_of(add_species(eve, "Brimstone", typed)) == during(typed)
    id = add_whimbrel(eve)
    _ = eve.send(Server.entries.reprint(id, Edit.of(whimbrel().list, spans(typed).reversed())))
    expect seasons_of(id) == during(typed)
      and eve.send(Server.guide.one(id)).printed == during(typed)
  })
}

// ## Through the page

test "an editor types the autumn first, is told when seasons touch, and sees the spring first"
    with test_tabs {
  play(() => {
    tab = editor("eve").open_tab("/new-entry")
    tab.type("Name", "Whimbrel")
    tab.type("Description", "It whistles seven times.")
    tab.click("Add a season")
    type_season(tab, 1, ("August", "21"), ("September", "30"))
    type_season(tab, 2, ("March", "15"), ("August", "20"))
    expect tab.has_text(css("output"), "can't overlap or touch")
    tab.click("Add to the guide")
    expect tab.has_text(css(".form-error"), "can't overlap or touch")

    type_season(tab, 2, ("March", "15"), ("May", "15"))
    expect tab.texts(css("output")) == ["Mar 15 – May 15 and Aug 21 – Sep 30"]
    tab.click("Add a season")
    expect not tab.is_visible("Add a season")
    tab.click("Remove season 3")
    tab.click("Add to the guide")
    expect tab.texts(css(".facts div:first-child > *"))
      == ["Seasons", "Mar 15 – May 15 and Aug 21 – Sep 30"]
    tab.visit("/new-entry")
    wait(1s)
    expect tab.value("Name") == "" and tab.count(css(".season-row")) == 1
  })
}

test "an editor reprints three seasons, then two, then the whole year" with test_tabs {
  play(() => {
    eve = editor("eve")
    id = add_whimbrel(eve)
    tab = eve.open_tab("/guide/{id}/edit")
    tab.click("Add a season")
    type_season(tab, 3, ("January", "5"), ("January", "9"))
    tab.click("Reprint")
    expect seasons_of(id) == during("01-05..01-09 03-15..05-15 08-21..09-30")
    expect tab.count(css(".season-row")) == 3 and tab.value("Last day of season 1") == "9"
    tab.click("Remove season 2")
    tab.click("Reprint")
    expect seasons_of(id) == during("01-05..01-09 08-21..09-30")
    tab.click("It's here all year")
    tab.click("Reprint")
    expect seasons_of(id) == during("01-01..12-31") and not tab.is_visible("Remove season 1")
  })
}

test "an editor adds a winter visitor, is told of each mistake, and removes it" with test_tabs {
  play(() => {
    tab = new_club().eve.open_tab("/guide")
    tab.click("Add a species")
    tab.type("Name", "Swift")
    tab.type("Kind", "Bird")
    tab.type("Description", "A winter thrush.")
    tab.click("It's here all year")
    expect tab.texts(css("output")) == ["All year"]
    tab.type("First month", "October")
    tab.type("First day", "5")
    tab.type("Last month", "February")
    tab.type("Last day", "30")
    tab.click("Add to the guide")
    expect tab.has_text(css("form"), "That month doesn't have so many days.")

    tab.type("Last day", "29")
    expect tab.is_visible("Oct 5 – Feb 29, across New Year")
    tab.click("Add to the guide")
    expect tab.has_text(css("form"), "The guide already has an entry for Swift.")
    tab.type("Name", "Fieldfare")
    tab.click("Add to the guide")
    expect tab.texts(css("h1")) == ["Fieldfare"] and tab.is_visible("Oct 5 – Feb 29")

    tab.click("Edit entry")
    tab.click("Remove this entry")
    tab.click("Remove")
    expect tab.texts(css(".row-link")) == ["Swift"]
  })
}

test "an editor presses Reprint with no change, to make an extension part of the print"
    with test_tabs {
  play(() => {
    Club { ann, eve, swift } = new_club()
    log_and_accept(ann, eve, swift, "2026-04-21")
    tab = eve.open_tab("/guide/{swift}/edit")
    tab.click("Reprint")
    expect tab.is_visible("The season has been saved.")
    tab.click("Back to the entry")
    expect tab.texts(css(".facts dt")) == ["Season", "Today", "Last seen"]
    expect tab.is_visible("Reprinted as Apr 21 – Aug 15")
  })
}

test "a member isn't offered the editors' forms" with test_tabs {
  play(() => {
    Club { ann, swift, .. } = new_club()
    tab = ann.open_tab("/guide")
    expect not tab.is_visible("Add a species")
    tab.click("Swift")
    expect not tab.is_visible("Edit entry")
    tab.visit("/guide/{swift}/edit")
    expect tab.is_visible("Only editors can change the guide.")
  })
}

test "three seasons fit a phone and a tablet, and no season is split over two lines"
    with test_tabs {
  set_time_limit(3m)
  play(() => {
    Club { ann, eve, .. } = new_club()
    id = add_species(eve, "Whimbrel", "03-15..05-15 08-21..09-30 11-20..12-10")
    log_and_accept(ann, eve, id, "2026-12-20")
    _ = log_for_review(ann, id, "2026-07-03")
    tab = eve.open_tab("/")
    for width in [360, 800] {
      tab.resize(width, 740)
      for address in [
        "/?week_of=2026-05-11",
        "/guide",
        "/guide/{id}",
        "/guide/{id}/edit",
        "/review",
        "/log?species_id={id}",
      ] {
        tab.visit(address)
        boxes = tab.bounding_boxes(css(".season-dates"))
        expect boxes.size >= 3
          and boxes.all(it => it.height < 32.0 and it.x + it.width <= F64(width))
        expect not tab.overflows_horizontally(css("html"))
      }
    }
  })
}
