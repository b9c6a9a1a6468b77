import calls { Seen }
import test_tabs { css, open_tab }
import server/scenarios { becomes_true, wait }
import ../share/seasons { during }
import ./entries
import ./helpers {
  Club, accept_small, add_species, editor, log_and_accept, log_each_in_2026, log_for_review, named,
  new_club, retyping, seasons_of, take_back,
}
import ./main { play }
import ./review

test "the first screen has the four latest extensions that still stand" with scenarios, test_tabs {
  play(() => {
    eve = editor("eve")
    ids = ["Avocet", "Bittern", "Curlew", "Dunlin", "Eider"].map(
      name => add_species(eve, name, "05-01..08-15")
    )
    for i in [1, 4, 0, 3, 2] {
      log_and_accept(eve, eve, ids[i], "2026-04-21")
      wait(1s)
    }

    tab = open_tab("/")
    expect tab.texts(css(".news a")) == ["Curlew", "Dunlin", "Avocet", "Eider"]
    expect tab.texts(css(".news li:first-child p")) == ["Now Apr 21 – Aug 15", "Was May 1 – Aug 15"]
    _ = eve.send(
      Server.entries.reprint(ids[2], retyping(seasons_of(ids[2]), during("05-01..08-15")))
    )
    expect becomes_true(
      5s,
      () => tab.texts(css(".news a")) == ["Dunlin", "Avocet", "Eider", "Bittern"],
    )
  })
}

test "after one press, it has the four species that were extended last" with scenarios, test_tabs {
  play(() => {
    eve = editor("eve")
    ids = ["Avocet", "Bittern", "Curlew", "Dunlin", "Eider"].map(
      name => add_species(eve, name, "05-01..08-15")
    )
    for i in [1, 4, 0, 3, 2] { log_each_in_2026(eve, ids[i], ["04-28"]) }
    log_each_in_2026(eve, ids[1], ["04-25"])
    _ = accept_small(eve)

    tab = open_tab("/")
    expect tab.texts(css(".news a")) == ["Bittern", "Curlew", "Dunlin", "Avocet"]
    expect tab.texts(css(".news li:first-child p"))
      == ["Now Apr 25 – Aug 15", "Was Apr 28 – Aug 15"]
  })
}

test "news outlasts its sighting, but not its entry, whose name then starts afresh"
    with scenarios, test_tabs {
  play(() => {
    Club { ann, eve, swift } = new_club()
    seen = log_for_review(ann, swift, "2026-04-21")
    _ = eve.send(Server.review.accept(seen, seasons_of(swift)))
    take_back(ann, seen.value.sighting_id)
    expect open_tab("/").texts(css(".news h2, .news a"))
      == ["Lately corrected by our members", "Swift"]

    eve.send(Server.entries.remove(swift, Seen.of(named("Swift"))))
    expect open_tab("/").count(css(".news")) == 0
    again = add_species(eve, "Swift", "05-01..08-15")
    expect open_tab("/guide/{again}").is_visible("It's still just as it was printed.")
  })
}
