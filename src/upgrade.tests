// The server starts on what was saved by the last release in which a species had one season.
import test_tabs { css }
import server/scenarios { kill, start }
import ./account { signed_in }
import ./main { play_on }

with scenarios, test_tabs

// That release's server wrote this in a scene. In `new_club()`, Eve accepted a swift on 28 April
// 2026, marked one on 25 December as a stray, and left one on 10 October waiting.
const journal: [u8] = embed "samples/one_season.journal"

test "an entry that was saved with one season reads as it did, and can gain another" {
  play_on([("data/state.1", journal)], () => {
    tab = signed_in("eve").open_tab("/")
    expect tab.texts(css(".news p")) == ["Now Apr 28 – Aug 15", "Was May 1 – Aug 15"]
    tab.click("Swift")
    expect tab.texts(css(".facts dt")) == ["Season", "As printed", "Today", "Last seen"]
    expect tab.texts(css(".facts dd"))
      == ["Apr 28 – Aug 15", "May 1 – Aug 15", "Due in 58 days", "Oct 10, 2026"]
    expect tab.texts(css(".history strong, .history small, .history .muted")) == [
      "Extended to Apr 28 – Aug 15",
      "It was May 1 – Aug 15, until a sighting on Apr 28, 2026.",
      "Mar 1, 2027, by eve",
    ]
    expect tab.texts(css("td .badge")) == ["Stray", "Waiting for review", "Extended the season"]
    tab.visit("/review")
    expect tab.texts(css(".effect")) == ["The season would end 56 days later"]

    // Old rows and new ones then sit side by side.
    tab.click("Start a new season from Swift, Oct 10, 2026")
    kill()
    start([])
    tab.visit("/")
    tab.click("Swift")
    expect tab.texts(css(".history strong")) == [
      "A new season was started, making Apr 28 – Aug 15 and Oct 10",
      "Extended to Apr 28 – Aug 15",
    ]
  })
}
