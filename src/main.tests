// Scenes run the real main on a simulated network, disk and clock.
import test_tabs { css, open_tab }
import server/scenarios
import ./helpers { joined, sign_in_by_form }  // stet eval uses `joined`.

// Starts the server and runs a scene.
pub fn play(scene: fn()) { play_on([], scene) }

// `files` are on its disk already. Put any settings that the server needs here, as in "LIMIT=5".
pub fn play_on(files: [(Str, [u8])], scene: fn()) {
  settings: [Str] = [
    "ADMIN_EMAIL=admin@example.com",
    "ADMIN_PASSWORD=a-password",
    "SMTP={scenarios.mail_relay_address("smtp")}",
    "MAIL_FROM=app@example.com",
    "SITE_URL=https://app.example",
  ]

  scenarios.run(main, settings: settings, files: files, scene)
}

test "the example in README.md goes as it says" with scenarios, test_tabs {
  play(() => {
    tab = open_tab("/")
    tab.click("Sign in or join")
    sign_in_by_form(tab, "admin", "a-password")
    tab.click("Load the starter guide")
    tab.click("Log a sighting")
    tab.type("Species", "swift")
    tab.press("enter")
    tab.type("Date", "2026-04-21")
    tab.click("Log it")
    expect tab.texts(css("td .badge")) == ["Waiting for review"]
    tab.click("Review 1")
    expect tab.is_visible("The season would start 10 days earlier")
    tab.click("Accept extension for Swift, Apr 21, 2026")
    expect tab.is_visible("Swift: the season is now Apr 21 – Aug 15.")
  })
}
