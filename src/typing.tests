// What's been entered in a form isn't lost when the form is left.
import test_tabs
import server/scenarios { wait }
import ./main { play }
import ./review { new_club }

with scenarios, test_tabs

test "a member looks something up in the guide, and comes back to finish their sighting" {
  play(() => {
    tab = new_club().ann.open_tab("/log")
    tab.type("Species", "swi")
    tab.press("enter")
    tab.type("Place (optional)", "Belfry")
    tab.click("This place is sensitive")
    tab.click("Field guide")
    tab.back()
    wait(1s)
    expect tab.value("Place (optional)") == "Belfry" and tab.is_checked("This place is sensitive")
  })
}
