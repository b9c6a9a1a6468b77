// A member's own sightings, and the whole club's.
import widgets/tabs
import ../../src/account
import ./layout { Layout }
import ./sightings_table { SightingsTable }

table Whose | label: Str {
  mine      | "Mine"
  club      | "The whole club's"
}

view SightingsScreen(edit whose: Whose = :mine) at "/sightings" in Layout {
  live member = await Server.account.member()

  <title>"Sightings"</title>
  <header>
    <hgroup><h1>"Sightings"</h1><p>"What have you seen lately, {@member.name}?"</p></hgroup>
  </header>
  <div>
    <tabs.Tabs
      id="whose"
      aria-label="Whose sightings"
      items={Whose.all}
      selected={@whose}
      on.select={@whose = value}
    >
      view label(choice) { {choice.label} }
    </tabs.Tabs>
    <tabs.Panel id="whose">
      match @whose {
        :mine => <SightingsTable scope={:mine} empty="You haven't logged a sighting yet."/>
        :club => <SightingsTable scope={:everyone} empty="Nobody has logged a sighting yet."/>
      }
    </tabs.Panel>
  </div>
}
