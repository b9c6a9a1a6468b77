// The first screen.
import ../../src/guide
import ./layout { Layout }

view WeekScreen() at "/" in Layout {
  live listings = await Server.guide.list()

  <h1>"What to look for"</h1>
  <ul class="list">
    for listing in @listings { <li>{listing.details.name}</li> }
  </ul>
}
