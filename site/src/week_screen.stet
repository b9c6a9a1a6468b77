// The first screen.
import ../../src/account
import ../../src/guide
import ./layout { Layout }

view WeekScreen() at "/" in Layout {
  live name = await Server.account.my_name()
  live listings = await Server.guide.list()

  <header>
    <h1>{@name}</h1>
    <button on.click={Server.sign_out("/")}>"Sign out"</button>
  </header>
  <ul class="list">
    for listing in @listings { <li>{listing.details.name}</li> }
  </ul>
}
