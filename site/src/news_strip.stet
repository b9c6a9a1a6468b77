import ../../src/news { Growth }
import ./kind_icon { KindIcon }
import ./wording { SeasonDates }

pub view NewsStrip(latest: List<Growth>) {
  if latest.is_empty() { return }

  <aside class="news">
    <h2>"Lately corrected by our members"</h2>
    <ul>
      for growth in latest {
        <li class="species-name">
          <KindIcon kind={growth.kind}/>
          <div>
            <a href="/guide/{growth.species_id}">{growth.name}</a>
            if growth.is_new_season { <p>"A new season was started"</p> }
            <p>"Now "<SeasonDates seasons={growth.after}/></p>
            <p class="muted">"Was "<SeasonDates seasons={growth.before}/></p>
          </div>
        </li>
      }
    </ul>
  </aside>
}
