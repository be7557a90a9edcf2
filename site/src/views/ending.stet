// The two endings. First the kettle is found, and then everything is home.
import widgets/dialog
import ../diary/cast { Possession }
import ../giant
import ../hunt/search
import ../progress
import ../prose/dealings
import ../prose/remarks
import ../reading
import ./drawings { PossessionDoodle }

pub view Ending() {
  <dialog.Dialog
    class="leaf ending"
    aria-label={if progress.wanted is none { "Everything is home" } else { "The kettle is found" }}
    on.close={giant.stop_celebrating()}
  >
    if progress.wanted is none { <Homecoming/> } else { <Tea/> }
    <footer>
      <button on.click={giant.stop_celebrating()}>"Keep reading"</button>
      <button class="primary" on.click={giant.fetch_next_diary()}>"Search another diary"</button>
    </footer>
  </dialog.Dialog>
}

view Tea() {
  <div class="boiling">
    <svg class="steam" viewBox="0 0 40 60" aria-hidden="true">
      <path d="M26 58Q14 46 24 34T18 6"/>
      <path d="M18 56Q4 46 12 36T6 16"/>
      <path d="M33 54Q28 44 34 36T32 16"/>
    </svg>
    <PossessionDoodle possession={:kettle}/>
  </div>
  <h2 tabindex="-1" autofocus>"Tea at last!"</h2>
  <ol>
    for step in search.solution(progress.steps) {
      <li><PossessionDoodle possession={step.move.possession}/>{remarks.recap(step)}</li>
    }
  </ol>
  <p>"“And there it was. I knew I’d put it somewhere safe.”"</p>
}

view Homecoming() {
  <div class="shelf">
    for thing in Possession.all { <PossessionDoodle possession={thing}/> }
  </div>
  <h2 tabindex="-1" autofocus>"Everything is home!"</h2>
  <ol>
    for thing in Possession.all {
      story = dealings.recap(reading.book, progress.recovery.fetched, thing) else continue
      <li><PossessionDoodle possession={thing}/>{story}</li>
    }
  </ol>
  <p>"“There. Now I shall put them all somewhere safe.”"</p>
}
