import site
import widgets/shortcuts
import widgets/tooltips
import ./address
import ./giant
import ./keys
import ./progress
import ./saves
import ./views/book { Book }
import ./views/ending { Ending }
import ./views/household { Household }
import ./views/map { Country }
import ./views/portrait { Greeting }
import ./views/trails { Trails }

const config = site.Config { base: "./" }

view Page() {
  var listener = shortcuts.Listener()

  // This only matters on a small screen, which hasn't room for both the notes and the book.
  var is_showing_notes = false

  fn hear(key: KeyEvent) {
    // While the notes cover the book, the keys are left to scroll them. See small-screens.css.
    if @is_showing_notes and Window.matches_media("(width < 760px)") { return }
    if @listener.press(key, keys.heard) is some(shortcut) { keys.run(shortcut) }
  }

  // He mustn't be seen to miss a kettle that he has found.
  if saves.is_loading { return }

  <div class="desk light" class.showing-notes={@is_showing_notes} on.keydown={hear(event)}>
    <aside class="side">
      <Greeting/>
      <div class="notes">
        <Country/>
        if progress.is_kettle_found { <Household/> }
        <Trails on.turn_page={@is_showing_notes = false}/>
      </div>
    </aside>
    <Book/>
    <div class="segmented" role="group" aria-label="Show">
      <button aria-pressed={not @is_showing_notes} on.click={@is_showing_notes = false}>
        "Diary"
      </button>
      <button aria-pressed={@is_showing_notes} on.click={@is_showing_notes = true}>
        "Map and bookmarks"
      </button>
    </div>
    if giant.is_celebrating { <Ending/> }
    <tooltips.Tooltips/>
  </div>
}
