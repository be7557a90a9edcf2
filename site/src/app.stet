import site
import widgets/shortcuts
import widgets/tooltips
import ./address
import ./giant
import ./keys
import ./progress
import ./saves
import ./views/book { Book }
import ./views/ending { Ending }
import ./views/household { Household }
import ./views/map { Country }
import ./views/portrait { Greeting }
import ./views/trails { Trails }

const config = site.Config { base: "./" }

view Page() {
  var listener = shortcuts.Listener()

  // This only matters on a small screen, which hasn't room for both the map and the book.
  var is_showing_map = false

  fn hear(key: KeyEvent) {
    // While the map covers the book, the keys are left to scroll it. See small-screens.css.
    if @is_showing_map and Window.matches_media("(width < 760px)") { return }
    if @listener.press(key, keys.heard) is some(shortcut) { keys.run(shortcut) }
  }

  // He mustn't be seen to miss a kettle that he has found.
  if saves.is_loading { return }

  <div class="desk light" class.showing-map={@is_showing_map} on.keydown={hear(event)}>
    <aside class="side">
      <Greeting/>
      <div class="map-and-bookmarks">
        <Country/>
        if progress.is_kettle_found { <Household/> }
        <Trails on.turn_page={@is_showing_map = false}/>
      </div>
    </aside>
    <Book/>
    <div class="segmented" role="group" aria-label="Show">
      <button aria-pressed={not @is_showing_map} on.click={@is_showing_map = false}>"Diary"</button>
      <button aria-pressed={@is_showing_map} on.click={@is_showing_map = true}>
        "Map and bookmarks"
      </button>
    </div>
    if giant.is_celebrating { <Ending/> }
    <tooltips.Tooltips/>
  </div>
}
