import site
import widgets/shortcuts
import widgets/tooltips
import ./address
import ./keys
import ./views/book { Book }
import ./views/bookmarks { Trails }
import ./views/map { Country }

const config = site.Config { base: "./" }

view Page() {
  var listener = shortcuts.Listener()

  <div
    class="desk light"
    on.keydown={if @listener.press(event, keys.heard) is some(it) { keys.run(it) }}
  >
    <aside class="side"><Country/><Trails/></aside>
    <Book/>
    <tooltips.Tooltips/>
  </div>
}
