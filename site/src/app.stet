import site
import widgets/shortcuts
import widgets/tooltips
import ./address
import ./giant
import ./keys
import ./views/book { Book }
import ./views/bookmarks { Trails }
import ./views/ending { Ending }
import ./views/map { Country }
import ./views/portrait { Greeting }

const config = site.Config { base: "./" }

view Page() {
  var listener = shortcuts.Listener()

  <div
    class="desk light"
    on.keydown={if @listener.press(event, keys.heard) is some(it) { keys.run(it) }}
  >
    <aside class="side"><Greeting/><Country/><Trails/></aside>
    <Book/>
    if giant.is_celebrating { <Ending/> }
    <tooltips.Tooltips/>
  </div>
}
