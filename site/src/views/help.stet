// How to read the diary, and how to find the kettle.
import widgets/dialog
import widgets/shortcuts
import ../diary/calendar { moment_count }
import ../keys

pub view FirstSteps() {
  <ol class="first-steps">
    <li><b>"Zoom in"</b>" on a sentence that hints at the kettle, down to the very moment."</li>
    <li><b>"Bookmark"</b>" it, and it joins the trail."</li>
    <li><b>"Send the giant"</b>" to where the trail ends, by choosing it on the map."</li>
  </ol>
}

pub view Help(on.close) {
  <dialog.Dialog class="leaf help" aria-label="How to play" on.close={on.close()}>
    <h2 tabindex="-1" autofocus>"Reading between the lines"</h2>
    <p>
      "The diary has {moment_count.with_commas()} moments, and each is written as you reach it."
    </p>
    <FirstSteps/>
    <p>
      "Click a sentence to open or close it, and scroll or drag to read on. To zoom freely, pinch, "
      "or hold Ctrl while you scroll."
    </p>
    <p>
      "The doodles by a century or a decade are the things that moved in it. The figures are goods "
      "gained and lost, and they always add up to those of their summary."
    </p>
    <shortcuts.Sheet commands={keys.commands}/>
    <footer><button class="primary" on.click={on.close()}>"Back to the diary"</button></footer>
  </dialog.Dialog>
}
