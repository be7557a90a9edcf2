// How to read the diary, and how to bring the giant's things home.
import widgets/dialog
import widgets/shortcuts
import ../diary/calendar { moment_count }
import ../keys
import ./offers { HaulRule }

pub view FirstSteps() {
  <ol class="first-steps">
    <li><b>"Zoom in"</b>" on a sentence that hints at the kettle, down to the very moment."</li>
    <li><b>"Bookmark"</b>" it, and it joins the trail."</li>
    <li><b>"Send the giant"</b>" to where the trail ends, by choosing it on the map."</li>
  </ol>
}

pub view Help(on.close) {
  <dialog.Dialog class="leaf help" aria-label="How to play" on.close={on.close()}>
    <h2 tabindex="-1" autofocus>"Reading between the lines"</h2>
    <p>
      "The diary has {moment_count.with_commas()} moments, and each is written as you reach it."
    </p>
    <FirstSteps/>
    <p>
      "Click a sentence to open or close it, and scroll or drag to read on. To zoom freely, pinch, "
      "or hold Ctrl while you scroll."
    </p>
    <p>
      "The doodles by a century or a decade are the things that moved in it. The figures are goods "
      "gained and lost, and they always add up to those of their summary."
    </p>
    <h3>"Pick things up on the way"</h3>
    <p>
      <b>"Prove that a thing is his."</b>
      " Bookmark its last leaving home and every move since, and send him to it. From a wild place "
      "it comes home at once, even before tea, unless the kettle is in it. The walk that finds the "
      "kettle brings only that."
    </p>
    <h3>"After tea, fetch the rest"</h3>
    <p>
      <b>"Pay for its keep."</b>
      " Once a thing is proved, a neighbor who has it demands his best haul of one good in one "
      "decade. While the thing’s trail is on show, each of that decade’s gains of the good has "
      "an Offer button."
    </p>
    <HaulRule/>
    <p>
      "He pays what he gained then, or all that he has left if that’s less. A wrong offer costs "
      "nothing, and pressing Offer again withdraws it."
    </p>
    <shortcuts.Sheet commands={keys.commands}/>
    <footer><button class="primary" on.click={on.close()}>"Back to the diary"</button></footer>
  </dialog.Dialog>
}
