// The button that bookmarks a move, or takes its bookmark out.
import icons { Icon }
import ../following
import ../hunt/trail { Step }
import ../progress
import ../reading
import ../saves
import ./paper

pub view BookmarkButton(step: Step, ...button) {
  live is_marked = progress.bookmarks.has(step.moment)

  fn toggle() {
    is_wanted = not @is_marked
    saves.set_bookmark(reading.book.seed, step.moment, is_wanted)
    if is_wanted { following.show_step(step) }
  }

  <button
    class="plain bookmark ink-{step.move.possession.name}"
    aria-pressed={@is_marked}
    on.click={if paper.is_meant(event) { toggle() }}
    ...
  >
    <Icon name={if @is_marked { icons.bookmark_check } else { icons.bookmark }}/>
    "Bookmark"
  </button>
}
