// The ribbons that mark the bookmarks on the book's edge.
import page
import ../diary/calendar { moment_count }
import ../following
import ../hunt/ribbons { Thickness }
import ../progress
import ../prose/dates
import ../reading

const ribbon_pixels = 14.0

// Each sticks out of the book's edge, about as far down as its moment is through the diary.
pub view Ribbons() {
  var thickness: Thickness = 1
  live marked = progress.steps.filter(step => progress.bookmarks.has(step.moment))
  live places = ribbons.lay_out(@marked.map(step => step.moment), @thickness)

  task follow_size {
    await page.watch_rect(".ribbons", box => {
      if box is some(edge) and edge.height > ribbon_pixels {
        @thickness =
          (F64(moment_count) * ribbon_pixels / edge.height).to_int_clamped(1, moment_count)
      }
    })
  }

  <div class="ribbons">
    for i, step in @marked {
      label = "The {step.move.possession.name}: {dates.full(step.span())}"
      <button
        class="plain ribbon ink-{step.move.possession.name}"
        class.followed={step.concerns(following.thing)}
        style.top="{percent_of_edge(@places[i].top)}%"
        style.height="{percent_of_edge(@places[i].bottom - @places[i].top)}%"
        aria-label={label}
        data-tip={label}
        on.click={reading.turn_to(step.span())}
      ></button>
    }
  </div>
}

fn percent_of_edge(moments: Int) -> F64 { 100.0 * F64(moments) / F64(moment_count) }
