// The size of the paper, and how high a line of the diary is.
//
// A line has its usual height, which goes by the paper's size, unless the gauge comes out higher.
// The gauge is an unseen line with about the longest words, so it shows what the reader's font
// needs. styles/lines.css has those words, and draws the lines at the height that's chosen here.
import page
import ./diary/ledger { Good }
import ./reading
import ./scrollbar
import ./zoom/camera { closed_height }

// All lengths here are in pixels.

// On paper that's narrower than this, a line stacks its date, its sentence and its figures.
// lines.css has the same number.
const narrow_width = 780.0

// In the usual font, these give a stacked line room for its date, its figures, and four rows of
// words on a phone or two on wider paper. Where the words need more, the gauge adds it.
const phone_width = 560.0
const phone_line = 116.0
const narrow_line = 94.0

// On wide paper the nine centuries fill the window, as nearly as these allow. The least is room for
// three rows of words, and the most keeps a tall window's sentences from drifting apart.
const least_wide_line = 60.0
const most_wide_line = 92.0

// The paper has no height until it's measured, since a guess that was too high would pull a place
// near the diary's end back from it.
var paper_width = 800.0
var paper_height = 0.0
var gauge_height = 0.0

pub live is_narrow = @paper_width < narrow_width

pub live usual_line_height = if @is_narrow {
  if @paper_width < phone_width { phone_line } else { narrow_line }
} else {
  (@paper_height / (9.0 * closed_height)).clamp(least_wide_line, most_wide_line)
}

pub live line_height = max(@usual_line_height, @gauge_height)
pub live lines_in_sight = @paper_height / @line_height

fn measure() {
  paper = page.rect("#paper") else return
  gauge = page.rect("#gauge") else return
  @paper_width = paper.width
  @paper_height = paper.height
  @gauge_height = gauge.height
  scrollbar.heed_width(paper.width)
  reading.keep_in_bounds()
}

// Its words and figures are in the style sheet, where nothing can take them for the diary's.
pub view Gauge() {
  task follow_size { await page.watch_rect("#paper", _ => measure()) }

  task follow_font { await page.watch_rect("#gauge", _ => measure()) }

  <div id="gauge">
    <p class="summary"></p>
    <p class="moment"></p>
    <div>
      for _ in Good.all { <span></span> }
    </div>
  </div>
}
