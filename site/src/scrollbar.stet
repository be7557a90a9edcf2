// The page's scrollbar narrows the paper, which can lower the lines until it's no longer needed. It
// would then come and go for ever, so after a few flips it stays, until the window is resized.

// It may come once and go once while the page settles.
const most_flips = 2

var window_size = (0, 0)
var last_width = 0.0
var flip_count = 0

pub live must_stay = @flip_count > most_flips

// If the paper's width has changed and the window hasn't, the scrollbar has come or gone.
pub fn heed_width(paper_width: F64) {
  if Window.size() != @window_size {
    @flip_count = 0
  } else if paper_width != @last_width {
    @flip_count += 1
  }

  @window_size = Window.size()
  @last_width = paper_width
}
