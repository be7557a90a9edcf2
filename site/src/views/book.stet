// The open book: its running head, and the paper under that.
import icons { Icon }
import ../diary/calendar { Level, Span }
import ../diary/ledger { Good }
import ../layout
import ../prose/dates
import ../reading
import ./drawings { GoodDoodle }
import ./paper { Paper }
import ./ribbons { Ribbons }

pub view Book() {
  <main class="book" style.--usual-line="{layout.usual_line_height}px">
    <header class="running-head">
      <Breadcrumbs/>
      if not layout.is_narrow { <ColumnHeads/> }
    </header>
    <Paper/>
    <footer class="foot">
      <Depths/>
      if not layout.is_narrow { <Store/> }
    </footer>
    <Ribbons/>
  </main>
}

view Breadcrumbs() {
  <nav class="crumbs" aria-label="Where you are">
    for level in Level.all if Int(level) <= Int(reading.open_span.level) {
      span = Span.around(reading.open_span.start(), level)
      <button
        class="plain"
        aria-current={if span == reading.open_span { "location" }}
        on.click={reading.open(span)}
      >
        {dates.short(span)}
      </button>
    }
  </nav>
}

view Depths() {
  <div class="depths" role="group" aria-label="Zoom">
    <button
      class="ghost icon"
      aria-label="Zoom out"
      disabled={not reading.can_zoom_out}
      on.click={reading.zoom_out()}
    >
      <Icon name={icons.zoom_out}/>
    </button>
    for level in Level.all if level != :whole {
      <button
        class="plain depth"
        aria-pressed={level == reading.level}
        on.click={reading.read_at(level)}
      >
        {level.plural}
      </button>
    }
    <button
      class="ghost icon"
      aria-label="Zoom in"
      disabled={not reading.can_zoom_in}
      on.click={reading.zoom_in()}
    >
      <Icon name={icons.zoom_in}/>
    </button>
  </div>
}

// The foot of each column has what was left when the open span ended.
view Store() {
  <div class="store" data-tip="What he had {dates.at_end_of(reading.open_span)}">
    <i>"In store"</i>
    <div class="figures">
      for good in Good.all {
        <span class="sr-only">{good.plural}</span>
        <span data-good={good.name}>
          "{reading.book.account(good, reading.open_span.end()).in_store()}"
        </span>
      }
    </div>
  </div>
}

view ColumnHeads() {
  <div class="figures" aria-hidden="true">
    for good in Good.all {
      <span class="column-head"><GoodDoodle good={good}/>{good.name}</span>
    }
  </div>
}
