// The open book: its running head, and the paper under that.
import ../diary/calendar { Level, Span }
import ../diary/ledger { Good }
import ../prose/dates
import ../reading
import ./drawings { GoodDoodle }
import ./paper { Paper }

pub view Book() {
  <main class="book">
    <header class="running-head">
      <Breadcrumbs/>
      if not reading.is_narrow { <ColumnHeads/> }
    </header>
    <Paper/>
  </main>
}

view Breadcrumbs() {
  <nav class="crumbs" aria-label="Where you are">
    for level in Level.all if Int(level) <= Int(reading.open_span.level) {
      span = Span.around(reading.open_span.start(), level)
      <button
        class="plain"
        aria-current={if span == reading.open_span { "location" }}
        on.click={reading.open(span)}
      >
        {dates.short(span)}
      </button>
    }
  </nav>
}

view ColumnHeads() {
  <div class="figures" aria-hidden="true">
    for good in Good.all {
      <span class="column-head"><GoodDoodle good={good}/>{good.name}</span>
    }
  </div>
}
