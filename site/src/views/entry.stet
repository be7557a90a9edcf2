// One line of the diary: its date, its sentence and its figures.
import ../diary/cast { Possession }
import ../diary/diary { Tally }
import ../diary/ledger { Good }
import ../following
import ../layout
import ../progress
import ../prose/dates
import ../prose/ink
import ../prose/passage
import ../reading
import ../zoom/lines { Line }
import ./bookmarks { BookmarkButton }
import ./drawings { GoodDoodle, PossessionDoodle }
import ./offers { OfferButton }

pub view Entry(line: Line, on.choose: PointerEvent) {
  live span = line.span
  live written = passage.write(reading.book, @span)
  live step = if @span.level == :moment {
    progress.steps.first_where(it => it.moment == @span.index)
  } else {
    none
  }

  live can_be_offered = @span.level == :moment
    and following.demand is some(asked)
    and asked.admits(reading.book, @span.index)

  live tab_index = if line.is_tab_stop(reading.open_span, layout.lines_in_sight) { 0 } else { -1 }

  <li
    class="entry level-{@span.level.name}"
    class.open={line.is_open}
    data-at={@span.reference()}
    aria-hidden={not line.is_legible()}
    on.click={on.choose(event)}
    on.keyup={if event.key == "Tab" { reading.bring_into_view(@span) }}
    style.transform="translateY({line.y * layout.line_height}px)"
  >
    <div
      id="line-{@span.reference()}"
      class="line"
      style.transform="scale({line.scale})"
      style.opacity={0.35 + 0.65 * line.scale}
    >
      <div class="margin">
        <button class="plain date" aria-expanded={line.is_open} tabindex={@tab_index}>
          {dates.short(@span)}
        </button>
        // Only these sentences have more to hint at than they have room for.
        if @span.level is :century | :decade { <Doodles moved={@written.moved}/> }
        if @step is some(step) and line.is_legible() {
          <BookmarkButton step={step} tabindex={@tab_index}/>
        }
        if @can_be_offered and line.is_legible() {
          <OfferButton moment={@span.index} tabindex={@tab_index}/>
        }
      </div>
      <Sentence text={@written.text}/>
      if line.is_legible() { <Figures tallies={@written.tallies}/> }
    </div>
    <div class="fine-print" style.height="{line.fine_print * layout.line_height}px"></div>
  </li>
}

view Sentence(text: Str) {
  <p class="sentence">
    for i, phrase in ink.phrases(text) key i {
      if phrase.about is some(possession) {
        <em class="ink-{possession.name}">{phrase.text}</em>
      } else {
        {phrase.text}
      }
    }
  </p>
}

view Doodles(moved: [Possession]) {
  if moved.is_empty() { return }

  names = moved.map(possession => possession.name).join(", ")

  <span class="doodles" role="img" aria-label="What moved: {names}" data-tip="What moved: {names}">
    for possession in moved { <PossessionDoodle possession={possession}/> }
  </span>
}

view Figures(tallies: [Tally]) {
  <div class="figures">
    for good in Good.all {
      tally = tallies[Int(good)]
      <span class="tally" class.blank={tally.gained + tally.lost == 0} data-good={good.name}>
        if tally.gained + tally.lost > 0 {
          if layout.is_narrow { <GoodDoodle good={good}/> }
          <span class="sr-only">{good.plural}</span>
        }
        if tally.gained > 0 { <span class="gained">"+{tally.gained.with_commas()}"</span> }
        if tally.lost > 0 { <span class="lost">"−{tally.lost.with_commas()}"</span> }
      </span>
    }
  </div>
}
