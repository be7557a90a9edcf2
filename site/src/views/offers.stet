// A neighbor's demand for the followed thing, and the buttons that make an offer for it.
import icons { Icon }
import ../diary/calendar { Span }
import ../diary/diary { MomentNumber }
import ../following
import ../progress
import ../prose/dates
import ../prose/dealings
import ../prose/grammar { quantity, with_capitals }
import ../reading
import ../saves
import ./paper

pub view DemandNote(on.turn_page) {
  asked = following.demand else return

  <div class="demand">
    <p>
      "{with_capitals(asked.keeper.title)} demands the giant’s best haul of {dealings.goods(asked)} in "
      <button
        class="link"
        on.click={
          reading.open(asked.decade)
          on.turn_page()
        }
      >
        {dates.short(asked.decade)}
      </button>
      "."
    </p>
    <p class="offered">
      if following.offer is some(moment) {
        span = Span.around(moment, :moment)
        "Your offer: {quantity(reading.book.event(moment).gained(asked.good()), asked.good())}, at "
        <button
          class="link"
          on.click={
            reading.turn_to(span)
            on.turn_page()
          }
        >
          {dates.full(span)}
        </button>
      } else {
        "No offer yet"
      }
    </p>
    <HaulRule/>
  </div>
}

pub view HaulRule() {
  <p class="haul-rule">
    "Find the decade’s year that gained most, then that year’s best month, then that month’s best "
    "day. Losses don’t count, and ties go to the earliest. Offer the moment of that day’s gain, "
    "and send him again."
  </p>
}

pub view OfferButton(moment: MomentNumber, ...button) {
  live is_offered = following.offer == moment

  <button
    class="plain offer ink-{following.thing.name}"
    aria-pressed={@is_offered}
    on.click={
      if paper.is_meant(event) {
        saves.set_offer(reading.book, following.thing, if @is_offered { none } else { moment })
      }
    }
    ...
  >
    <Icon name={if @is_offered { icons.check } else { icons.hand_coins }}/>
    "Offer"
  </button>
}
