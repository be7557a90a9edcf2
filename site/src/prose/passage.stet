// One entry of the diary, at any level, as the reader sees it.
import ../diary/calendar { Span }
import ../diary/cast { Possession }
import ../diary/diary { Diary, Tally }
import ../diary/dice { Dice }
import ../diary/ledger { Good }
import ./grammar
import ./hints
import ./moments
import ./summaries

pub type Passage {
  pub readonly text: Text,
  pub readonly tallies: List<Tally>,
  pub readonly moved: List<Possession>,
}

// A passage reads the same however it's reached, because this is all that it's made from.
pub fn write(diary: Diary, span: Span) -> Passage {
  claim every good: Good { result.tallies.get(Int(good)) == diary.tally(span, good) }
  claim result.moved == hints.moved(diary.turning_points(span))

  // Its words are made from its own event, or from its own figures.
  claim before moments.tell(_, event) { event == diary.event(span.start()) }
  claim before summaries.sum_up(_, source, summed, figures) {
    source == diary and summed == span and figures == Good.all.map(good => diary.tally(span, good))
  }

  var dice = Dice(diary.seed, :wording, Int(span.level), span.index)
  tallies = Good.all.map(good => diary.tally(span, good))
  text = if span.level == :moment {
    moments.tell(edit dice, diary.event(span.index))
  } else {
    summaries.sum_up(edit dice, diary, span, tallies)
  }

  Passage {
    text: grammar.with_capitals(text),
    tallies,
    moved: hints.moved(diary.turning_points(span)),
  }
}

// Zooming into a span gives the very passages that a bookmark to any moment of them does.
pub proof fn same_by_any_route(diary: Diary, span: Span, position: Size, moment: Int) {
  require position < span.parts().size

  spec part = span.parts()[position]

  require part.start() <= moment < part.end()

  claim write(diary, part) == write(diary, Span.around(moment, part.level))
}
