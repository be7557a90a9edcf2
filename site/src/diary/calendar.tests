import ../helpers { span_at }

test "the diary opens into centuries, decades, years, months, days and moments" {
  references = ["", "4", "4.5", "4.5.3", "4.5.3.12", "4.5.3.12.30", "4.5.3.12.30.7"]
  expect references.map(reference => Int(span_at(reference).parts().size))
    == [9, 10, 10, 12, 30, 7, 0]
}

test "a reference counts from one at each level" {
  expect span_at("4.5.3") == Span { level: :year, index: 342 }
  expect span_at("1.1.1.1.1.1").start() == 0
  expect span_at("9.10.10.12.30.7").end() == moment_count
}

test "a reference to no passage is refused" {
  wrong = each("0", "10", "1.11", "1..2", "1.", "-1", "x", "1.1.1.1.1.1.1", "99999999999999999999")
  expect Span.from_reference(wrong) is none
}

test "every span is found again by its reference, and in its parent" (time: Time, level: Level) {
  span = Span.around(time % moment_count, level)
  expect Span.from_reference(span.reference()) == span
  if span.parent() is some(parent) {
    expect parent.parts()[span.position()] == span
    expect parent.contains(span) and not span.contains(parent)
  }
}
