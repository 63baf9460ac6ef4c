fn timeline_of(changes: [(Day, Int)]) -> Timeline<Int> {
  var timeline = Timeline<Int>.new()
  for (from, value) in changes { timeline.change(from, value) }
  timeline
}

fn span(from: Day, until: Day, value: Int) -> Span<Int> {
  Span { period: Period { from, until }, value }
}

test "a change takes effect on its own day" {
  timeline = timeline_of([(10, 1), (20, 2)])
  expect timeline.on(9) is none
  expect timeline.on(10) == 1
  expect timeline.on(19) == 1
  expect timeline.on(20) == 2
}

test "of two changes on one day, the first gets no days" {
  timeline = timeline_of([(10, 1), (20, 2), (20, 3), (40, 4)])
  expect timeline.spans(Period { from: 15, until: 40 }) == [span(15, 20, 1), span(20, 40, 3)]
}

test "days before the first change are in no span" {
  expect timeline_of([]).spans(Period.before(30)) == []
  expect timeline_of([(10, 1)]).spans(Period.before(10)) == []
  expect timeline_of([(10, 1)]).spans(Period.before(30)) == [span(10, 30, 1)]
}

test "a period that ends before it begins has no spans" {
  expect timeline_of([(10, 1), (20, 2), (30, 3)]).spans(Period { from: 35, until: 5 }) == []
}
