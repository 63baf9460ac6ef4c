// A value that changes on certain days, such as a city's grade or a household's whereabouts.
import ./calendar { Day, Period }

pub data Entry<T: Owned> { from: Day, value: T }

// A run of days that all have the same value.
pub data Span<T: Owned> { period: Period, value: read T }

// A value may be as large as a whole family, so a timeline lends it and never copies it.
pub type Timeline<T: Owned> { pub readonly entries: List<Entry<T>> }
  claim every later in 0..@entries.size {
    every earlier in 0..later { @entries[earlier].from <= @entries[later].from }
  }

pub fn Timeline.new() -> Timeline<T> { Timeline { entries: [] } }

pub fn Timeline.has_begun(self, day: Day) -> Bool { @entries.size > 0 and @entries[0].from <= day }

pub fn Timeline.changes_after(self, day: Day) -> Bool {
  @entries.last() is some(last) and last.from > day
}

// Gives `value` to every day from `from` on. Of two changes on one day, the second wins.
pub fn Timeline.change(edit self, from: Day, take value: T) {
  require not @changes_after(from)

  @entries.push(Entry { from, value })
}

// How many changes have taken effect by `day`.
pub fn Timeline.changes_by(self, day: Day) -> Int {
  claim 0 <= result <= @entries.size
  claim every at in 0..@entries.size { (at < result) == (@entries[at].from <= day) }

  @entries.partition_point(entry => entry.from <= day)
}

// The value that the latest change on or before `day` gave.
pub fn Timeline.on(self, day: Day) -> read T? {
  claim (result is not none) == @has_begun(day)
  claim every at, entry in @entries {
    if entry.from <= day and (at + 1 == @entries.size or day < @entries[at + 1].from) {
      identical(result, some(entry.value))
    }
  }

  count = @changes_by(day)
  if count == 0 { none } else { @entries[count - 1].value }
}

// Cuts a period at each change, and returns the parts in order.
pub fn Timeline.spans(self, period: Period) -> List<Span<T>> {
  claim every day: Day {
    result.count(span => span.period.has(day))
      == if period.has(day) and @has_begun(day) { 1 } else { 0 }
  }

  claim every span in result {
    period.from <= span.period.from < span.period.until <= period.until
  }

  claim every span in result {
    every day: Day {
      if span.period.has(day) { identical(@on(day), some(span.value)) }
    }
  }

  var spans = List<Span<T>>()
  first = max(@changes_by(period.from) - 1, 0)
  for at in first..@changes_by(period.until) {
    invariant every day: Day {
      spans.count(span => span.period.has(day))
        == if period.has(day)
            and @has_begun(day)
            and (at >= @entries.size or day < @entries[at].from) {
              1
            } else {
              0
            }
    }

    from = max(@entries[at].from, period.from)
    until = if @entries.get(at + 1) is some(next) {
      min(next.from, period.until)
    } else {
      period.until
    }

    if from < until {
      spans.push(Span { period: Period { from, until }, value: @entries[at].value })
    }
  }

  spans
}
