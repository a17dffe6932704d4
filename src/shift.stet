// A shift whose times are all known.
import ./week { Instant, Workday }

// The minutes from `start` up to `end`, without `end` itself.
pub data Span { start: Instant, end: Instant }

pub fn Span.has(self, at: Instant) -> Bool { @start <= at < @end }

pub fn Span.minutes(self) -> Int { @end - @start }

pub fn Span.overlaps(self, other: Span) -> Bool {
  claim result == any at: Int { @has(at) and other.has(at) }

  max(@start, other.start) < min(@end, other.end)
}

// Whether these are in order, and none is empty or overlaps another.
pub spec fn lie_apart(spans: [Span]) -> Bool {
  (every span in spans { span.start < span.end }) and every later in 0..spans.size {
    every earlier in 0..later { spans[earlier].end <= spans[later].start }
  }
}

pub spec fn lie_apart_in(spans: [Span], whole: Span) -> Bool {
  lie_apart(spans) and every span in spans { whole.start <= span.start and span.end <= whole.end }
}

// `workday` is the day whose daily threshold all of the shift counts toward.
pub data Shift { workday: Workday, span: Span, breaks: List<Span> = [] } where span.start < span.end

pub fn Shift.is_worked(self, at: Instant) -> Bool {
  // Work runs from the start up to the finish, and stops for each break.
  claim result
    == (@span.start <= at < @span.end
      and every rest in @breaks { at < rest.start or at >= rest.end })

  @span.has(at) and not @breaks.any(rest => rest.has(at))
}

pub fn Shift.break_minutes(self) -> Int { @breaks.sum(rest => rest.minutes()) }

pub fn Shift.worked_minutes(self) -> Int { @span.minutes() - @break_minutes() }
