// When an operator will be on the air. A meeting is judged by its start alone.
import ./schedule { Meeting, Minute, Slot, Weekday, weekday_of }

pub const forever = Int.max_value()

// ## Days

// A set of weekdays, Monday first.
pub data Days { chosen: [Bool; 7] }

pub const every_day = Days { chosen: [true; 7] }

fn days_where(has: fn(Int) -> Bool) -> Days {
  Days { chosen: [has(0), has(1), has(2), has(3), has(4), has(5), has(6)] }
}

pub fn Days.of(weekdays: [Weekday]) -> Days { days_where(i => weekdays.has(Weekday.all[i])) }

pub fn Days.list(self) -> List<Weekday> { Weekday.all.filter(weekday => @chosen[Int(weekday)]) }

pub fn Days.has(self, starts: Minute) -> Bool { @chosen[weekday_of(starts)] }

fn Days.intersection(self, other: Days) -> Days { days_where(i => @chosen[i] and other.chosen[i]) }

fn Days.difference(self, other: Days) -> Days {
  days_where(i => @chosen[i] and not other.chosen[i])
}

// ## Time away

pub data Period { from: Minute, until: Minute }

// An operator's periods away, which may overlap.
pub data Away { periods: List<Period> = [] } where periods.is_sorted_by(period => period.from)

pub spec fn Away.has(self, starts: Minute) -> Bool {
  any period in @periods { period.from <= starts < period.until }
}

// Returns a time until which the operator stays away, or this one if they aren't away then.
pub fn Away.back_from(self, time: Minute) -> Minute {
  claim result >= time and (result > time) == @has(time)
  claim every minute: Minute {
    if time <= minute < result { @has(minute) }
  }

  var back = time
  for period in @periods {
    if back < period.from { break }
    back = max(back, period.until)
  }

  back
}

// Returns the first minute, from this one on, at which the operator is away.
fn Away.next_absence(self, time: Minute) -> Minute {
  claim result >= time
  claim every minute: Minute {
    if time <= minute < result { not @has(minute) }
  }

  period = @periods.first_where(period => time < period.until) else return forever
  max(period.from, time)
}

// ## Both together

// The meetings that start on these days, at or after `from` and before `until`.
pub data Span { days: Days, from: Minute, until: Minute }

pub spec fn Span.has(self, starts: Minute) -> Bool {
  @from <= starts < @until and @days.has(starts)
}

pub spec fn any_has(spans: [Span], starts: Minute) -> Bool {
  any span in spans { span.has(starts) }
}

fn Span.is_empty(self) -> Bool { @until <= @from or @days.chosen == [false; 7] }

// Returns the slot's first meeting in the span that ends after `time`.
pub fn Span.next_meeting(self, slot: Slot, time: Minute) -> Meeting? {
  claim if result is some(found) {
    slot.gives(found) and @has(found.starts) and time < found.ends
  }

  claim every other: Meeting {
    if slot.gives(other) and @has(other.starts) and time < other.ends {
      result is some(found) and found.ends <= other.ends
    }
  }

  meeting = slot.next_meeting(max(time, @from + slot.minutes - 1))
  if meeting.starts < @until and @days.has(meeting.starts) { meeting } else { none }
}

// What an operator has said about their coming to one net.
pub data Presence { days: Days = every_day, away: Away = Away {} }

pub spec fn Presence.includes(self, starts: Minute) -> Bool {
  @days.has(starts) and not @away.has(starts)
}

pub fn Presence.has(self, starts: Minute) -> Bool {
  claim result == @includes(starts)

  @days.has(starts) and @away.back_from(starts) == starts
}

// Narrows the span to the operator's days, and begins it once they're back. Returns none if that
// leaves nothing.
pub fn Presence.narrow(self, span: Span) -> Span? {
  claim every starts: Minute {
    (span.has(starts) and @includes(starts))
      == (result is some(part) and part.has(starts) and not @away.has(starts))
  }

  rest = Span { ..span, days: span.days.intersection(@days), from: @away.back_from(span.from) }
  if rest.is_empty() { none } else { rest }
}

// Adds the parts of the span for which they will be there to `present`. Returns the other parts.
pub fn Presence.split(self, span: Span, edit present: List<Span>) -> List<Span> {
  claim every starts: Minute {
    any_has(present, starts)
        == (any_has(old present, starts) or (span.has(starts) and @includes(starts)))
      and if span.has(starts) and not @includes(starts) { any_has(result, starts) }
  }

  var absent: List<Span> = [Span { ..span, days: span.days.difference(@days) }]
  days = span.days.intersection(@days)
  var from = span.from
  while from < span.until {
    invariant span.from <= from
    invariant every starts: Minute {
      any_has(present, starts)
        == (any_has(old present, starts)
          or (span.has(starts) and starts < from and @includes(starts)))
    }

    invariant every starts: Minute {
      if span.has(starts) and (not @days.has(starts) or (starts < from and @away.has(starts))) {
        any_has(absent, starts)
      }
    }

    back = min(@away.back_from(from), span.until)
    leaves = min(@away.next_absence(back), span.until)
    if from < back { absent.push(Span { days, from, until: back }) }
    if back < leaves { present.push(Span { days, from: back, until: leaves }) }
    from = leaves
  }

  absent
}
