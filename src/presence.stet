// When an operator will be on the air. A meeting is judged by its start alone.
import ./schedule { Minute, Weekday, weekday_of }

// ## Days

// A set of weekdays, Monday first.
pub data Days { chosen: [Bool; 7] }

pub const every_day = Days { chosen: [true; 7] }

fn days_where(has: fn(Int) -> Bool) -> Days {
  Days { chosen: [has(0), has(1), has(2), has(3), has(4), has(5), has(6)] }
}

pub fn Days.of(weekdays: [Weekday]) -> Days { days_where(i => weekdays.has(Weekday.all[i])) }

pub fn Days.list(self) -> List<Weekday> { Weekday.all.filter(weekday => @chosen[Int(weekday)]) }

pub fn Days.has(self, starts: Minute) -> Bool { @chosen[weekday_of(starts)] }

// ## Time away

pub data Period { from: Minute, until: Minute }

// An operator's periods away, which may overlap.
pub data Away { periods: List<Period> = [] } where periods.is_sorted_by(period => period.from)

pub spec fn Away.has(self, starts: Minute) -> Bool {
  any period in @periods { period.from <= starts < period.until }
}

pub spec fn Away.covers(self, period: Period) -> Bool {
  every minute in period.from..period.until { @has(minute) }
}

// Returns a time until which the operator stays away, or this one if they aren't away then.
pub fn Away.back_from(self, time: Minute) -> Minute {
  claim result >= time and (result > time) == @has(time)
  claim every minute: Minute {
    if time <= minute < result { @has(minute) }
  }

  var back = time
  for period in @periods {
    if back < period.from { break }
    back = max(back, period.until)
  }

  back
}

// ## Both together

// What an operator has said about their coming to one net.
pub data Presence { days: Days = every_day, away: Away = Away {} }

pub spec fn Presence.includes(self, starts: Minute) -> Bool {
  @days.has(starts) and not @away.has(starts)
}

pub fn Presence.has(self, starts: Minute) -> Bool {
  claim result == @includes(starts)

  @days.has(starts) and @away.back_from(starts) == starts
}
