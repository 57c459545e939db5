// Weekly schedules, and the meetings that they stand for. All times are in UTC.

// Whole minutes since 1970. Meetings start and end on the minute, so rounding a time down doesn't
// change whether one has started or ended.
pub type Minute = Int

pub const day = 24 * 60
pub const week = 7 * day
const first_monday = 4 * day  // 1970 began on a Thursday.

// How far ahead a meeting can be cancelled, or time away can end.
pub const max_notice = 366 * day

pub fn minute_of(moment: Moment) -> Minute {
  claim result * 60_000_000 <= moment.micros() < (result + 1) * 60_000_000

  moment.micros().floor_div(60_000_000)
}

pub fn moment_of(minute: Minute) -> Moment { Moment.from_seconds(minute * 60) }

pub type Weekday = monday | tuesday | wednesday | thursday | friday | saturday | sunday

// Returns the position in `Weekday.all` of the day that this minute is in.
pub fn weekday_of(minute: Minute) -> Int {
  claim result == (minute - first_monday).floor_mod(week) / day

  // This order can't overflow, which would leave a claim about every minute saying nothing.
  (minute.floor_mod(week) - first_monday).floor_mod(week) / day
}

pub type MinuteOfWeek = Int where 0 <= it < week
pub type Length = Int where 1 <= it <= day

// A time at which a net meets every week. `start` counts from the beginning of Monday.
pub data Slot { start: MinuteOfWeek, minutes: Length }

// One week's occurrence of a slot. It's on the air from `starts` until just before `ends`.
pub data Meeting { starts: Minute, ends: Minute }

pub spec fn Slot.gives(self, meeting: Meeting) -> Bool {
  (meeting.starts - first_monday).floor_mod(week) == @start
    and meeting.ends == meeting.starts + @minutes
}

// Returns the first of this slot's meetings that's still on the air at `time`, or yet to start.
pub fn Slot.next_meeting(self, time: Minute) -> Meeting {
  claim @gives(result) and time < result.ends
  claim every other: Meeting {
    if @gives(other) and time < other.ends { other == result or result.ends < other.ends }
  }

  since_last_end = (time - first_monday - @start - @minutes).floor_mod(week)
  ends = time - since_last_end + week
  Meeting { starts: ends - @minutes, ends }
}

// Returns the first start of the slots' meetings that haven't ended at `time`.
pub fn next_start(slots: [Slot], time: Minute) -> Minute {
  claim every meeting: Meeting {
    if (any slot in slots { slot.gives(meeting) }) and time < meeting.ends {
      result <= meeting.starts
    }
  }

  var first = time + week
  for slot in slots { first = min(first, slot.next_meeting(time).starts) }

  first
}

// Returns true if two of the slots are on the air at once, which includes Sunday night's running
// into Monday's.
pub fn has_overlap(slots: [Slot]) -> Bool {
  for i, slot in slots {
    if slots[..i].any(other => slot.starts_during(other) or other.starts_during(slot)) {
      return true
    }
  }

  false
}

fn Slot.starts_during(self, other: Slot) -> Bool {
  (@start - other.start).floor_mod(week) < other.minutes
}
