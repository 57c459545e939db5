// The dates that the tests use. They all begin on Monday 1 March 2027, as a scene does.
import time
import ./schedule { day, week }

// The minute at which that day begins.
pub const monday = 2_982 * week + 4 * day

pub fn after_monday_begins(elapsed: Duration) -> Moment {
  (time.parse(march(1, "00:00")) else panic("that's a time")) + elapsed
}

// A time in March 2027, as in march(1, "18:00").
pub fn march(date: Int, clock: Str) -> Text { "2027-03-{date.zero_pad(2)}T{clock}:00Z" }

// The start of Valley's first meeting.
pub const tonight = "2027-03-01T18:00:00Z"
