// When an operator will be on the air. A meeting is judged by its start alone.
import arrays
import ./schedule { Minute, Weekday, weekday_of }

// A set of weekdays, Monday first.
pub data Days { chosen: [Bool; 7] }

pub const every_day = Days { chosen: [true; 7] }

pub fn Days.of(weekdays: [Weekday]) -> Days {
  var chosen = [false; 7]
  for weekday in weekdays { chosen[Int(weekday)] = true }

  Days { chosen }
}

pub fn Days.list(self) -> List<Weekday> { Weekday.all.filter(weekday => @chosen[Int(weekday)]) }

pub fn Days.has(self, starts: Minute) -> Bool { @chosen[weekday_of(starts)] }
pub fn Days.is_empty(self) -> Bool { @chosen == [false; 7] }

pub fn Days.intersection(self, other: Days) -> Days {
  Days { chosen: arrays.filled_by(i => @chosen[i] and other.chosen[i]) }
}

pub fn Days.difference(self, other: Days) -> Days {
  Days { chosen: arrays.filled_by(i => @chosen[i] and not other.chosen[i]) }
}
