import time

fn at(text: Str) -> Minute { minute_of(time.parse(text) else panic("that's a time")) }

const monday_evening = Slot { start: 19 * 60, minutes: 30 }
const sunday_midnight = Slot { start: week - 30, minutes: 60 }

test "a meeting is the next one until the moment that it ends" {
  this_week = Meeting { starts: at("2027-03-01T19:00:00Z"), ends: at("2027-03-01T19:30:00Z") }
  expect monday_evening.next_meeting(at("2027-02-27T08:00:00Z")) == this_week
  expect monday_evening.next_meeting(at("2027-03-01T19:29:59.999Z")) == this_week
  expect monday_evening.next_meeting(at("2027-03-01T19:30:00Z")).starts
    == at("2027-03-08T19:00:00Z")
}

test "a meeting can run from one week into the next" {
  meeting = sunday_midnight.next_meeting(at("2027-03-01T00:10:00Z"))
  expect meeting == Meeting { starts: at("2027-02-28T23:30:00Z"), ends: at("2027-03-01T00:30:00Z") }
}

test "a meeting falls on its weekday and time, in any year" (slot: Slot, minute: i32) {
  starts = moment_of(slot.next_meeting(Int(minute) / 4).starts)
  clock = time.time_of_day(starts)
  expect (time.date(starts).weekday() - 1) * day + clock.hour * 60 + clock.minute == slot.start
}

test "a minute is on the calendar's weekday, in any year" (drawn: i32) {
  minute = Int(drawn) / 4
  expect weekday_of(minute) == time.date(moment_of(minute)).weekday() - 1
}

test "slots may touch, but not overlap" {
  expect not has_overlap([])
  expect not has_overlap([monday_evening, Slot { start: 19 * 60 + 30, minutes: 30 }])
  expect has_overlap([monday_evening, Slot { start: 19 * 60 + 29, minutes: 30 }])
  expect has_overlap([monday_evening, sunday_midnight, monday_evening])
  expect not has_overlap([Slot { start: 30, minutes: 5 }, sunday_midnight])
  expect has_overlap([Slot { start: 29, minutes: 5 }, sunday_midnight])
}

// Slots start within hours of the week's end, on either side, so that they often touch.
type Offset = Int where -12 <= it <= 12
type Quarters = Int where 1 <= it <= 8

test "slots overlap just if some minute is in two of them" (drawn: [(Offset, Quarters); 3]) {
  slots = drawn.map(((offset, quarters)) => Slot {
    start: (offset * 15).floor_mod(week),
    minutes: quarters * 15,
  })

  var on_air = Set<Int>(), is_shared = false
  for slot in slots {
    for minute in slot.start..slot.start + slot.minutes {
      if not on_air.add(minute % week) { is_shared = true }
    }
  }

  expect has_overlap(slots) == is_shared
}
