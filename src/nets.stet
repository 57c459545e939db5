// Nets, and the routes through which their managers enter them.
import error
import json { Json }
import time { Timestamp }
import unicode
import server/http { Created, Reply, Request, Response, SignedIn }
import server/store
import server/verbs { Verbs }
import ./operators
import ./paging { Page, Paging }
import ./relay
import ./schedule { Length, Meeting, Minute, Slot, Weekday, minute_of }
import ./state { State, database }
import ./upkeep
import ./views

const max_nets_per_manager = 50
const max_slots = 28

// A name that people type, such as a net's or a town's.
pub type Name = Text
  where not unicode.trim(it).is_empty() and it.char_count() <= 100, "must have 1 to 100 characters"

pub type Quota = Int where 1 <= it <= 1_000

pub type Starts = List<Minute> where it.is_sorted()

pub data Net {
  manager: Text,
  name: Text,
  frequency: Text,
  quota: Quota,  // how many messages each of its meetings can take
  slots: List<Slot>,
  cancelled: Starts = [],
}

pub fn Net.has_meeting(self, meeting: Meeting) -> Bool {
  claim result == any slot in @slots { slot.gives(meeting) }

  @slots.any(slot => slot.next_meeting(meeting.starts) == meeting)
}

// Returns the meeting that has this start, whatever its length is, unless it has ended.
pub fn Net.unended_meeting(self, starts: Minute, now: Minute) -> Meeting? {
  claim if result is some(found) {
    (any slot in @slots { slot.gives(found) }) and found.starts == starts and now < found.ends
  }

  claim every other: Meeting {
    if (any slot in @slots { slot.gives(other) }) and other.starts == starts and now < other.ends {
      result is not none
    }
  }

  for slot in @slots {
    meeting = slot.next_meeting(starts)
    if meeting.starts == starts and now < meeting.ends { return meeting }
  }

  none
}

pub fn Net.is_cancelled(self, starts: Minute) -> Bool {
  claim result == @cancelled.has(starts)

  @cancelled.get(@cancelled.partition_point(other => other < starts)) == starts
}

// Returns the net with these meetings cancelled, leaving out any that isn't on its schedule. One
// that has ended is kept for as long as a new length could put it back on the air.
fn Net.with_cancelled(self, cancelled: [Minute], now: Minute) -> Net {
  claim result == Net { ..self, cancelled: result.cancelled }
  claim every starts in result.cancelled { cancelled.has(starts) }
  claim every meeting: Meeting {
    if cancelled.has(meeting.starts)
        and (any slot in @slots { slot.gives(meeting) })
        and now < meeting.starts + schedule.day {
      result.cancelled.has(meeting.starts)
    }
  }

  kept = cancelled.filter(starts => {
    now < starts + schedule.day and @unended_meeting(starts, starts) is not none
  })

  Net { ..self, cancelled: kept.sorted() }
}

pub data NetIndexes { manager: store.Index<Text> }

pub NetIndexes is store.Indexes<Text, Net> {
  fn add_keys(edit self, _id: Text, net: Net) { @manager.add(net.manager) }
}

pub fn add_routes(edit router: http.Router<Text>) {
  router.write("POST /nets", create)
  router.read("GET /nets", list)
  router.read("GET /nets/:id", show)
  router.with(upkeep.may_end_many_claims, group => {
    group.write("PUT /nets/:id", update)
    group.write("POST /nets/:id/cancel", cancel)
    group.write("POST /nets/:id/restore", restore)
  })
}

// ## What's sent and received

type ClockTime = Text
  where it.size == 5 and time.TimeOfDay.parse(it) is not none, "must be a time such as 19:30"

data SlotForm { day: Weekday, time: ClockTime, minutes: Length }
type ScheduleForm = List<SlotForm> where it.size <= max_slots

data NetForm is Json { name: Name, frequency: Name, quota: Quota, schedule: ScheduleForm }
data MeetingForm is Json { starts: Timestamp }

fn SlotForm.to_slot(self) -> Slot {
  clock = time.TimeOfDay.parse(@time) else panic("a ClockTime is a time")
  Slot { start: Int(@day) * schedule.day + clock.hour * 60 + clock.minute, minutes: @minutes }
}

fn slot_form(slot: Slot) -> SlotForm {
  minute = slot.start % schedule.day
  SlotForm {
    day: Weekday.all[slot.start / schedule.day],
    time: "{(minute / 60).zero_pad(2)}:{(minute % 60).zero_pad(2)}",
    minutes: slot.minutes,
  }
}

fn NetForm.to_net(self, manager: Str) -> Net {
  slots = @schedule.map(form => form.to_slot()).sorted_by(slot => slot.start)
  error.check(not schedule.has_overlap(slots), "a net's meetings can't overlap", code: "overlap")
  Net { manager, name: @name, frequency: @frequency, quota: @quota, slots }
}

data NetView is Json {
  id: Text,
  name: Text,
  frequency: Text,
  manager: Text,
  quota: Int,
  schedule: List<SlotForm>,
  cancelled: List<Timestamp>,
}

fn view(state: State, id: Str, net: Net, now: Minute) -> NetView {
  unended = net.cancelled.filter(starts => net.unended_meeting(starts, now) is not none)
  NetView {
    id,
    name: net.name,
    frequency: net.frequency,
    manager: operators.call_sign_of(state, net.manager),
    quota: net.quota,
    schedule: net.slots.map(slot_form),
    cancelled: unended.map(views.timestamp),
  }
}

// ## Routes

fn create(caller: SignedIn<Text>, request: Request, form: NetForm) -> Response {
  database.write(request, caller, (state, tx) => {
    net = form.to_net(tx.user_id)
    if state.nets.count_by(it => it.manager, tx.user_id) >= max_nets_per_manager {
      fail error.conflict("you manage too many nets", code: "too_many_nets")
    }

    id = tx.new_id()
    state.nets.insert(id, net)
    Created(view(state, id, net, minute_of(tx.now))).respond()
  })
}

// A net is never removed, since chains of custody name it. An empty schedule closes it.
fn update(caller: SignedIn<Text>, request: Request, id: Str, form: NetForm) -> Response {
  database.write(request, caller, (state, tx) => {
    now = minute_of(tx.now)
    cancelled = managed_by(state, id, tx.user_id).cancelled
    save(edit state, id, form.to_net(tx.user_id).with_cancelled(cancelled, now), now)
  })
}

fn cancel(caller: SignedIn<Text>, request: Request, id: Str, form: MeetingForm) -> Response {
  set_cancelled(caller, request, id, form, is_cancelled: true)
}

fn restore(caller: SignedIn<Text>, request: Request, id: Str, form: MeetingForm) -> Response {
  set_cancelled(caller, request, id, form, is_cancelled: false)
}

fn set_cancelled(
  caller: SignedIn<Text>,
  request: Request,
  id: Str,
  form: MeetingForm,
  is_cancelled: Bool,
) -> Response {
  database.write(request, caller, (state, tx) => {
    now = minute_of(tx.now)
    net = managed_by(state, id, tx.user_id)
    starts = form.start_on(net, now)
    var cancelled = net.cancelled.filter(other => other != starts)
    if is_cancelled { cancelled.push(starts) }
    save(edit state, id, net.with_cancelled(cancelled, now), now)
  })
}

fn MeetingForm.start_on(self, net: Net, now: Minute) -> Minute {
  if views.whole_minute(@starts) is some(starts)
      and starts <= now + schedule.max_notice
      and net.unended_meeting(starts, now) is not none {
    return starts
  }

  fail error.conflict("the net has no such meeting in the next 366 days", code: "no_such_meeting")
}

fn save(edit state: State, id: Str, net: Net, now: Minute) -> Response {
  state.nets.put(id, net)
  upkeep.update_claims(edit state, id, now)
  http.json_of(200, view(state, id, net, now))
}

pub fn managed_by(state: State, id: Str, operator: Str) -> Net {
  net = error.found(state.nets.get(id))
  if net.manager != operator {
    fail error.forbidden("you don't manage this net", code: "not_manager")
  }

  net
}

fn list(_: SignedIn<Text>, request: Request, paging: Paging) -> Page<NetView> {
  now = minute_of(Clock.now())
  database.read(request, state => {
    page = state.nets.all().page(paging.from, paging.limit, (id, net) => view(state, id, net, now))
    Page { items: page.items, next: page.next }
  })
}

fn show(_: SignedIn<Text>, request: Request, id: Str) -> NetView {
  now = minute_of(Clock.now())
  database.read(request, state => view(state, id, error.found(state.nets.get(id)), now))
}
