// The nets that each operator attends and when, and the towns that they can deliver to.
import error
import json { Json }
import time { Timestamp }
import unicode
import server/http { Request, Response, SignedIn }
import server/store
import server/verbs { Verbs }
import ./nets { Name }
import ./operators
import ./paging { Page, Paging }
import ./presence { Away, Days, Period, Presence, every_day }
import ./relay
import ./schedule { Minute, Weekday, minute_of }
import ./state { State, database }
import ./upkeep
import ./views

const max_nets_attended = 30
const max_towns = 100
const max_periods_away = 20

// Its key is an operator and a net. If they gave no days, they come on all of them.
pub data Attendance { days: Days? = none }

pub data AttendanceIndexes { net: store.Index<Text> }

pub AttendanceIndexes is store.Indexes<(Text, Text), Attendance> {
  fn add_keys(edit self, key: (Text, Text), _row: Attendance) { @net.add(key.1) }
}

// `town` is the name as an operator typed it. Its key is a `town_key` and that operator, but the
// first may come from an older rule for names, so find a town by the index.
pub data Coverage { town: Text }

pub data CoverageIndexes { operator: store.Index<Text>, town: store.Index<Text> }

pub CoverageIndexes is store.Indexes<(Text, Text), Coverage> {
  fn add_keys(edit self, key: (Text, Text), row: Coverage) {
    @operator.add(key.1)
    @town.add(town_key(row.town))
  }
}

// Two names are the same town if they differ only in case and spacing, in which of i, I, İ and ı
// they have, or in ’ for '.
pub fn town_key(town: Str) -> Text {
  key = unicode.name_key(unicode.words(town).join(" "))

  // That has made İ an i with a combining dot. The second pass joins an i to any accent after it.
  unicode.name_key(key.replace("ı", "i").replace("i\u{307}", "i").replace("’", "'"))
}

pub spec fn attends(state: State, operator: Text, net: Text) -> Bool {
  state.attendance.row((operator, net)) is not none
}

// The operator is on the net's roster, and hasn't said that they'll miss a meeting with this start.
pub spec fn will_be_at(state: State, operator: Text, net: Text, starts: Minute) -> Bool {
  state.attendance.row((operator, net)) is some(attendance)
    and (if attendance.days is some(days) { days.has(starts) })
    and if state.away.row(operator) is some(away) { not away.has(starts) }
}

pub spec fn delivers(state: State, operator: Text, town_key: Text) -> Bool {
  any saved_key: Text {
    state.coverage.rows_with(it => it.town, town_key).get((saved_key, operator)) is not none
  }
}

pub fn roster_of(state: State, net: Str) -> List<Text> {
  claim every operator: Text { result.has(operator) == attends(state, operator, net) }

  state.attendance.all_with_key(it => it.net, net).keys().map(key => key.0)
}

// Returns none if the operator isn't on the net's roster.
pub fn presence_of(state: State, operator: Str, net: Str) -> Presence? {
  claim (result is not none) == attends(state, operator, net)
  claim every starts: Minute {
    will_be_at(state, operator, net, starts) == (result is some(found) and found.includes(starts))
  }

  attendance = try state.attendance.get((operator, net))
  Presence { days: attendance.days else every_day, away: state.away.get(operator) else Away {} }
}

// Returns each of the operator's nets, with their presence on it.
pub fn presences_of(state: State, operator: Str) -> List<(Text, Presence)> {
  claim every net: Text {
    if attends(state, operator, net) {
      any item in result { item.0 == net }
    }
  }

  claim every (net, presence) in result {
    every starts: Minute {
      presence.includes(starts) == will_be_at(state, operator, net, starts)
    }
  }

  away = state.away.get(operator) else Away {}
  attended = state.attendance.all().under(operator).to_list()
  attended.map((((_, net), row)) => (net, Presence { days: row.days else every_day, away }))
}

pub fn deliverers_to(state: State, town_key: Str) -> List<Text> {
  claim every operator: Text { result.has(operator) == delivers(state, operator, town_key) }

  state.coverage.all_with_key(it => it.town, town_key).keys().map(key => key.1)
}

pub fn covers(state: State, operator: Str, town: Str) -> Bool {
  claim result == delivers(state, operator, town_key(town))

  deliverers_to(state, town_key(town)).has(operator)
}

pub fn add_routes(edit router: http.Router<Text>) {
  router.read("GET /me", show)
  router.write("PUT /me/towns", set_towns)
  router.read("GET /nets/:id/operators", list_roster)
  router.with(upkeep.may_end_claims_on_many_nets, group => group.write("PUT /me/away", set_away))
  router.with(upkeep.may_end_many_claims, group => {
    group.write("PUT /me/nets/:id", attend)
    group.write("DELETE /me/nets/:id", leave)
    group.write("DELETE /nets/:id/operators/:call_sign", strike_off)
  })
}

data PeriodForm { from: Timestamp, until: Timestamp }

data Profile is Json {
  call_sign: Text,
  nets: List<Text>,
  days: Map<Text, List<Weekday>>,
  away: List<PeriodForm>,
  towns: List<Text>,
}

fn profile(state: State, operator: Str) -> Profile {
  covered = state.coverage.all_with_key(it => it.operator, operator).values()
  attended = state.attendance.all().under(operator).to_list()
  away = state.away.get(operator) else Away {}
  Profile {
    call_sign: operators.call_sign_of(state, operator),
    nets: attended.map((((_, net), _)) => net),
    days: Map.of_pairs(attended.filter_map((((_, net), row)) => (net, try row.days?.list()))),
    away: away.periods.map(period => PeriodForm {
      from: views.timestamp(period.from),
      until: views.timestamp(period.until),
    }),
    towns: covered.map(row => row.town),
  }
}

fn show(caller: SignedIn<Text>, request: Request) -> Profile {
  database.read(request, state => profile(state, caller.id))
}

type Towns = List<Name> where it.size <= max_towns
data TownsForm is Json { towns: Towns }

fn set_towns(caller: SignedIn<Text>, request: Request, form: TownsForm) -> Response {
  database.write(request, caller, (state, tx) => {
    for key in state.coverage.all_with_key(it => it.operator, tx.user_id).keys() {
      state.coverage.remove(key)
    }

    for town in form.towns {
      state.coverage.put((town_key(town), tx.user_id), Coverage { town })
    }

    http.json_of(200, profile(state, tx.user_id))
  })
}

type Periods = List<PeriodForm> where it.size <= max_periods_away
data AwayForm is Json { away: Periods }

fn PeriodForm.to_period(self, now: Minute) -> Period {
  (some(from), some(until)) = (views.whole_minute(@from), views.whole_minute(@until))
    else fail error.bad_request("a period's times must be whole minutes")
  error.check(from < until, "a period must begin before it ends")
  error.check(until <= now + schedule.max_notice, "a period must end within 366 days")
  Period { from, until }
}

fn set_away(caller: SignedIn<Text>, request: Request, form: AwayForm) -> Response {
  database.write(request, caller, (state, tx) => {
    now = minute_of(tx.now)
    periods = form.away
      .map(period => period.to_period(now))
      .sorted_by(period => (period.from, period.until))
    state.away.put(tx.user_id, Away { periods })
    upkeep.end_claims_during_absence(edit state, tx.user_id, now)
    http.json_of(200, profile(state, tx.user_id))
  })
}

type Weekdays = List<Weekday> where not it.is_empty(), "must have at least one day"
data DaysForm is Json { days: Weekdays? = none }

fn attend(
  caller: SignedIn<Text>,
  request: Request,
  id: Str,
  body: http.Body,
  form: http.Later<DaysForm>,
) -> Response {
  days = if body.bytes.is_empty() { none } else { form.read().days.map(days => Days.of(days)) }
  database.write(request, caller, (state, tx) => {
    if not state.nets.has(id) { fail error.not_found() }
    has_new_days = state.attendance.get((tx.user_id, id)) is some(was) and was.days != days
    state.attendance.put((tx.user_id, id), Attendance { days })
    if state.attendance.count_under(tx.user_id) > max_nets_attended {
      fail error.conflict("you attend too many nets", code: "too_many_nets")
    }

    if has_new_days { upkeep.update_claims(edit state, id, minute_of(tx.now)) }
    http.empty(204)
  })
}

fn leave(caller: SignedIn<Text>, request: Request, id: Str) -> Response {
  database.write(request, caller, (state, tx) => {
    end_attendance(edit state, tx.user_id, id, minute_of(tx.now))
    http.empty(204)
  })
}

// Otherwise an operator who has stopped turning up would be offered as a receiver forever.
fn strike_off(caller: SignedIn<Text>, request: Request, id: Str, call_sign: Str) -> Response {
  database.write(request, caller, (state, tx) => {
    _ = nets.managed_by(state, id, tx.user_id)
    operator = error.found(operators.named(state, call_sign))
    end_attendance(edit state, operator, id, minute_of(tx.now))
    http.empty(204)
  })
}

fn end_attendance(edit state: State, operator: Str, net: Str, now: Minute) {
  if not state.attendance.has((operator, net)) { fail error.not_found() }
  state.attendance.remove((operator, net))
  upkeep.update_claims(edit state, net, now)
}

fn list_roster(_: SignedIn<Text>, request: Request, id: Str, paging: Paging) -> Page<Text> {
  database.read(request, state => {
    if not state.nets.has(id) { fail error.not_found() }
    page = state.attendance
      .all_with_key(it => it.net, id)
      .page(
        paging.from,
        paging.limit,
        ((operator, _), _) => operators.call_sign_of(state, operator),
      )
    Page { items: page.items, next: page.next }
  })
}
