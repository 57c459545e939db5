// Finding a route takes seconds on a large board, so operators take turns at it.
import error
import server/http
import server/slots

// One operator may run all of these. When one ends, whoever is running the fewest goes next.
const max_at_once = 4

// This leaves time for the search within a request's 30 s.
const max_wait = 25s

// Put each route that searches under this, or a busy server stops its search after 250 ms. One
// may hold every roster twice, with everyone's time away, which is more than a request usually
// gets.
pub const may_search = http.Options { cpu: 10s, memory: 1 << 30 }

pub fn in_turn<R>(search: fn() -> R fails error.Error) -> R {
  slots.run_when_free("searches", () => max_at_once, max_wait, search)
    else fail error.new(429, "too many routes are being looked for", code: "busy")
}
