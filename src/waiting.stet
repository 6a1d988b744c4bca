// How a request waits for its club, so that one club can't use up the server and the database that
// all of them share. It needs each of these in turn, and is told `busy` if it can't have one:
//
// 1. One of the server library's slots, which are shared fairly among clubs. See `error_reply`.
// 2. One of its club's places, which it gets at once or not at all. See `take_place`.
// 3. Its turn in a queue, where it doesn't hold a connection. See `in_members_turn`.
// 4. For a change, its club's lock in the database, which access.lock_club takes. It has to wait
//    for that only behind another queue, or another copy of the server. See `check_not_late`.
//
// The operator needs no place, and has queues of their own. src/arrival.stet takes each request
// through 2 and 3.
import error
import server/http
import server/slots
import ./access { Seat }
import ./places { Place }

// How long a request may take, unless its route allows more.
pub const time_limit = 30s

// How long a request may wait for its club in all. This leaves it some time to run in.
const max_wait = time_limit - 5s

// For a route that works on a whole world. Its time is the same as any other's, but with a limit of
// its own it takes no short request's slot, and more than two on a core may use over 250 ms of CPU.
pub const long_call = http.Options { time_limit }

fn busy() -> error.Error {
  too_busy = error.new(429, "Your club is very busy. Try again soon!", code: "busy")
  error.with_retry_after(too_busy, 5s)
}

// ## 1. A slot

// The server library fails with 503 if a request gets no slot. That happens to the clubs that have
// the most waiting.
pub fn error_reply(request: http.Request, e: error.Error) -> http.Response {
  got_no_slot = e.status == 503 and e.cause is :request_check and e.had_no_effect()
  http.json_errors(request, if got_no_slot and not http.is_stopping() { busy() } else { e })
}

// ## 2. A place

pub fn take_place(seat: Seat) -> Place { Place.find(seat) else fail busy() }

// ## 3. A turn

// A club has four queues, so a read doesn't wait for a write, or a leader behind the children. Each
// member has at most one request in a queue, and their others wait behind that.
pub fn in_members_turn(
  place: Place,
  is_write: Bool,
  run: fn() -> http.Response fails error.Error,
) -> http.Response {
  (seat, deadline) = (place.seat, Clock.monotonic() + max_wait)
  queue = "{seat.club_id} {seat.role.name} {is_write}"
  in_turn("{queue} {seat.id}", deadline, () => in_turn(queue, deadline, run))
}

// The operator may have to wait for a club's lock too, and so has a queue for each club.
pub fn in_operators_turn(
  club_id: Str,
  run: fn() -> http.Response fails error.Error,
) -> http.Response {
  in_turn("operator {club_id}", Clock.monotonic() + max_wait, run)
}

fn in_turn(
  queue: Str,
  deadline: MonotonicTime,
  run: fn() -> http.Response fails error.Error,
) -> http.Response {
  reply = slots.run_when_free(queue, () => 1, deadline - Clock.monotonic(), run) catch e {
    fail if ran_out_of_time(e, deadline) { busy() } else { e }
  }

  reply else fail busy()
}

// ## 4. The lock

// A lock that comes late isn't used, since too little of the request's time may be left.
pub fn check_not_late(came_at: MonotonicTime) {
  if Clock.monotonic() - came_at > max_wait { fail busy() }
}

// If the lock never comes, a change waits until its time is up. It can't answer for that itself,
// since the library replaces its failure if the request has a key. So `in_turn` does.
fn ran_out_of_time(e: error.Error, deadline: MonotonicTime) -> Bool {
  e.status == 503 and e.had_no_effect() and Clock.monotonic() > deadline
}
