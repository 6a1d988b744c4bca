// Keeps one club from using up the database that all of them share. Its requests wait their turn
// here, where they don't hold a connection.
import error
import server/http
import server/rate
import server/slots
import ./access { Identity }
import ./api
import ./places { Place }

// Each is stored for a day. The burst is enough for a member to fill all of their quotas at once.
const idempotency_keys = rate.Rate { name: "idempotency_keys", n: 1, per: 1s, burst: 6000 }

pub data ByClub {}

pub ByClub is http.Order<Identity> {
  fn answer(
    self,
    edit arrived: http.Arrived<Identity>,
    steps: http.OrderSteps<Identity>,
  ) -> http.Response {
    arrived.require_path()
    route = arrived.require_route()
    caller = arrived.caller() else return arrived.run(steps, route)

    // A slow upload mustn't hold up the queue. If it's too large, `run` refuses it.
    arrived.read_body(steps, api.max_body) catch error.Error { status: 413, .. } {}

    deadline = Clock.monotonic() + api.max_wait
    :member(seat, _) = caller.sender else {
      // The operator may have to wait for a club's lock too, and so has a queue for each.
      club_id = arrived.values(route).first_where(((name, _)) => name == "club_id")?.1 else ""
      return in_turn("operator {club_id}", deadline, () => arrived.run(steps, route))
    }

    _place = Place.find(seat) else fail api.busy()
    if route.writes and arrived.request().header("idempotency-key") is not none {
      rate.enforce(idempotency_keys, "{seat.id}")
    }

    // A club has four queues, so a read doesn't wait for a write, or a leader behind the children.
    // Each member has at most one request in a queue, and their others wait behind that.
    queue = "{seat.club_id} {seat.role.name} {route.writes}"
    in_turn("{queue} {seat.id}", deadline, () => {
      in_turn(queue, deadline, () => arrived.run(steps, route))
    })
  }
}

fn in_turn(
  queue: Str,
  deadline: MonotonicTime,
  run: fn() -> http.Response fails error.Error,
) -> http.Response {
  reply = slots.run_when_free(queue, () => 1, deadline - Clock.monotonic(), run) catch e {
    // Past its queue, a change may wait for the club's lock until its time is up. It can't answer
    // for that itself, since the library replaces its failure if the request has a key.
    is_late = e.status == 503 and e.had_no_effect() and Clock.monotonic() > deadline
    fail if is_late { api.busy() } else { e }
  }

  reply else fail api.busy()
}

// The server library has a queue too, for its slots, and fails with 503 if a request gets none. It
// shares them fairly among clubs, so that happens to the clubs that have the most waiting.
pub fn error_reply(request: http.Request, e: error.Error) -> http.Response {
  got_no_slot = e.status == 503 and e.cause is :request_check and e.had_no_effect()
  http.json_errors(request, if got_no_slot and not http.is_stopping() { api.busy() } else { e })
}
