// The steps that every request takes before its route runs.
import error
import server/http
import ./access { Identity }
import ./api
import ./resends
import ./waiting

pub data ByClub {}

pub ByClub is http.Order<Identity> {
  fn answer(
    self,
    edit arrived: http.Arrived<Identity>,
    steps: http.OrderSteps<Identity>,
  ) -> http.Response {
    arrived.require_path()
    route = arrived.require_route()
    caller = arrived.caller() else return arrived.run(steps, route)
    read_body_early(edit arrived, steps)
    match caller.sender {
      :operator =>
        waiting.in_operators_turn(club_in_path(arrived, route), () => arrived.run(steps, route))
      :member(seat, _) => {
        place = waiting.take_place(seat)
        if route.writes { resends.ration_keys(seat, arrived.request()) }
        waiting.in_members_turn(place, route.writes, () => arrived.run(steps, route))
      }
    }
  }
}

// A slow upload mustn't hold up a queue. If it's too large, `run` refuses it in the usual order.
fn read_body_early(edit arrived: http.Arrived<Identity>, steps: http.OrderSteps<Identity>) {
  arrived.read_body(steps, api.max_body) catch error.Error { status: 413, .. } {}
}

// It's empty if the route names no club.
fn club_in_path(arrived: http.Arrived<Identity>, route: http.Match) -> Text {
  arrived.values(route).first_where(((name, _)) => name == "club_id")?.1 else ""
}
