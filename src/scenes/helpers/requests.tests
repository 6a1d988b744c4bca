// Requests as values, for tests that hold every route to one rule.
import server/scenarios { Reply, TestClient }
import ./building {
  add_edited_attic, add_published, add_room, add_shared_room, add_world, build_around, consent,
  get_plan, red_key, room_body,
}
import ./service { Club }

pub data Request { method: Text, path: Text, body: Text = "\{}" }

pub fn Request.send(self, sender: TestClient) -> Reply { sender.call(@method, @path, @body) }

pub const kinds_of_change = 14

// Sets up a request by the club's leader to each route that writes. They succeed in any order.
pub fn every_change(club: Club) -> [Request; kinds_of_change] {
  (me, members) = (club.leader, "/clubs/{club.id}/members")
  (attic, child) = (add_shared_room(me, "Attic", red_key), `{"name":"Cy","role":"child"}`)
  (room, world) = (room_body("Loft", red_key), build_around(me, "Fort", attic))
  broken = add_world(me, "Ruin", add_shared_room(me, "Den"))
  [
    Request { method: "POST", path: "/rooms", body: room },
    Request { method: "PUT", path: "/rooms/{attic}", body: room },
    Request { method: "POST", path: "/rooms/{add_edited_attic(me)}/undo" },
    Request { method: "DELETE", path: "/rooms/{add_room(me, "Den")}" },
    Request { method: "PUT", path: "/rooms/{add_room(me, "Den")}/shared" },
    Request { method: "DELETE", path: "/rooms/{add_shared_room(me, "Den")}/shared" },
    Request { method: "POST", path: "/worlds", body: world },
    Request { method: "PUT", path: "/worlds/{add_world(me, "Castle", attic)}", body: world },
    Request { method: "DELETE", path: "/worlds/{add_published(me, "Castle", attic)}" },
    Request { method: "POST", path: "/worlds/{add_world(me, "Castle", attic)}/publish" },
    Request {
      method: "POST",
      path: "/worlds/{broken}/repair",
      body: consent(get_plan(me, broken)),
    },
    Request { method: "DELETE", path: "/published/{add_published(me, "Castle", attic)}" },
    Request { method: "POST", path: members, body: child },
    Request { method: "POST", path: "{members}/{me.post(members, child).int_at("id")}/token" },
  ]
}
