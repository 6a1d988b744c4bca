// The routes that show a child how to repair her draft, and do it if she says yes.
import codec
import error
import json { Json }
import sha256
import server/db { Tx }
import server/http
import server/verbs { Verbs }
import ./access { Identity, Member }
import ./changes { Change }
import ./drafts
import ./layout
import ./plans { Plan }
import ./world { World }

pub fn add_routes(edit router: http.Router<Identity>) {
  // Without a time limit of its own, a route is stopped after 250 ms of CPU time.
  router.with(http.Options { time_limit: 30s }, group => {
    group.query("GET /worlds/:id/repair", show_plan)
  })
}

data Offer is Json { plan: Text, changes: List<Change> }

fn show_plan(me: Member, edit tx: Tx, id: Int, request: http.Request) -> Offer {
  world = drafts.find(edit tx, me, id).layout.value.load(edit tx, access.linkable_rooms(me))
  plan = work_out(edit tx, me, id, world, request)
  Offer { plan: fingerprint(id, plan.changes), changes: plan.changes }
}

fn work_out(edit tx: Tx, me: Member, id: Int, world: World, request: http.Request) -> Plan {
  free = free_rooms(edit tx, me, id, world)
  request.compute(() => plans.plan(world, free)) else fail error.conflict(
    "Your world needs another door, but there can be at most {layout.max_doors}. Try taking one out!",
    code: "too_many",
  )
}

// Returns the draft's rooms that can be changed without a copy.
fn free_rooms(edit tx: Tx, me: Member, id: Int, world: World) -> Set<Int> {
  rooms = access.rooms_used_nowhere_else(me, id)
  Set.of(tx.all<Int>("select id from {rooms} where id = any({world.rooms.keys()})"))
}

// A plan isn't stored. It's worked out again, and this says whether it came out the same.
fn fingerprint(world_id: Int, changes: [Change]) -> Text {
  codec.hex(sha256.sha256("{world_id} {json.encode(changes)}"))
}
