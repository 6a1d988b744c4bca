// The routes that show a child how to repair her draft, and do it if she says yes.
import codec
import error
import json { Json }
import sha256
import server/db { Tx }
import server/http
import server/verbs { Verbs }
import ./access { Identity, Member }
import ./changes { Change }
import ./drafts { Draft, NewDraft }
import ./editing
import ./layout { Layout }
import ./plans { Plan }
import ./play
import ./resends
import ./rooms
import ./waiting
import ./walkthrough { Line }
import ./world { World }

pub fn add_routes(edit router: http.Router<Identity>) {
  router.with(waiting.long_call, group => {
    group.query("GET /worlds/:id/repair", show_plan)
    group.change("POST /worlds/:id/repair", repair, key: resends.by_handler)
  })
}

data Offer is Json { plan: Text, changes: List<Change> }

fn show_plan(me: Member, edit tx: Tx, id: Int) -> Offer {
  (_, world) = drafts.load(edit tx, me, id)
  plan = work_out(edit tx, me, id, world)
  Offer { plan: fingerprint(id, plan.changes), changes: plan.changes }
}

data Consent is Json { plan: Text }
data Copied is Json { of: Int, id: Int }
data Repaired is Json { copies: List<Copied>, walkthrough: List<Line> }

// The route keeps only its `copies` under an idempotency key. The library would keep the whole
// reply for a day, and a walkthrough can take hundreds of kilobytes.
fn repair(
  me: Member,
  edit tx: Tx,
  id: Int,
  body: http.Later<Consent>,
  request: http.Request,
) -> http.Response {
  // What was saved is read back, and nothing is committed unless it can be finished.
  claim if succeeds {
    any drafts.check_world(_, _, checked) returned verdict { checked == id and verdict.can_finish }
  }

  // A repeat repairs nothing.
  claim before repair_as_agreed(_, _, _, _, _) { resends.find_kept returned none }

  // What's repaired is the draft that was asked for, as it is now.
  claim before repair_as_agreed(_, _, given_draft, given_world, _) {
    (any drafts.find(_, _, asked) returned found { asked == id and found == given_draft })
      and any Layout.load(loaded, _, _) returned found {
        loaded == given_draft.layout.value and identical(found, given_world)
      }
  }

  (draft, world) = drafts.load(edit tx, me, id)
  consent = body.read()
  outcome = resends.once(
    edit tx,
    resends.repair_key(me, request, consent),
    same => repair_as_agreed(edit same, me, draft, world, consent),
    keep: copies => json.encode(copies),
  )

  walkthrough = drafts.check_world(me, edit tx, id).walkthrough else {
    if outcome is :first(_) { panic("a repaired world can be finished") }
    fail error.conflict(
      "That repair was made, but your world has changed since.",
      code: "already_done",
    )
  }

  copies = match outcome {
    :first(made) => made
    :repeat(kept) => json.try_decode<List<Copied>>(kept) else panic("a repair keeps its copies")
  }

  http.json(200, json.encode(Repaired { copies, walkthrough }))
}

fn repair_as_agreed(
  edit tx: Tx,
  me: Member,
  draft: Draft,
  world: World,
  consent: Consent,
) -> List<Copied> {
  // Only the plan that she agreed to is carried out.
  claim before carry_out(_, _, _, made) {
    consent.plan == fingerprint(draft.id, made.changes)
      and changes.turn(made.changes, world, made.repaired)
      and play.can_be_finished(made.repaired)
  }

  // The only rooms that are edited are those that the database found to be used nowhere else.
  claim before editing.edit_room(_, _, room_id, _) {
    any free_rooms(_, _, world_id, _) returned free { world_id == draft.id and free.has(room_id) }
  }

  // No other draft is edited.
  claim before drafts.edit_world(_, _, world_id, _) { world_id == draft.id }

  plan = work_out(edit tx, me, draft.id, world)
  if consent.plan != fingerprint(draft.id, plan.changes) {
    fail error.conflict(
      "Your world needs a different plan now. Take another look!",
      code: "plan_changed",
    )
  }

  carry_out(edit tx, me, draft, plan)
}

// This goes through the handlers of her own edits, so it has their limits and their care for
// published worlds.
fn carry_out(edit tx: Tx, me: Member, draft: Draft, plan: Plan) -> List<Copied> {
  // A room is edited only if its first put makes no copy.
  claim before editing.edit_room(_, _, room_id, _) {
    any at, change in plan.changes {
      change is :put(put)
        and put.room == room_id
        and not put.makes_copy
        and every i in 0..at { not plan.changes[i].puts_in(room_id) }
    }
  }

  // No room is edited twice, so one undo takes out all that it was given.
  claim before editing.edit_room(_, _, room_id, _) { editing.edit_room(id: room_id) never called }

  var new_ids = Map<Int, Int>(), saved = Set<Int>()
  for at, change in plan.changes {
    invariant every id: Int {
      saved.has(id) == any i in 0..at { plan.changes[i].puts_in(id) }
    }

    invariant every id: Int { saved.has(id) or editing.edit_room(id: id) never called }

    // A room's first put says whether it's copied, and it's saved then with all that it gets.
    :put(put) = change else continue
    if saved.has(put.room) { continue }
    saved.add(put.room)

    room = plan.repaired.room(put.room)
    if put.makes_copy {
      new_ids[put.room] = rooms.add_room(me, edit tx, room).value.id
    } else {
      :passed(_) = editing.edit_room(me, edit tx, put.room, room)
        else panic("a room that needs no copy is in no published world")
    }
  }

  repaired = Layout { ..draft.layout.value, doors: plan.repaired.doors }.replacing(new_ids)
  if repaired != draft.layout.value {
    drafts.edit_world(me, edit tx, draft.id, NewDraft { name: draft.name, layout: repaired })
  }

  new_ids.map((of, id) => Copied { of, id })
}

fn work_out(edit tx: Tx, me: Member, id: Int, world: World) -> Plan {
  free = free_rooms(edit tx, me, id, world)
  plans.plan(world, free, () => pause(edit tx)) else fail error.conflict(
    "Your world needs another door, but there can be at most {layout.max_doors}. Try taking one out!",
    code: "too_many",
  )
}

// Lets other requests have this core. A transaction can only wait by sending a statement, and it
// would be ended if it sent none for 3 s.
fn pause(edit tx: Tx) { _ = tx.one<Int>("select 1") }

// Returns the draft's rooms that can be changed without a copy.
fn free_rooms(edit tx: Tx, me: Member, id: Int, world: World) -> Set<Int> {
  unused = access.rooms_used_nowhere_else(me, id)
  Set.of(tx.all<Int>("select id from {unused} where id = any({world.rooms.keys()})"))
}

// A plan isn't stored. It's worked out again, and this says whether it came out the same.
fn fingerprint(world_id: Int, changes: [Change]) -> Text {
  codec.hex(sha256.sha256("{world_id} {json.encode(changes)}"))
}
