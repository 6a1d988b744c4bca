// The route for taking back a room's latest edit.
import error
import json { Json }
import server/db { Tx }
import server/http { Attempt }
import server/verbs { Verbs }
import ./access { Identity, Member }
import ./earlier_rooms
import ./editing
import ./names { Name }
import ./resends
import ./rooms
import ./spoiling { Spoiled }
import ./world { Things }

pub fn add_routes(edit router: http.Router<Identity>) {
  router.with(spoiling.route_options, group => {
    group.change("POST /rooms/:id/undo", undo_once, key: resends.by_handler)
  })
}

data Undone is Json { name: Name, holds: Things, unpublished: List<Spoiled> }

fn undo_once(me: Member, edit tx: Tx, id: Int, request: http.Request) -> Attempt<http.Response> {
  // A repeat undoes nothing, and any other request is passed on as it came.
  claim before undo_edit(_, _, room_id) { room_id == id and resends.find_kept returned none }
  claim after resends.find_kept(_, _) returned none { undo_edit called }

  key = resends.key(me, request, body: "")
  resends.once_with_same_reply(
    edit tx,
    key,
    editing.would_spoil(),
    same => undo_edit(me, edit same, id),
  )
}

// An undo is sent on as an edit, so it has an edit's care for published worlds.
fn undo_edit(me: Member, edit tx: Tx, id: Int) -> Attempt<Undone> {
  // It makes one edit at most, which gives this room just what was kept for it.
  claim editing.edit_room.calls.size <= 1
  claim before editing.edit_room(_, _, room_id, restored) {
    room_id == id and any earlier_rooms.find(_, _, asked) returned found {
      asked == id and found == some(restored)
    }
  }

  // It's done just if that edit is saved, and then the reply has what was saved.
  claim every earlier_rooms.find(_, _, _) returned found {
    (found is none) == editing.edit_room never called
  }

  claim if succeeds {
    any editing.edit_room(_, _, _, restored) returned outcome {
      (result is :passed(_)) == (outcome is :passed(_))
        and if result is :passed(undone) {
          undone.name == restored.name and undone.holds == restored.holds
        }
    }
  }

  // Once it's done nothing is left to undo, since the last thing that it does is to forget.
  claim after editing.edit_room(_, _, _, _) returned :passed(_) {
    earlier_rooms.forget(id: id) returned _
  }

  // One that's refused uses nothing up.
  claim if succeeds and result is :refused(_) { earlier_rooms.forget never called }

  rooms.check_is_own(edit tx, me, id)
  earlier = earlier_rooms.find(edit tx, me, id)
    else fail error.conflict("There's nothing to undo in this room.", code: "nothing_to_undo")

  match editing.edit_room(me, edit tx, id, earlier) {
    :refused(why) => :refused(why)
    :passed(done) => {
      earlier_rooms.forget(edit tx, me, id)  // Otherwise the next undo would be a redo.
      :passed(Undone { name: earlier.name, holds: earlier.holds, unpublished: done.unpublished })
    }
  }
}
