// The route for editing a room, which never spoils a friend's published world. An undo and a repair
// make their edits through `edit_room` too.
import error
import json { Json }
import server/db { Tx }
import server/http { Attempt }
import server/verbs { Verbs }
import ./access { Identity, Member }
import ./earlier_rooms
import ./play
import ./publishing
import ./refused_edits
import ./resends
import ./rooms
import ./spoiling { Spoiled }
import ./world { Room }

pub fn add_routes(edit router: http.Router<Identity>) {
  router.with(spoiling.route_options, group => {
    group.change("PUT /rooms/:id", edit_once, key: resends.by_handler)
  })
}

// `unpublished` has the editor's own worlds that were spoiled.
pub data Edited is Json { unpublished: List<Spoiled> }

fn edit_once(
  me: Member,
  edit tx: Tx,
  id: Int,
  edited: Room,
  request: http.Request,
) -> Attempt<http.Response> {
  // A repeat makes no edit, and any other request is passed on as it came.
  claim before edit_room(_, _, room_id, saved) {
    room_id == id and saved == edited and resends.find_kept returned none
  }

  claim after resends.find_kept(_, _) returned none { edit_room called }

  key = resends.key(me, request, edited)
  resends.once_with_same_reply(
    edit tx,
    key,
    would_spoil(),
    same => edit_room(me, edit same, id, edited),
  )
}

pub fn would_spoil() -> error.Error {
  error.conflict(
    "With this change, a friend's world couldn't be finished. Ask your club leader for help!",
    code: "would_spoil",
  )
}

pub fn edit_room(me: Member, edit tx: Tx, id: Int, edited: Room) -> Attempt<Edited> {
  // An edit is saved only if each of the friends' worlds that was loaded can still be finished.
  claim before save_edit(_, _, room_id, saved) {
    spoiling.find(room_id: room_id, edited: saved) returned _
      and every publishing.load(_, _, _) returned found {
        found.owner_id == me.id
          or play.can_be_finished(spoiling.with_edit(found.world, room_id, saved))
      }
  }

  // By then, any that it spoils has been unpublished, so none is left that can't be finished.
  claim before save_edit(_, _, room_id, saved) {
    every publishing.load(_, _, _) returned found {
      play.can_be_finished(spoiling.with_edit(found.world, room_id, saved))
        or publishing.unpublish(id: found.id) returned _
    }
  }

  // It never unpublishes a friend's world, or one that could still be finished.
  claim before publishing.unpublish(_, _, world_id) {
    any publishing.load(_, _, _) returned found {
      found.id == world_id
        and found.owner_id == me.id
        and not play.can_be_finished(spoiling.with_edit(found.world, id, edited))
    }
  }

  // An edit is refused only if it would spoil a friend's world, and then no world or room changes.
  claim if succeeds and result is :refused(_) {
    save_edit never called
      and publishing.unpublish never called
      and any publishing.load(_, _, _) returned found {
        found.owner_id != me.id
          and not play.can_be_finished(spoiling.with_edit(found.world, id, edited))
      }
  }

  // Any other is saved as it was sent, unless the room isn't the caller's or a read fails.
  claim if succeeds and result is :passed(_) { save_edit(id: id, edited: edited) returned _ }
  claim if fails { rooms.find_own failed _ or spoiling.find failed _ }

  // What's kept for an undo is this room, as it was read before the edit was saved.
  claim before rooms.find_own(_, _, asked) { asked == id and save_edit never called }
  claim before earlier_rooms.keep(_, _, room_id, kept) {
    room_id == id and any rooms.find_own(_, _, _) returned found { found == kept }
  }

  // It's kept just if the edit is saved and changes the room. Otherwise what was kept stays.
  claim if succeeds {
    any rooms.find_own(_, _, _) returned found {
      (earlier_rooms.keep called) == (result is :passed(_) and not edited.is_same_as(found))
    }
  }

  claim earlier_rooms.keep called or earlier_rooms.forget never called

  current = rooms.find_own(edit tx, me, id)
  spoiled = spoiling.find(edit tx, me, id, edited)
  refused_edits.forget(edit tx, me, id)
  if spoiling.harms_a_friend(spoiled, me.id) {
    refused_edits.keep(edit tx, me, id, edited)
    return :refused(would_spoil())
  }

  for at, world in spoiled {
    invariant every i in 0..at { publishing.unpublish(id: spoiled[i].id) returned _ }

    publishing.unpublish(me, edit tx, world.id)
  }

  if not edited.is_same_as(current) { earlier_rooms.keep(edit tx, me, id, current) }
  save_edit(edit tx, me, id, edited)
  :passed(Edited { unpublished: spoiled })
}

fn save_edit(edit tx: Tx, me: Member, id: Int, edited: Room) {
  tx.must_change("""
    update {access.own_rooms(me)} set name = {edited.name}, holds = {json.AsText(edited.holds)}
    where id = {id}
    """)
}
