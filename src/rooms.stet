// The routes for making rooms, and sharing them with the club.
import error
import json { Json }
import sql { Row }
import server/db { Page, Tx }
import server/http { Attempt, Created }
import server/row
import server/verbs { Verbs }
import ./access { Identity, Member }
import ./api { Added, Paging }
import ./names { Name }
import ./play
import ./publishing
import ./resends
import ./spoiling { Spoiled }
import ./world { Room, Things }

const max_rooms_each = 2000

pub fn add_routes(edit router: http.Router<Identity>) {
  router.change("POST /rooms", add_room)
  router.query("GET /rooms", list_rooms)
  router.query("GET /rooms/:id", show_room)
  router.change("DELETE /rooms/:id", delete_room)
  router.change("PUT /rooms/:id/shared", share_room)
  router.change("DELETE /rooms/:id/shared", stop_sharing)
  router.with(spoiling.route_options, group => {
    group.change("PUT /rooms/:id", edit_once, key: resends.by_handler)
    group.change("POST /rooms/:id/undo", undo_once, key: resends.by_handler)
  })
}

pub data SavedRoom is Json, Row {
  id: Int,
  owner_id: Int,
  name: Name,
  holds: json.AsText<Things>,
  is_shared: Bool,
}

pub fn add_room(me: Member, edit tx: Tx, new: Room) -> Created<Added> {
  rooms = access.own_rooms(me)
  count = row.required(tx.one<Int>("select count(*) from {rooms}"))
  api.check_quota(count, max_rooms_each, "rooms for each member")

  id = row.required(tx.execute_one<Int>("""
    insert into {rooms} (club_id, owner_id, name, holds)
    values ({me.club_id}, {me.id}, {new.name}, {json.AsText(new.holds)}) returning id
    """))

  Created(Added { id })
}

fn list_rooms(me: Member, edit tx: Tx, paging: Paging) -> Page<SavedRoom> {
  tx.page<SavedRoom>(access.linkable_rooms(me), "id", paging.page())
}

fn show_room(me: Member, edit tx: Tx, id: Int) -> SavedRoom {
  error.found(tx.find<SavedRoom>(access.linkable_rooms(me), id))
}

// `unpublished` has the editor's own worlds that were spoiled.
pub data Edited is Json { unpublished: List<Spoiled> }
data Undone is Json { name: Name, holds: Things, unpublished: List<Spoiled> }

fn edit_once(
  me: Member,
  edit tx: Tx,
  id: Int,
  edited: Room,
  request: http.Request,
) -> Attempt<http.Response> {
  // A repeat makes no edit, and any other request is passed on as it came.
  claim before edit_room(_, _, room_id, saved) {
    room_id == id and saved == edited and resends.find_kept returned none
  }

  claim after resends.find_kept(_, _) returned none { edit_room called }

  key = resends.key(me, request, edited)
  resends.once_with_same_reply(
    edit tx,
    key,
    would_spoil(),
    same => edit_room(me, edit same, id, edited),
  )
}

fn undo_once(me: Member, edit tx: Tx, id: Int, request: http.Request) -> Attempt<http.Response> {
  // A repeat undoes nothing, and any other request is passed on as it came.
  claim before undo_edit(_, _, room_id) { room_id == id and resends.find_kept returned none }
  claim after resends.find_kept(_, _) returned none { undo_edit called }

  key = resends.key(me, request, body: "")
  resends.once_with_same_reply(edit tx, key, would_spoil(), same => undo_edit(me, edit same, id))
}

fn would_spoil() -> error.Error {
  error.conflict(
    "With this change, a friend's world couldn't be finished. Ask your club leader for help!",
    code: "would_spoil",
  )
}

pub fn edit_room(me: Member, edit tx: Tx, id: Int, edited: Room) -> Attempt<Edited> {
  // An edit is saved only if each of the friends' worlds that was loaded can still be finished.
  claim before save_edit(_, _, room_id, saved) {
    spoiling.find(room_id: room_id, edited: saved) returned _
      and every publishing.load(_, _, _) returned found {
        found.owner_id == me.id
          or play.can_be_finished(spoiling.with_edit(found.world, room_id, saved))
      }
  }

  // By then, any that it spoils has been unpublished, so none is left that can't be finished.
  claim before save_edit(_, _, room_id, saved) {
    every publishing.load(_, _, _) returned found {
      play.can_be_finished(spoiling.with_edit(found.world, room_id, saved))
        or publishing.unpublish(id: found.id) returned _
    }
  }

  // It never unpublishes a friend's world, or one that could still be finished.
  claim before publishing.unpublish(_, _, world_id) {
    any publishing.load(_, _, _) returned found {
      found.id == world_id
        and found.owner_id == me.id
        and not play.can_be_finished(spoiling.with_edit(found.world, id, edited))
    }
  }

  // An edit is refused only if it would spoil a friend's world, and then no world or room changes.
  claim if succeeds and result is :refused(_) {
    save_edit never called
      and publishing.unpublish never called
      and any publishing.load(_, _, _) returned found {
        found.owner_id != me.id
          and not play.can_be_finished(spoiling.with_edit(found.world, id, edited))
      }
  }

  // Any other is saved as it was sent, unless the room isn't the caller's or a read fails.
  claim if succeeds and result is :passed(_) { save_edit(id: id, edited: edited) returned _ }
  claim if fails { find_own failed _ or spoiling.find failed _ }

  // What's kept for an undo is this room, as it was read before the edit was saved.
  claim before find_own(_, _, asked) { asked == id and save_edit never called }
  claim before keep_earlier(_, _, room_id, kept) {
    room_id == id and any find_own(_, _, _) returned found { found == kept }
  }

  // It's kept just if the edit is saved and changes the room. Otherwise what was kept stays.
  claim if succeeds {
    any find_own(_, _, _) returned found {
      (keep_earlier called) == (result is :passed(_) and not edited.is_same_as(found))
    }
  }

  claim keep_earlier called or forget_earlier never called

  current = find_own(edit tx, me, id)
  spoiled = spoiling.find(edit tx, me, id, edited)
  forget_refused_edit(edit tx, me, id)
  if spoiling.harms_a_friend(spoiled, me.id) {
    keep_refused_edit(edit tx, me, id, edited)
    return :refused(would_spoil())
  }

  for at, world in spoiled {
    invariant every i in 0..at { publishing.unpublish(id: spoiled[i].id) returned _ }

    publishing.unpublish(me, edit tx, world.id)
  }

  if not edited.is_same_as(current) { keep_earlier(edit tx, me, id, current) }
  save_edit(edit tx, me, id, edited)
  :passed(Edited { unpublished: spoiled })
}

// An undo is sent on as an edit, so it has an edit's care for published worlds.
fn undo_edit(me: Member, edit tx: Tx, id: Int) -> Attempt<Undone> {
  // It makes one edit at most, which gives this room just what was kept for it.
  claim edit_room.calls.size <= 1
  claim before edit_room(_, _, room_id, restored) {
    room_id == id
      and any find_earlier(_, _, asked) returned found { asked == id and found == some(restored) }
  }

  // It's done just if that edit is saved, and then the reply has what was saved.
  claim every find_earlier(_, _, _) returned found { (found is none) == edit_room never called }
  claim if succeeds {
    any edit_room(_, _, _, restored) returned outcome {
      (result is :passed(_)) == (outcome is :passed(_))
        and if result is :passed(undone) {
          undone.name == restored.name and undone.holds == restored.holds
        }
    }
  }

  // Once it's done nothing is left to undo, since the last thing that it does is to forget.
  claim after edit_room(_, _, _, _) returned :passed(_) { forget_earlier(id: id) returned _ }

  // One that's refused uses nothing up.
  claim if succeeds and result is :refused(_) { forget_earlier never called }

  check_is_own(edit tx, me, id)
  earlier = find_earlier(edit tx, me, id)
    else fail error.conflict("There's nothing to undo in this room.", code: "nothing_to_undo")

  match edit_room(me, edit tx, id, earlier) {
    :refused(why) => :refused(why)
    :passed(done) => {
      forget_earlier(edit tx, me, id)  // Otherwise the next undo would be a redo.
      :passed(Undone { name: earlier.name, holds: earlier.holds, unpublished: done.unpublished })
    }
  }
}

fn save_edit(edit tx: Tx, me: Member, id: Int, edited: Room) {
  tx.must_change("""
    update {access.own_rooms(me)} set name = {edited.name}, holds = {json.AsText(edited.holds)}
    where id = {id}
    """)
}

data RoomRow is Row { name: Name, holds: json.AsText<Things> }

fn RoomRow.room(self) -> Room { Room { name: @name, holds: @holds.value } }

fn find_own(edit tx: Tx, me: Member, id: Int) -> Room {
  error.found(tx.one<RoomRow>("select name, holds from {access.own_rooms(me)} where id = {id}"))
    .room()
}

fn find_earlier(edit tx: Tx, me: Member, id: Int) -> Room? {
  tx.one<RoomRow>("select name, holds from {access.own_earlier_rooms(me)} where room_id = {id}")
    ?.room()
}

fn keep_earlier(edit tx: Tx, me: Member, id: Int, earlier: Room) {
  forget_earlier(edit tx, me, id)
  tx.execute("""
    insert into {access.own_earlier_rooms(me)} (room_id, name, holds)
    values ({id}, {earlier.name}, {json.AsText(earlier.holds)})
    """)
}

fn forget_earlier(edit tx: Tx, me: Member, id: Int) {
  tx.execute("delete from {access.own_earlier_rooms(me)} where room_id = {id}")
}

fn keep_refused_edit(edit tx: Tx, me: Member, id: Int, edited: Room) {
  tx.execute("""
    insert into {access.own_refused_edits(me)} (room_id, club_id, name, holds)
    values ({id}, {me.club_id}, {edited.name}, {json.AsText(edited.holds)})
    """)
}

fn forget_refused_edit(edit tx: Tx, me: Member, id: Int) {
  tx.execute("delete from {access.own_refused_edits(me)} where room_id = {id}")
}

fn delete_room(me: Member, edit tx: Tx, id: Int) {
  check_is_own(edit tx, me, id)
  if not publishers(edit tx, me, id).is_empty() {
    fail error.conflict("A published world needs this room, so it has to stay.", code: "in_use")
  }

  tx.must_change("delete from {access.own_rooms(me)} where id = {id}")
}

fn share_room(me: Member, edit tx: Tx, id: Int) {
  tx.must_change("update {access.own_rooms(me)} set is_shared = true where id = {id}")
}

fn stop_sharing(me: Member, edit tx: Tx, id: Int) {
  check_is_own(edit tx, me, id)
  if publishers(edit tx, me, id).any(owner_id => owner_id != me.id) {
    fail error.conflict(
      "A friend's published world needs this room, so it has to stay shared.",
      code: "in_use",
    )
  }

  forget_refused_edit(edit tx, me, id)
  tx.must_change("update {access.own_rooms(me)} set is_shared = false where id = {id}")
}

fn check_is_own(edit tx: Tx, me: Member, id: Int) {
  _ = error.found(tx.one<Int>("select id from {access.own_rooms(me)} where id = {id}"))
}

// Returns the ids of the members who have published a world with this room in it.
fn publishers(edit tx: Tx, me: Member, room_id: Int) -> List<Int> {
  tx.all<Int>("""
    select distinct publication.owner_id
    from {access.links(me)} join {access.publications(me)} on publication.id = link.world_id
    where link.room_id = {room_id}
    """)
}
