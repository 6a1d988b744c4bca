// The routes for making, sharing and deleting rooms. Changing one is in editing.stet.
import error
import json { Json }
import sql { Row }
import server/db { Page, Tx }
import server/http { Created }
import server/row
import server/verbs { Verbs }
import ./access { Identity, Member }
import ./api { Added, Paging }
import ./names { Name }
import ./refused_edits
import ./world { Room, Things }

const max_rooms_each = 2000

pub fn add_routes(edit router: http.Router<Identity>) {
  router.change("POST /rooms", add_room)
  router.query("GET /rooms", list_rooms)
  router.query("GET /rooms/:id", show_room)
  router.change("DELETE /rooms/:id", delete_room)
  router.change("PUT /rooms/:id/shared", share_room)
  router.change("DELETE /rooms/:id/shared", stop_sharing)
}

pub data SavedRoom is Json, Row {
  id: Int,
  owner_id: Int,
  name: Name,
  holds: json.AsText<Things>,
  is_shared: Bool,
}

pub fn add_room(me: Member, edit tx: Tx, new: Room) -> Created<Added> {
  rooms = access.own_rooms(me)
  count = row.required(tx.one<Int>("select count(*) from {rooms}"))
  api.check_quota(count, max_rooms_each, "rooms for each member")

  id = row.required(tx.execute_one<Int>("""
    insert into {rooms} (club_id, owner_id, name, holds)
    values ({me.club_id}, {me.id}, {new.name}, {json.AsText(new.holds)}) returning id
    """))

  Created(Added { id })
}

fn list_rooms(me: Member, edit tx: Tx, paging: Paging) -> Page<SavedRoom> {
  tx.page<SavedRoom>(access.linkable_rooms(me), "id", paging.page())
}

fn show_room(me: Member, edit tx: Tx, id: Int) -> SavedRoom {
  error.found(tx.find<SavedRoom>(access.linkable_rooms(me), id))
}

// How a room is stored, whether it's as it is now, an earlier one or a refused edit.
pub data RoomRow is Row { name: Name, holds: json.AsText<Things> }

pub fn RoomRow.room(self) -> Room { Room { name: @name, holds: @holds.value } }

// Fails with 404 unless the room is the member's own.
pub fn find_own(edit tx: Tx, me: Member, id: Int) -> Room {
  error.found(tx.one<RoomRow>("select name, holds from {access.own_rooms(me)} where id = {id}"))
    .room()
}

pub fn check_is_own(edit tx: Tx, me: Member, id: Int) { _ = find_own(edit tx, me, id) }

fn delete_room(me: Member, edit tx: Tx, id: Int) {
  check_is_own(edit tx, me, id)
  if not publishers(edit tx, me, id).is_empty() {
    fail error.conflict("A published world needs this room, so it has to stay.", code: "in_use")
  }

  tx.must_change("delete from {access.own_rooms(me)} where id = {id}")
}

fn share_room(me: Member, edit tx: Tx, id: Int) {
  tx.must_change("update {access.own_rooms(me)} set is_shared = true where id = {id}")
}

fn stop_sharing(me: Member, edit tx: Tx, id: Int) {
  check_is_own(edit tx, me, id)
  if publishers(edit tx, me, id).any(owner_id => owner_id != me.id) {
    fail error.conflict(
      "A friend's published world needs this room, so it has to stay shared.",
      code: "in_use",
    )
  }

  refused_edits.forget(edit tx, me, id)
  tx.must_change("update {access.own_rooms(me)} set is_shared = false where id = {id}")
}

// Returns the ids of the members who have published a world with this room in it.
fn publishers(edit tx: Tx, me: Member, room_id: Int) -> List<Int> {
  tx.all<Int>("""
    select distinct publication.owner_id
    from {access.links(me)} join {access.publications(me)} on publication.id = link.world_id
    where link.room_id = {room_id}
    """)
}
