// The routes that show a club's leaders which published worlds an edit to a room would spoil.
import error
import json { Json }
import sql { Row }
import server/db { Page, Tx }
import server/http
import server/verbs { Verbs }
import ./access { Identity, Leader }
import ./api { Paging }
import ./names { Name }
import ./play
import ./publishing
import ./refused_edits
import ./spoiling { Spoiled }
import ./world { Room, Things }

pub fn add_routes(edit router: http.Router<Identity>) {
  router.query("GET /refused-edits", list_refused)
  router.with(spoiling.route_options, group => {
    group.query("GET /refused-edits/:room_id", show_refused)
    group.query("POST /rooms/:id/preview", preview)
  })
}

data RefusedEdit is Json, Row { room_id: Int, name: Name, holds: json.AsText<Things> }

fn list_refused(leader: Leader, edit tx: Tx, paging: Paging) -> Page<RefusedEdit> {
  tx.page<RefusedEdit>(access.refused_edits(leader), "room_id", paging.page())
}

data Preview is Json { room_id: Int, edited: Room, would_spoil: List<Spoiled>, is_allowed: Bool }

// This goes by the worlds that are published now, and not those when the edit was refused.
fn show_refused(leader: Leader, edit tx: Tx, room_id: Int) -> Preview {
  preview(leader, edit tx, room_id, error.found(refused_edits.find(edit tx, leader, room_id)))
}

fn preview(leader: Leader, edit tx: Tx, id: Int, edited: Room) -> Preview {
  // The leader is shown just what an edit's own search would find.
  claim if succeeds {
    any spoiling.find(_, _, room_id, tried) returned spoiled {
      room_id == id and tried == edited and result.would_spoil == spoiled
    }
  }

  // It's allowed just if it spoils no world of anyone but the room's maker, as for a real edit.
  claim if succeeds {
    any maker_of(_, _, room_id) returned maker_id {
      room_id == id
        and result.is_allowed == every publishing.load(_, _, _) returned found {
          found.owner_id == maker_id
            or play.can_be_finished(spoiling.with_edit(found.world, id, edited))
        }
    }
  }

  claim if fails { maker_of failed _ or spoiling.find failed _ }

  owner_id = maker_of(edit tx, leader, id)
  would_spoil = spoiling.find(edit tx, leader.member, id, edited)
  is_allowed = not spoiling.harms_a_friend(would_spoil, owner_id)
  Preview { room_id: id, edited, would_spoil, is_allowed }
}

fn maker_of(edit tx: Tx, leader: Leader, room_id: Int) -> Int {
  error.found(
    tx.one<Int>("select owner_id from {access.linkable_rooms(leader.member)} where id = {room_id}")
  )
}
