// Stores each room as it was just before its latest edit, until that's undone.
import json
import server/db { Tx }
import ./access { Member }
import ./rooms { RoomRow }
import ./world { Room }

pub fn find(edit tx: Tx, me: Member, id: Int) -> Room? {
  tx.one<RoomRow>("select name, holds from {access.own_earlier_rooms(me)} where room_id = {id}")
    ?.room()
}

pub fn keep(edit tx: Tx, me: Member, id: Int, earlier: Room) {
  forget(edit tx, me, id)
  tx.execute("""
    insert into {access.own_earlier_rooms(me)} (room_id, name, holds)
    values ({id}, {earlier.name}, {json.AsText(earlier.holds)})
    """)
}

pub fn forget(edit tx: Tx, me: Member, id: Int) {
  tx.execute("delete from {access.own_earlier_rooms(me)} where room_id = {id}")
}
