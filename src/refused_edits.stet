// Stores each shared room's latest edit if that was refused, so that the club's leaders can help.
import json
import server/db { Tx }
import ./access { Leader, Member }
import ./rooms { RoomRow }
import ./world { Room }

pub fn find(edit tx: Tx, leader: Leader, id: Int) -> Room? {
  tx.one<RoomRow>("select name, holds from {access.refused_edits(leader)} where room_id = {id}")
    ?.room()
}

pub fn keep(edit tx: Tx, me: Member, id: Int, edited: Room) {
  tx.execute("""
    insert into {access.own_refused_edits(me)} (room_id, club_id, name, holds)
    values ({id}, {me.club_id}, {edited.name}, {json.AsText(edited.holds)})
    """)
}

pub fn forget(edit tx: Tx, me: Member, id: Int) {
  tx.execute("delete from {access.own_refused_edits(me)} where room_id = {id}")
}
