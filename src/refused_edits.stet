// Stores each shared room's latest edit if that was refused, so that the club's leaders can help.
import json
import server/db { Tx }
import ./access { Member }
import ./world { Room }

pub fn keep(edit tx: Tx, me: Member, id: Int, edited: Room) {
  tx.execute("""
    insert into {access.own_refused_edits(me)} (room_id, club_id, name, holds)
    values ({id}, {me.club_id}, {edited.name}, {json.AsText(edited.holds)})
    """)
}

pub fn forget(edit tx: Tx, me: Member, id: Int) {
  tx.execute("delete from {access.own_refused_edits(me)} where room_id = {id}")
}
