// The operator adds clubs.
import json { Json }
import server/db { Tx }
import server/http { Created, Staff }
import server/row
import server/verbs { Verbs }
import ./access
import ./names { Name }

pub fn add_routes(edit router: http.Router<Text>) { router.change("POST /clubs", add_club) }

data NewClub is Json { name: Name }
pub data Added is Json { id: Int }

fn add_club(operator: Staff<Text>, edit tx: Tx, new: NewClub) -> Created<Added> {
  id = row.required(
    tx.execute_one<Int>(
      "insert into {access.all_clubs(operator)} (name) values ({new.name}) returning id"
    )
  )

  Created(Added { id })
}
