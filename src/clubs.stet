// Clubs, their members, and the members' tokens.
import json { Json }
import sql { Row }
import server/auth
import server/db { Page, Tx }
import server/http { Created, Staff }
import server/row
import server/verbs { Verbs }
import ./access { Identity, Member, Organizer, Role }
import ./api { Added, Paging }
import ./names { Name }

const max_members_in_role = 1000

pub fn add_routes(edit router: http.Router<Identity>) {
  router.change("POST /clubs", add_club)
  router.change("POST /clubs/:club_id/members", add_member)
  router.query("GET /members", list_members)

  // A token is never stored, so a retry can't be sent the same one. It gets a new one.
  router.change("POST /clubs/:club_id/members/:id/token", replace_token, key: :ignored)
}

data NewClub is Json { name: Name }

fn add_club(operator: Staff<Identity>, edit tx: Tx, new: NewClub) -> Created<Added> {
  id = row.required(
    tx.execute_one<Int>(
      "insert into {access.all_clubs(operator)} (name) values ({new.name}) returning id"
    )
  )

  Created(Added { id })
}

data NewMember is Json { name: Name, role: Role }

fn add_member(organizer: Organizer, edit tx: Tx, new: NewMember) -> Created<Added> {
  members = access.managed_members(organizer)
  count = row.required(tx.one<Int>("select count(*) from {members} where role = {new.role}"))
  api.check_quota(count, max_members_in_role, "members with one role in a club")

  id = row.required(tx.execute_one<Int>("""
    insert into {members} (club_id, name, role)
    values ({organizer.club_id}, {new.name}, {new.role}) returning id
    """))

  Created(Added { id })
}

data MemberView is Json, Row { id: Int, club_id: Int, name: Text, role: Role }

fn list_members(me: Member, edit tx: Tx, paging: Paging) -> Page<MemberView> {
  tx.page<MemberView>(access.clubmates(me), "id", paging.page())
}

// The member's last token stops working.
fn replace_token(organizer: Organizer, edit tx: Tx, id: Int) -> http.Response {
  token = auth.new_token()
  tx.must_change(
    "update {access.managed_members(organizer)} set token_hash = {token.hash} where id = {id}"
  )

  http.json_with_token(201, "token", token)
}
