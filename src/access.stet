// Who is calling, and which rows they may reach. A statement can only take a table from one of
// these functions, so a handler can't forget whose rows it's working on.

import error
import json { Json }
import keys
import sql { Row }
import server/auth
import server/db { Tx }
import server/http { SignedIn, Staff }
import server/tables
import server/verbs

// ## Callers

// The operator runs the platform, and is the server library's only staff. They're in no club.
pub const operator_rank = 1
const member_rank = 0

pub type Role = child | leader
pub Role is Json
pub Role is Row

data TokenOwner is Row { id: Int }

// The operator's token is a setting. Every other is stored, as its hash.
pub fn sign_in(request: http.SignInRequest, admin_token: keys.Key) -> auth.SignIn<Text> {
  proof = auth.verify_key("ADMIN_TOKEN", request.bearer(), admin_token) catch e {
    return auth.key_unavailable(e)
  }

  if proof is not none {
    return auth.by_proof_lookup(proof, _ => :found("operator", operator_rank))
  }

  auth.by_hash(request.bearer(), hash => {
    owner = Members.whole().find_by_token<TokenOwner>("token_hash", hash) else return :unknown
    :found("{owner.id}", member_rank)
  })
}

data NoInput {}
data Seat is Row { id: Int, club_id: Int, role: Role }

// A child or a leader.
pub check Member { pub id: Int, pub club_id: Int, role: Role }

fn find_member(edit tx: Tx, caller: SignedIn<Text>) -> Member {
  if caller.role == operator_rank { fail error.forbidden("Only a club's members can do this.") }
  id = caller.id.to_int() else panic("a member signs in under their id")
  seat = tx.find<Seat>(Members.rows(), id) else panic("a member is never deleted")
  Member { id, club_id: seat.club_id, role: seat.role }
}

pub Member is verbs.Caller<Text> {
  checks = ["member"]
  fn admit(take by: SignedIn<Text>, _given: NoInput, edit tx: Tx) -> Member {
    find_member(edit tx, by)
  }
}

fn find_leader(edit tx: Tx, caller: SignedIn<Text>) -> Member {
  member = find_member(edit tx, caller)
  if member.role is not :leader { fail error.forbidden("Only a club leader can do this.") }
  member
}

pub check Leader { pub member: Member }

pub Leader is verbs.Caller<Text> {
  checks = ["member", "leader"]
  fn admit(take by: SignedIn<Text>, _given: NoInput, edit tx: Tx) -> Leader {
    Leader { member: find_leader(edit tx, by) }
  }
}

// The operator, or a leader of the club in the path.
pub check Organizer { pub club_id: Int, is_operator: Bool }

data InClub { club_id: Int }

pub Organizer is verbs.Caller<Text> {
  checks = ["organizer"]
  fn admit(take by: SignedIn<Text>, given: InClub, edit tx: Tx) -> Organizer {
    is_operator = by.role == operator_rank
    is_theirs = if is_operator {
      tx.one<Int>("select id from {Clubs.rows()} where id = {given.club_id}") is not none
    } else {
      find_leader(edit tx, by).club_id == given.club_id
    }

    if not is_theirs { fail error.not_found() }
    Organizer { club_id: given.club_id, is_operator }
  }
}

// ## Clubs and members

pub type Clubs {}
Clubs is tables.Shared { name = "club" }

pub type Members {}

Members is tables.Shared {
  name = "member"
  fixed = ["club_id", "role"]
}

pub fn all_clubs(_: Staff<Text>) -> sql.Writable<Clubs, sql.Everyone> { Clubs.rows() }

pub fn clubmates(member: Member) -> sql.Rows<Members> {
  Members.rows().where("club_id = {member.club_id}").read_only()
}

// A leader manages the children, and only the operator manages leaders.
pub fn managed_members(organizer: Organizer) -> sql.Writable<Members, sql.Everyone> {
  members = Members.rows().restrict_to("club_id = {organizer.club_id}")
  if organizer.is_operator { members } else { members.restrict_to("role = 'child'") }
}

// ## Rooms

pub type Rooms {}

Rooms is tables.Shared {
  name = "room"
  fixed = ["club_id", "owner_id"]
}

pub fn own_rooms(member: Member) -> sql.Writable<Rooms, sql.Everyone> {
  Rooms.rows().restrict_to("owner_id = {member.id}")
}

// A member may look at these, and link them into a world.
pub fn linkable_rooms(member: Member) -> sql.Rows<Rooms> {
  Rooms.rows()
    .where("club_id = {member.club_id} and (is_shared or owner_id = {member.id})")
    .read_only()
}

// ## Worlds

pub type Worlds {}

Worlds is tables.Shared {
  name = "world"
  fixed = ["club_id", "owner_id"]
}

pub fn own_worlds(member: Member) -> sql.Writable<Worlds, sql.Everyone> {
  Worlds.rows().restrict_to("club_id = {member.club_id} and owner_id = {member.id}")
}

// ## Published worlds

// A copy of a world's layout as it was published, under the world's id.
pub type Publications {}

Publications is tables.Shared {
  name = "publication"
  fixed = ["club_id", "owner_id"]
}

// A row for each room of each published world, for finding the worlds that a room is in.
pub type Links {}
Links is tables.Shared { name = "link" }

pub fn publications(member: Member) -> sql.Rows<Publications> {
  Publications.rows().where("club_id = {member.club_id}").read_only()
}

pub fn links(member: Member) -> sql.Rows<Links> {
  Links.rows().where("club_id = {member.club_id}").read_only()
}

// Publishing a world shows its rooms to the club, even those that aren't shared for linking.
pub fn rooms_of_publication(member: Member, world_id: Int) -> sql.Rows<Rooms> {
  Rooms.rows()
    .where("id in (select link.room_id from {links(member)} where link.world_id = {world_id})")
    .read_only()
}

pub fn own_publications(member: Member) -> sql.Writable<Publications, sql.Everyone> {
  Publications.rows().restrict_to("club_id = {member.club_id} and owner_id = {member.id}")
}

pub fn writable_links(member: Member) -> sql.Writable<Links, sql.Everyone> {
  Links.rows().restrict_to("club_id = {member.club_id}")
}

// A child may unpublish their own worlds, and a leader any in the club.
pub fn unpublish(member: Member, world_id: Int) -> sql.Statement {
  in_club = Publications.rows().where("club_id = {member.club_id}")
  allowed = if member.role is :leader { in_club } else { in_club.where("owner_id = {member.id}") }
  "delete from {allowed} where id = {world_id}"
}

// ## Refused edits

// The last edit to a shared room, if that was refused. It's kept for the club's leaders.
pub type RefusedEdits {}

RefusedEdits is tables.Shared {
  name = "refused_edit"
  fixed = ["club_id"]
}

pub fn own_refused_edits(member: Member) -> sql.Writable<RefusedEdits, sql.Everyone> {
  RefusedEdits.rows().restrict_to("room_id in (select room.id from {own_rooms(member)})")
}

pub fn refused_edits(leader: Leader) -> sql.Rows<RefusedEdits> {
  RefusedEdits.rows().where("club_id = {leader.member.club_id}").read_only()
}
