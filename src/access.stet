// Who is calling, and which rows they may reach. A statement can only take a table from one of
// these functions, so a handler can't forget whose rows it's working on.

import error
import json { Json }
import keys
import sql { Row }
import server/auth
import server/db { Tx }
import server/http { SignedIn, Staff }
import server/tables
import server/verbs
import ./waiting

// ## Callers

// The operator runs the platform, and is the server library's only staff. They're in no club.
pub const operator_rank = 1
const member_rank = 0

pub type Role = child | leader
pub Role is Json
pub Role is Row

// Who sent a request. A member's has the hash of the token that they sent.
pub type Sender = operator | member(Seat, token_hash: [u8; 32])

// It has the time too, since that's the only way to tell `admit` how long a request has waited.
pub data Identity { sender: Sender, came_at: MonotonicTime }

fn Identity.new(sender: Sender) -> Identity { Identity { sender, came_at: Clock.monotonic() } }

pub data Seat is Row { id: Int, club_id: Int, role: Role }

fn account_id(identity: Identity) -> Text {
  if identity.sender is :member(seat, _) { "{seat.id}" } else { "operator" }
}

// The server library shares its slots among these. If it went by accounts, a club would get a
// share for each of its members.
fn tenant(identity: Identity) -> Text {
  if identity.sender is :member(seat, _) { "club {seat.club_id}" } else { "operator" }
}

// The operator's token is a setting. Every other is stored, as its hash.
pub fn sign_in(request: http.SignInRequest, admin_token: keys.Key) -> auth.SignIn<Identity> {
  proof = auth.verify_key("ADMIN_TOKEN", request.bearer(), admin_token) catch e {
    return auth.key_unavailable(e)
  }

  if proof is not none {
    return auth.by_proof_lookup_with_id(
      proof,
      _ => :found(Identity(:operator), operator_rank),
      account_id,
    )
  }

  auth.by_hash_with_id(request.bearer(), find_token_owner, account_id).limit_by_tenant(tenant)
}

fn find_token_owner(hash: [u8; 32]) -> auth.LookupResult<Identity> {
  seat = Members.whole().find_by_token<Seat>("token_hash", hash) else return :unknown
  :found(Identity(:member(seat, hash)), member_rank)
}

// A club's changes run one at a time, across all copies of the server, since each takes this lock
// before it reads. So what a handler has checked is still true when it commits. Fails with 404 if
// there's no such club, and with `busy` if it's held until the request has waited too long.
fn lock_club(edit tx: Tx, id: Int, came_at: MonotonicTime) {
  club = Clubs.rows().where("id = {id}")
  if tx.one<Int>("select id from {club} for update skip locked") is not none { return }

  // A transaction can't set itself a deadline, so this may wait until the request's time is up.
  _ = error.found(tx.one<Int>("select id from {club} for update"))
  waiting.check_not_late(came_at)
}

data Sent { request: http.Request }

// A child or a leader.
pub check Member { pub id: Int, pub club_id: Int, role: Role }

fn find_member(edit tx: Tx, caller: SignedIn<Identity>, request: http.Request) -> Member {
  // A handler can't reach a room or a world without a Member, so none can change one unlocked.
  claim if succeeds and request.may_write() { lock_club(id: result.club_id) returned _ }

  :member(seat, token_hash) =
    caller.id.sender else fail error.forbidden("Only a club's members can do this.")

  if request.may_write() { lock_club(edit tx, seat.club_id, caller.id.came_at) }

  // The token may have been replaced since it was looked up.
  id = tx.one<Int>("select id from {Members.rows()} where token_hash = {token_hash}")
    else fail error.new(401, "This token has been replaced.")

  Member { id, club_id: seat.club_id, role: seat.role }
}

pub Member is verbs.Caller<Identity> {
  checks = ["member"]
  fn admit(take by: SignedIn<Identity>, given: Sent, edit tx: Tx) -> Member {
    find_member(edit tx, by, given.request)
  }
}

fn find_leader(edit tx: Tx, caller: SignedIn<Identity>, request: http.Request) -> Member {
  member = find_member(edit tx, caller, request)
  if member.role is not :leader { fail error.forbidden("Only a club leader can do this.") }
  member
}

pub check Leader { pub member: Member }

pub Leader is verbs.Caller<Identity> {
  checks = ["member", "leader"]
  fn admit(take by: SignedIn<Identity>, given: Sent, edit tx: Tx) -> Leader {
    Leader { member: find_leader(edit tx, by, given.request) }
  }
}

// The operator, or a leader of the club in the path.
pub check Organizer { pub club_id: Int, is_operator: Bool }

data InClub { club_id: Int, request: http.Request }

pub Organizer is verbs.Caller<Identity> {
  checks = ["organizer"]
  fn admit(take by: SignedIn<Identity>, given: InClub, edit tx: Tx) -> Organizer {
    claim if succeeds and given.request.may_write() { lock_club(id: result.club_id) returned _ }

    is_operator = by.id.sender is :operator
    if is_operator {
      lock_club(edit tx, given.club_id, by.id.came_at)
    } else if find_leader(edit tx, by, given.request).club_id != given.club_id {
      fail error.not_found()
    }

    Organizer { club_id: given.club_id, is_operator }
  }
}

// ## Clubs and members

pub type Clubs {}
Clubs is tables.Shared { name = "club" }

pub type Members {}

Members is tables.Shared {
  name = "member"
  fixed = ["club_id", "role"]
}

pub fn all_clubs(_: Staff<Identity>) -> sql.Writable<Clubs, sql.Everyone> { Clubs.rows() }

pub fn clubmates(member: Member) -> sql.Rows<Members> {
  Members.rows().where("club_id = {member.club_id}").read_only()
}

// A leader manages the children, and only the operator manages leaders.
pub fn managed_members(organizer: Organizer) -> sql.Writable<Members, sql.Everyone> {
  members = Members.rows().restrict_to("club_id = {organizer.club_id}")
  if organizer.is_operator { members } else { members.restrict_to("role = 'child'") }
}

// ## Rooms

pub type Rooms {}

Rooms is tables.Shared {
  name = "room"
  fixed = ["club_id", "owner_id"]
}

pub fn own_rooms(member: Member) -> sql.Writable<Rooms, sql.Everyone> {
  Rooms.rows().restrict_to("owner_id = {member.id}")
}

// A member may look at these, and link them into a world.
pub fn linkable_rooms(member: Member) -> sql.Rows<Rooms> {
  Rooms.rows()
    .where("club_id = {member.club_id} and (is_shared or owner_id = {member.id})")
    .read_only()
}

// A member's private rooms that are in no published world, and in none of their drafts but this
// one. A friend's drafts are left out, since no reply may depend on them.
pub fn rooms_used_nowhere_else(member: Member, world_id: Int) -> sql.Rows<Rooms> {
  Rooms.rows()
    .where("owner_id = {member.id} and not is_shared")
    .where("not exists (select 1 from {links(member)} where link.room_id = room.id)")
    .where("""
      id not in (
        select jsonb_array_elements_text(world.layout -> 'rooms')::bigint
        from {own_worlds(member)} where world.id <> {world_id})
      """)
    .read_only()
}

// A room as it was just before its latest edit, until that's undone. Only its maker may reach it.
pub type EarlierRooms {}
EarlierRooms is tables.Shared { name = "earlier_room" }

pub fn own_earlier_rooms(member: Member) -> sql.Writable<EarlierRooms, sql.Everyone> {
  EarlierRooms.rows().restrict_to("room_id in (select room.id from {own_rooms(member)})")
}

// ## Worlds

pub type Worlds {}

Worlds is tables.Shared {
  name = "world"
  fixed = ["club_id", "owner_id"]
}

pub fn own_worlds(member: Member) -> sql.Writable<Worlds, sql.Everyone> {
  Worlds.rows().restrict_to("club_id = {member.club_id} and owner_id = {member.id}")
}

// ## Published worlds

// A copy of a world's layout as it was published, under the world's id.
pub type Publications {}

Publications is tables.Shared {
  name = "publication"
  fixed = ["club_id", "owner_id"]
}

// A row for each room of each published world, for finding the worlds that a room is in.
pub type Links {}
Links is tables.Shared { name = "link" }

pub fn publications(member: Member) -> sql.Rows<Publications> {
  Publications.rows().where("club_id = {member.club_id}").read_only()
}

pub fn links(member: Member) -> sql.Rows<Links> {
  Links.rows().where("club_id = {member.club_id}").read_only()
}

// Publishing a world shows its rooms to the club, even those that aren't shared for linking.
pub fn rooms_of_publication(member: Member, world_id: Int) -> sql.Rows<Rooms> {
  Rooms.rows()
    .where("id in (select link.room_id from {links(member)} where link.world_id = {world_id})")
    .read_only()
}

pub fn own_publications(member: Member) -> sql.Writable<Publications, sql.Everyone> {
  Publications.rows().restrict_to("club_id = {member.club_id} and owner_id = {member.id}")
}

pub fn writable_links(member: Member) -> sql.Writable<Links, sql.Everyone> {
  Links.rows().restrict_to("club_id = {member.club_id}")
}

// A child may unpublish their own worlds, and a leader any in the club.
pub fn unpublish(member: Member, world_id: Int) -> sql.Statement {
  in_club = Publications.rows().where("club_id = {member.club_id}")
  allowed = if member.role is :leader { in_club } else { in_club.where("owner_id = {member.id}") }
  "delete from {allowed} where id = {world_id}"
}

// ## Refused edits

// The last edit to a shared room, if that was refused. It's kept for the club's leaders.
pub type RefusedEdits {}

RefusedEdits is tables.Shared {
  name = "refused_edit"
  fixed = ["club_id"]
}

pub fn own_refused_edits(member: Member) -> sql.Writable<RefusedEdits, sql.Everyone> {
  RefusedEdits.rows().restrict_to("room_id in (select room.id from {own_rooms(member)})")
}

pub fn refused_edits(leader: Leader) -> sql.Rows<RefusedEdits> {
  RefusedEdits.rows().where("club_id = {leader.member.club_id}").read_only()
}
