// The routes for publishing a world to the club. A published world keeps the doors that it was
// published with, whatever happens to its draft, but it always has its rooms as they are now.
import error
import json { Json }
import sql { Row }
import server/db { Page, Tx }
import server/http
import server/verbs { Verbs }
import ./access { Identity, Member }
import ./api { Paging }
import ./drafts { Verdict }
import ./explore
import ./hints { Blockage }
import ./layout { Layout }
import ./names { Name }
import ./play { Step }
import ./resends
import ./waiting
import ./walkthrough { Line }
import ./world { Things, World }

// An edit to a room explores each of these worlds again, so this bounds its work.
const max_worlds_per_room = 500

pub fn add_routes(edit router: http.Router<Identity>) {
  router.with(waiting.long_call, group => {
    group.change("POST /worlds/:id/publish", publish_once, key: resends.by_handler)
  })

  router.query("GET /published", list_published)
  router.query("GET /published/:id", show_published)
  router.change("DELETE /published/:id", unpublish)
}

type Outcome = published(List<Line>) | refused(Blockage)

// Nothing is kept for a repeat but the key, since its walkthrough is of the world as it is then.
fn Outcome.to_keep(self) -> Text? {
  if self is :published(_) { "" } else { none }
}

fn publish_once(me: Member, edit tx: Tx, id: Int, request: http.Request) -> http.Response {
  // A repeat publishes nothing, and any other request is passed on as it came.
  claim before publish(_, _, asked) { asked == id and resends.find_kept returned none }
  claim after resends.find_kept(_, _) returned none { publish called }

  key = resends.key(me, request, body: "")
  match resends.once(edit tx, key, same => publish(me, edit same, id), done => done.to_keep()) {
    :first(:published(lines)) => published_reply(lines)
    :first(:refused(blockage)) => refused_reply(blockage)
    :repeat(_) => published_reply(walkthrough_now(edit tx, me, id))
  }
}

fn walkthrough_now(edit tx: Tx, me: Member, id: Int) -> List<Line> {
  if tx.one<Int>("select id from {access.publications(me)} where id = {id}") is none {
    fail error.conflict("Your world was published, but it isn't any more.", code: "already_done")
  }

  show_published(me, edit tx, id).walkthrough
}

fn published_reply(lines: List<Line>) -> http.Response {
  http.json(200, json.encode(Verdict { can_finish: true, walkthrough: lines }))
}

data Refusal is Json { error: Text, code: Text, blockage: Blockage }

fn refused_reply(blockage: Blockage) -> http.Response {
  http.json(409, json.encode(Refusal {
    error: blockage.hint,
    code: "cannot_be_finished",
    blockage,
  }))
}

fn publish(me: Member, edit tx: Tx, id: Int) -> Outcome {
  // What's published is the draft that was loaded, under its own id.
  claim before save(_, _, saved_id, _, saved, _) {
    saved_id == id and any Layout.load(_, _, _) returned world { identical(world, saved) }
  }

  claim before Layout.load(loaded, _, _) {
    any drafts.find(_, _, asked) returned draft { asked == id and loaded == draft.layout.value }
  }

  claim before walkthrough.tell(about, steps) { play.is_walkthrough(about, steps) }

  // A world that can be finished isn't refused, unless a read fails or `save` is at its limit.
  claim if succeeds { Layout.load returned _ }
  claim every Layout.load(_, _, _) returned world { play.can_be_finished(world) == save called }
  claim if fails {
    drafts.find failed _ or Layout.load failed _ or save failed _
  }

  (draft, world) = drafts.load(edit tx, me, id)
  match explore.explore(world) {
    :finished(steps) => {
      save(edit tx, me, id, draft.name, world, steps)
      :published(walkthrough.tell(world, steps))
    }
    :stuck(progress) => :refused(hints.explain(world, progress))
  }
}

// The walkthrough isn't stored, since a harmless edit to a room could put it out of date.
pub fn save(edit tx: Tx, me: Member, id: Int, name: Name, world: World, steps: [Step]) {
  proved require play.is_walkthrough(world, steps)

  tx.execute(access.unpublish(me, id))
  room_ids = world.rooms.keys()
  crowded = tx.one<Int>("""
    select room_id from {access.links(me)} where room_id = any({room_ids})
    group by room_id having count(*) >= {max_worlds_per_room} order by room_id limit 1
    """)
  if crowded is some(room_id) {
    fail error.conflict(
      "Room {room_id} is already in {max_worlds_per_room} published worlds. Try making a copy of it!",
      code: "too_many",
    )
  }

  tx.execute("""
    insert into {access.own_publications(me)} (id, club_id, owner_id, name, layout)
    values ({id}, {me.club_id}, {me.id}, {name}, {json.AsText(Layout.of(world))})
    """)
  links = room_ids.map(room_id => Link { club_id: me.club_id, room_id, world_id: id })
  _ = tx.insert_all(access.writable_links(me), links)
}

data Link is Row { club_id: Int, room_id: Int, world_id: Int }

data Listing is Json, Row { id: Int, owner_id: Int, name: Name }

fn list_published(me: Member, edit tx: Tx, paging: Paging) -> Page<Listing> {
  tx.page<Listing>(access.publications(me), "id", paging.page())
}

data Publication is Row { id: Int, owner_id: Int, name: Name, layout: json.AsText<Layout> }

pub data Published { id: Int, owner_id: Int, name: Name, world: World }

pub fn load(edit tx: Tx, me: Member, id: Int) -> Published {
  claim if succeeds { result.id == id }

  found = error.found(tx.find<Publication>(access.publications(me), id))
  world = found.layout.value.load(edit tx, access.rooms_of_publication(me, id))
  Published { id, owner_id: found.owner_id, name: found.name, world }
}

data RoomView is Json { id: Int, name: Name, holds: Things }

data PublishedView is Json {
  id: Int,
  owner_id: Int,
  name: Name,
  layout: Layout,
  rooms: List<RoomView>,
  walkthrough: List<Line>,
}

fn show_published(me: Member, edit tx: Tx, id: Int) -> PublishedView {
  claim before walkthrough.tell(about, steps) { play.is_walkthrough(about, steps) }

  Published { owner_id, name, world, .. } = load(edit tx, me, id)
  :finished(steps) = explore.explore(world) else panic("a published world can be finished")
  PublishedView {
    id,
    owner_id,
    name,
    layout: Layout.of(world),
    rooms: world.rooms.map((room_id, room) => RoomView {
      id: room_id,
      name: room.name,
      holds: room.holds,
    }),
    walkthrough: walkthrough.tell(world, steps),
  }
}

pub fn unpublish(me: Member, edit tx: Tx, id: Int) { tx.must_change(access.unpublish(me, id)) }
