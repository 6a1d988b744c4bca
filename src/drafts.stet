// The routes for building a world, and asking whether it can be finished. Only its maker sees it.
import error
import json { Json }
import sql { Row }
import server/db { Page, Tx }
import server/http { Created }
import server/row
import server/verbs { Verbs }
import ./access { Identity, Member }
import ./api { Added, Paging }
import ./explore
import ./hints { Blockage }
import ./layout { Layout }
import ./names { Name }
import ./play
import ./walkthrough { Line }
import ./world { World }

const max_worlds_each = 200

pub fn add_routes(edit router: http.Router<Identity>) {
  router.change("POST /worlds", add_world)
  router.query("GET /worlds", list_worlds)
  router.query("GET /worlds/:id", show_world)
  router.change("PUT /worlds/:id", edit_world)
  router.change("DELETE /worlds/:id", delete_world)
  router.query("GET /worlds/:id/check", check_world)
}

pub data NewDraft is Json { name: Name, layout: Layout }
data Title is Json, Row { id: Int, name: Name }
pub data Draft is Json, Row { id: Int, name: Name, layout: json.AsText<Layout> }

fn add_world(me: Member, edit tx: Tx, new: NewDraft) -> Created<Added> {
  worlds = access.own_worlds(me)
  count = row.required(tx.one<Int>("select count(*) from {worlds}"))
  api.check_quota(count, max_worlds_each, "worlds for each member")
  check_rooms(edit tx, me, new.layout)  // After the insert, a refusal would use up an id.

  id = row.required(tx.execute_one<Int>("""
    insert into {worlds} (club_id, owner_id, name, layout)
    values ({me.club_id}, {me.id}, {new.name}, {json.AsText(new.layout)}) returning id
    """))

  Created(Added { id })
}

fn list_worlds(me: Member, edit tx: Tx, paging: Paging) -> Page<Title> {
  tx.page<Title>(access.own_worlds(me), "id", paging.page())
}

fn find(edit tx: Tx, me: Member, id: Int) -> Draft {
  error.found(tx.find<Draft>(access.own_worlds(me), id))
}

// Returns a draft, and its world with each room as it is now. Fails with 404 if the draft isn't the
// member's own, and with 409 if one of its rooms can no longer be linked.
pub fn load(edit tx: Tx, me: Member, id: Int) -> (Draft, World) {
  draft = find(edit tx, me, id)
  world = draft.layout.value.load(edit tx, access.linkable_rooms(me))
  (draft, world)
}

fn show_world(me: Member, edit tx: Tx, id: Int) -> Draft { find(edit tx, me, id) }

pub fn edit_world(me: Member, edit tx: Tx, id: Int, new: NewDraft) {
  tx.must_change("""
    update {access.own_worlds(me)} set name = {new.name}, layout = {json.AsText(new.layout)}
    where id = {id}
    """)

  // This comes second so that someone else's draft gets 404. A refusal rolls the update back.
  check_rooms(edit tx, me, new.layout)
}

// A draft is saved only if it would load. So this fails with 409 if a room can't be linked.
fn check_rooms(edit tx: Tx, me: Member, layout: Layout) {
  _ = layout.load(edit tx, access.linkable_rooms(me))
}

fn delete_world(me: Member, edit tx: Tx, id: Int) {
  tx.must_change("delete from {access.own_worlds(me)} where id = {id}")
}

pub data Verdict is Json {
  can_finish: Bool,
  walkthrough: List<Line>? = none,
  blockage: Blockage? = none,
}

pub fn check_world(me: Member, edit tx: Tx, id: Int) -> Verdict {
  // A child is told that their world can be finished just if it can.
  claim if succeeds {
    any Layout.load(_, _, _) returned world { result.can_finish == play.can_be_finished(world) }
  }

  claim if succeeds {
    (result.walkthrough is not none) == result.can_finish
      and (result.blockage is none) == result.can_finish
  }

  // The answer is about the draft that was asked for.
  claim before Layout.load(loaded, _, _) {
    any find(_, _, asked) returned draft { asked == id and loaded == draft.layout.value }
  }

  // The walkthrough that's sent is a true one, and so is the blockage.
  claim before walkthrough.tell(about, steps) {
    any Layout.load(_, _, _) returned world {
      identical(world, about) and play.is_walkthrough(about, steps)
    }
  }

  claim if succeeds and result.walkthrough is some(lines) {
    any walkthrough.tell(_, _) returned told { lines == told }
  }

  claim if succeeds and result.blockage is some(blockage) {
    any Layout.load(_, _, _) returned world {
      any hints.explain(about, _) returned found { identical(world, about) and blockage == found }
    }
  }

  (_, world) = load(edit tx, me, id)
  match explore.explore(world) {
    :finished(steps) => Verdict { can_finish: true, walkthrough: walkthrough.tell(world, steps) }
    :stuck(progress) => Verdict { can_finish: false, blockage: hints.explain(world, progress) }
  }
}
