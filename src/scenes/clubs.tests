// Clubs, their members, and the members' tokens.
import keys
import tasks
import server/scenarios { anonymous, wait }
import ./helpers/building { add_shared_room, nothing, red_key, save_room }
import ./helpers/races { hold }
import ./helpers/requests { every_change, kinds_of_change }
import ./helpers/rows { all_rows, try_to_commit }
import ./helpers/service { add_club, fake_keys, operator, sign_in, with_server, with_token }

with scenarios
with Keys, keys.KeyChecks = fake_keys()

test "only the operator adds a club" {
  with_server(() => {
    expect operator().post("/clubs", `{"name":"Owls"}`).status() == 201
    expect operator().post("/clubs", `{"name":" "}`).status() == 400
    expect anonymous().post("/clubs", `{"name":"Owls"}`).status() == 401
    expect with_token("stranger", "a guess").post("/clubs", `{"name":"Owls"}`).status() == 401
  })
}

test "a leader manages only the children of their own club" {
  with_server(() => {
    (owls, foxes) = (add_club("Owls"), add_club("Foxes"))
    (path, child) = ("/clubs/{owls.id}/members", `{"name":"Cy","role":"child"}`)
    expect owls.leader.post(path, child).status() == 201
    expect owls.leader.post(path, `{"name":"Di","role":"leader"}`).status() == 403
    expect owls.ann.post(path, child).status() == 403
    expect foxes.leader.post(path, child).status() == 404
    expect operator().post("/clubs/99/members", child).status() == 404
    expect owls.ann.get("/members").int_at("items.size") == 4
    expect operator().get("/members").status() == 403

    expect owls.leader.post("{path}/1/token", "").status() == 404
    expect foxes.leader.post("/clubs/{foxes.id}/members/2/token", "").status() == 404
    expect owls.ann.get("/members").status() == 200
    expect owls.leader.post("{path}/2/token", "").status() == 201
    expect owls.ann.get("/members").status() == 401
  })
}

test "when the operator and a leader fill a club's last place at once, only one succeeds" {
  with_server(() => {
    club = add_club()
    expect try_to_commit("""
      insert into member (club_id, name, role) select 1, 'Cy', 'child' from generate_series(3, 999)
      """)
      == "committed"

    organizers = [operator(), club.leader]
    (_, statuses) = tasks.all(
      () => hold("lock table member in share mode"),
      () => {
        wait(100ms)
        tasks.map_index(2, turn => {
          organizers[turn].post("/clubs/1/members", `{"name":"Di","role":"child"}`).status()
        })
      },
    )

    expect statuses.sorted() == [201, 409]
  })
}

// ## Replaced tokens

test "a slow edit isn't saved after its token has been replaced" {
  with_server(() => {
    club = add_club()
    attic = add_shared_room(club.ann, "Attic", red_key)
    (_, _, seen) = tasks.all(
      () => hold("lock table room in exclusive mode"),
      () => {
        wait(100ms)
        save_room(club.ann, attic, "Attic", nothing)
      },
      () => {
        wait(200ms)
        sign_in(club.id, 2, "Ann again").get("/rooms/{attic}").body
      },
    )

    expect club.bo.get("/rooms/{attic}").body == seen
  })
}

// A slow body holds a request up after its token is looked up, and a lock does so as it writes.
type Delay = slow_body | slow_write

test "once a token has been replaced, nothing that it began changes anything" {
  with_server(() => {
    club = add_club()
    changes = every_change(club)
    (change, delay) = (changes[each(0..kinds_of_change)], each(Delay.all))
    (_, _, rows_then) = tasks.all(
      () => if delay is :slow_write {
        hold("lock table room, world, publication in exclusive mode")
      },
      () => {
        wait(100ms)
        change.send(club.leader.with_slow_body(if delay is :slow_body { 300ms } else { 0s }))
      },
      () => {
        wait(200ms)
        _ = sign_in(club.id, 1, "the leader again")
        all_rows()
      },
    )

    expect all_rows() == rows_then
  })
}
