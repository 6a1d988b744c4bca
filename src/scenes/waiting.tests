// How requests wait for their own club, and never for another.
import keys
import sql
import tasks
import server/db { Schema }
import server/scenarios { Reply, TestClient, wait }
import server/test_db
import /src/database
import /src/main
import ./helpers/building {
  add_room, nothing, one_star, red_key, room_body, save_room, with_castle,
}
import ./helpers/races { hold }
import ./helpers/requests { Request, every_change, kinds_of_change }
import ./helpers/rows { all_rows, try_to_commit }
import ./helpers/service {
  Club, add_club, add_member, fake_keys, is_refused, operator, with_key, with_server, with_token,
}

with scenarios
with Keys, keys.KeyChecks = fake_keys()

fn is_served_at_once(club: Club) -> Bool {
  began = Clock.monotonic()
  club.ann.get("/members").status() == 200
    and club.leader.post("/clubs/{club.id}/members", `{"name":"Cy","role":"child"}`).status() == 201
    and Clock.monotonic() - began < 200ms
}

// ## Nobody else is held up

// More than the server has connections to the database.
const flood_size = 40

// Runs `scene` during a flood of requests, which are slow if they need a room or a world.
fn during_flood(send: concurrent fn(Int) -> Reply, scene: concurrent fn()) {
  _ = tasks.all(
    () => hold("lock table room, world, publication"),
    () => {
      wait(100ms)
      tasks.map_index(flood_size, turn => send(turn))
    },
    () => {
      wait(300ms)
      scene()
    },
  )
}

test "one child's slow edits don't hold up another club" {
  with_castle((club, attic, _) => {
    foxes = add_club("Foxes")
    during_flood(
      _ => save_room(club.bo, attic, "Attic", red_key),
      () => { expect is_served_at_once(foxes) },
    )
  })
}

test "no kind of slow request holds up another club, however many members send it" {
  with_castle((club, attic, castle) => {
    (foxes, changes) = (add_club("Foxes"), every_change(club))
    expect save_room(club.bo, attic, "Attic", nothing).status() == 409
    crowd = List.filled_by(flood_size, at => add_member(club.id, "Member {at}", "leader"))
    reads = [
      Request { method: "POST", path: "/rooms/{attic}/preview", body: room_body("Attic", nothing) },
      Request { method: "GET", path: "/refused-edits/{attic}", body: "" },
      Request { method: "GET", path: "/worlds/{castle}/check", body: "" },
      Request { method: "GET", path: "/worlds/{castle}/repair", body: "" },
      Request { method: "GET", path: "/published/{castle}", body: "" },
    ]

    for request in changes[..] + reads[..] {
      during_flood(turn => request.send(crowd[turn]), () => { expect is_served_at_once(foxes) })
    }
  })
}

test "the operator's requests to a busy club don't hold up another" {
  with_castle((club, attic, _) => {
    foxes = add_club("Foxes")
    during_flood(
      turn => {
        if turn == 0 { return save_room(club.bo, attic, "Attic", red_key) }
        wait(100ms)
        operator().post("/clubs/{club.id}/members", `{"name":"Cy","role":"child"}`)
      },
      () => {
        expect is_served_at_once(Club { ..foxes, leader: operator() })
      },
    )
  })
}

test "a child doesn't wait behind all of a friend's requests" {
  with_server(() => {
    club = add_club()
    during_flood(
      _ => club.bo.post("/rooms", room_body("Attic", nothing)),
      () => { expect add_room(club.ann, "Hall") <= 4 },
    )
  })
}

test "a friend's slow upload holds nobody up" {
  with_server(() => {
    club = add_club()
    during_flood(
      _ => club.leader.with_slow_body(800ms).post("/rooms", room_body("Attic", nothing)),
      () => { expect is_served_at_once(club) },
    )
  })
}

// A sequence isn't rolled back, so this counts every transaction that comes to a write.
const counting_tries: Sql = """
  create sequence tries;
  grant all on tries to public;
  create function count_try() returns trigger language plpgsql as $$ begin
    if current_setting('test.is_counted', true) is distinct from 'yes' then
      perform nextval('tries'), set_config('test.is_counted', 'yes', true);
    end if;
    return null;
  end $$;
  create trigger counted before insert or update or delete on member execute function count_try();
  create trigger counted before insert or update or delete on room execute function count_try();
  create trigger counted before insert or update or delete on world execute function count_try();
  create trigger counted before insert or delete on publication execute function count_try()
  """

fn tries_so_far() -> Int {
  test_db.rows("select last_value from tries")[0][0]?.to_int() else panic("it's a number")
}

// A change that has to be run again may lose every time, if it's slower than the other club's.
test "no change is run again because of another club's" {
  test_db.run(main.main, database.Migrations.steps, inserts: [counting_tries], () => {
    clubs = [add_club("Owls"), add_club("Foxes")]
    changes = clubs.map(club => every_change(club))
    shift = each(0..kinds_of_change)
    for kind in 0..kinds_of_change {
      before = tries_so_far()
      _ = tasks.all(
        () => hold("lock table member, room, world, publication in share mode"),
        () => {
          wait(100ms)
          tasks.map_index(2, turn => {
            change = changes[turn][(kind + turn * shift) % kinds_of_change]
            expect change.send(clubs[turn].leader).status() < 300
          })
        },
      )

      expect tries_so_far() - before == 2
    }
  })
}

// ## Waiting too long

test "a request that waits too long for its turn is told to try again, and changes nothing" {
  with_castle((club, attic, _) => {
    _ = tasks.all(
      () => hold("lock table room in exclusive mode", seconds: 50),
      () => {
        wait(100ms)
        expect save_room(club.bo, attic, "Attic", red_key).status() == 200
      },
      () => {
        wait(200ms)
        expect club.ann.get("/rooms/{attic}").status() == 200
        refused = club.ann.post("/rooms", room_body("Den", nothing))
        expect is_refused(refused, 429, "busy")
      },
    )

    expect not club.ann.get("/rooms").contains("Den")
  })
}

test "a leader and the operator who wait too long behind a child's edit are told that it's busy" {
  with_castle((club, attic, _) => {
    before = all_rows()
    _ = tasks.all(
      () => hold("lock table publication", seconds: 40),
      () => {
        wait(100ms)
        expect save_room(club.bo, attic, "Attic", red_key).status() == 200
      },
      () => {
        wait(1s)
        replies = tasks.map_index(5, turn => {
          if turn < 4 { return club.leader.post("/rooms", room_body("Den", nothing)) }
          operator().post("/clubs/{club.id}/members", `{"name":"Cy","role":"child"}`)
        })

        expect replies.all(reply => is_refused(reply, 429, "busy"))
      },
    )

    expect all_rows() == before
  })
}

// The lock is held as another copy of the server would hold it. The first request waits for that,
// the second in its queue, and the third for one and then the other.
test "wherever a change waits for its club, it's told busy if that's over 25 s, and can be resent" {
  set_time_limit(5m)
  with_server(() => {
    club = add_club()
    (changes, by_operator) = (every_change(club), each(false, true))
    seconds = each(37, 75)  // The lock comes before an edit's time is up, or after.
    for at, change in changes {
      if by_operator and not change.path.starts_with("/clubs") { continue }
      sender = with_key(if by_operator { operator() } else { club.leader }, "k{at}")
      before = all_rows()
      _ = tasks.all(
        () => hold("select from club for update", seconds),
        () => tasks.map_index(3, turn => {
          wait([100ms, 101ms, 10s][turn])
          began = Clock.monotonic()
          expect is_refused(change.send(sender), 429, "busy")
          expect 24s < Clock.monotonic() - began < 61s
        }),
      )

      expect all_rows() == before and change.send(sender).status() < 300
    }
  })
}

test "a change that gets its club's lock within 25 s is made, and a long preview isn't cut off" {
  with_castle((club, attic, _) => {
    _ = tasks.all(
      () => hold("select from club for update", seconds: 24),
      () => hold("lock table publication", seconds: 45),
      () => {
        wait(100ms)
        expect club.ann.post("/rooms", room_body("Den", nothing)).status() == 201
      },
      () => {
        wait(100ms)
        expect club.leader.post("/rooms/{attic}/preview", room_body("Den", nothing)).status() == 200
      },
    )
  })
}

test "with the database away, nobody is told that their club is busy" {
  with_server(() => {
    club = add_club()
    scenarios.set_peer("sql", :down)
    expect club.ann.post("/rooms", room_body("Den", nothing)).status() == 503
    expect operator().post("/clubs/1/members", `{"name":"Cy","role":"child"}`).status() == 503
  })
}

test "the queues don't change which refusal comes first" {
  with_server(() => {
    (ann, too_large) = (add_club().ann, " ".repeat(65_537))
    expect ann.post("/rooms", too_large).status() == 413
    expect ann.post("/clubs", too_large).status() == 403
    expect ann.get("/rooms/../members").status() == 400
  })
}

// ## Too many waiting

// Adds leaders to the first club, since they may call every route.
fn add_crowd(size: Int) -> List<TestClient> {
  expect try_to_commit("""
    insert into member (club_id, name, role, token_hash)
    select 1, 'Cy', 'leader', sha256(lpad(n::text, 32, '0')::bytea)
    from generate_series(1, {size}::int) n
    """)
    == "committed"

  List.filled_by(size, at => with_token("Cy {at}", (at + 1).zero_pad(32)))
}

table Crowd     | members: Int | requests_each: Int {
  many_members  | 600          | 1
  many_requests | 2            | 300
  many_of_both  | 90           | 10
}

// These are a change and a read that have time limits of their own, and one of each that doesn't.
fn crowd_requests(attic: Int, castle: Int) -> [Request; 4] {
  [
    Request { method: "POST", path: "/worlds/{castle}/publish" },
    Request { method: "POST", path: "/rooms/{attic}/preview", body: room_body("Attic", red_key) },
    Request { method: "POST", path: "/rooms", body: room_body("Den", nothing) },
    Request { method: "GET", path: "/published/{castle}", body: "" },
  ]
}

test "however a club is crowded, another is served, and its own members are told in time" {
  set_time_limit(5m)
  with_castle((club, attic, castle) => {
    (foxes, shape) = (add_club("Foxes"), each(Crowd.all))
    (den, crowd) = (add_room(foxes.ann, "Den"), add_crowd(shape.members))
    request = crowd_requests(attic, castle)[each(0..4)]
    _ = tasks.all(
      () => hold("lock table publication", seconds: 28),
      () => {
        wait(100ms)
        expect save_room(club.bo, attic, "Attic", red_key).status() == 200
      },
      () => {
        wait(200ms)
        replies = tasks.map_index(shape.members * shape.requests_each, turn => {
          began = Clock.monotonic()
          reply = request.send(crowd[turn % shape.members])
          (is_refused(reply, 429, "busy") and Clock.monotonic() - began < 26s, reply.status())
        })

        // Only the one whose turn it was can have outlasted the wait.
        late = replies.filter(((is_told, _)) => not is_told)
        expect late.size <= 1 and late.all(((_, status)) => status < 500)
      },
      () => {
        wait(2s)
        began = Clock.monotonic()
        expect save_room(foxes.ann, den, "Attic", one_star).status() == 200
          and is_served_at_once(foxes)
        expect Clock.monotonic() - began < 200ms
        if shape.members < 100 { expect club.ann.get("/members").status() == 200 }
      },
    )
  })
}

// Each of the senders adds a room while the club is held up, in this order. Returns how many were
// saved, and checks that the rest were told at once that it's busy.
fn count_saved(senders: [TestClient]) -> Int {
  before = test_db.rows("select id from room").size
  (_, saved) = tasks.all(
    () => hold("lock table room in exclusive mode", seconds: 3),
    () => tasks
      .map_index(senders.size, turn => {
        wait(100ms + 1ms * turn)
        began = Clock.monotonic()
        reply = senders[turn].post("/rooms", room_body("Den", nothing))
        expect reply.status() == 201
          or (is_refused(reply, 429, "busy") and Clock.monotonic() - began < 200ms)
        reply.status() == 201
      })
      .count(is_saved => is_saved),
  )

  expect test_db.rows("select id from room").size == before + saved
  saved
}

fn times(count: Int, senders: [TestClient]) -> List<TestClient> {
  senders.flat_map(sender => List.filled(count, sender))
}

test "100 members may wait with 4 requests each, and share 100 more, up to 32 each" {
  set_time_limit(5m)
  with_server(() => {
    _ = add_club()
    crowd = add_crowd(110)
    expect count_saved(crowd) == 101
    expect count_saved(times(40, crowd[..1])) == 32

    // Those who flood take no place that a clubmate is sure of.
    expect count_saved(times(40, crowd[..5]) + times(5, crowd[5..])) == 101 * 4 + 100
    expect count_saved(crowd[9..]) == 101
  })
}

test "of a child's 40 saves behind a slow edit, 32 wait and the rest are told when to try again" {
  with_server(() => {
    club = add_club()
    (hall, shed) = (add_room(club.ann, "Hall"), add_room(club.bo, "Shed"))
    (_, _, replies) = tasks.all(
      () => hold("select from room where id = {hall} for update", seconds: 3),
      () => {
        wait(100ms)
        expect save_room(club.ann, hall, "Hall", one_star).status() == 200
      },
      () => {
        wait(200ms)
        tasks.map_index(40, _ => save_room(club.bo, shed, "Shed", one_star))
      },
    )

    refused = replies.filter(reply => reply.status() != 200)
    expect refused.size == 8
    expect refused.all(
      reply => is_refused(reply, 429, "busy") and reply.header("retry-after") == "5"
    )
  })
}
