// Starts the real server beside an empty database, on a simulated network and clock, and signs in
// its callers.
import json
import keys { FakeKeys }
import server/db { Schema }
import server/scenarios { Reply, TestClient, as_user }
import server/test_db
import /src/database
import /src/main

const admin_token: Str = "the operator's token for tests"

// The test database accepts any client, so its password is empty.
pub fn fake_keys() -> FakeKeys {
  FakeKeys.with_keys([("DATABASE_URL", "".bytes), ("ADMIN_TOKEN", admin_token.bytes)])
}

pub fn with_server(scene: fn()) { test_db.run(main.main, database.Migrations.steps, scene) }

pub fn with_token(name: Str, token: Str) -> TestClient {
  as_user(name).with_header("authorization", "Bearer {token}")
}

pub fn operator() -> TestClient { with_token("operator", admin_token) }

pub fn sign_in(club_id: Int, id: Int, name: Str) -> TestClient {
  with_token(name, operator().post("/clubs/{club_id}/members/{id}/token", "").text_at("token"))
}

pub fn add_member(club_id: Int, name: Str, role: Str) -> TestClient {
  body = json.object().text("name", name).text("role", role).finish()
  sign_in(club_id, operator().post("/clubs/{club_id}/members", body).int_at("id"), name)
}

// Its members are added in this order, so in the first club their ids are 1, 2 and 3.
pub data Club { id: Int, leader: TestClient, ann: TestClient, bo: TestClient }

pub fn add_club(name: Str = "Owls") -> Club {
  id = operator().post("/clubs", json.object().text("name", name).finish()).int_at("id")
  Club {
    id,
    leader: add_member(id, "{name} leader", "leader"),
    ann: add_member(id, "{name} Ann", "child"),
    bo: add_member(id, "{name} Bo", "child"),
  }
}

pub fn with_key(sender: TestClient, key: Str = "k") -> TestClient {
  sender.with_header("idempotency-key", key)
}

pub fn is_refused(reply: Reply, status: Int, code: Str) -> Bool {
  reply.status() == status and reply.text_at("code") == code
}
