// Publishing and unpublishing a world.
import keys
import sql
import server/scenarios
import server/test_db
import ./helpers/building {
  add_published, add_room, add_shared_room, add_world, build_around, nothing, one_star, publish,
  red_key, save_room, with_castle,
}
import ./helpers/races { Race }
import ./helpers/rows { try_to_commit }
import ./helpers/service { add_club, fake_keys, is_refused, with_server }

with scenarios
with Keys, keys.KeyChecks = fake_keys()

test "a world is published only once it can be finished, and only to its club" {
  with_server(() => {
    (owls, foxes) = (add_club("Owls"), add_club("Foxes"))
    attic = add_room(owls.ann, "Attic")
    id = add_world(owls.ann, "Castle", attic)
    refused = publish(owls.ann, id)
    expect is_refused(refused, 409, "cannot_be_finished")
    expect refused.text_at("error").contains("This world has no red key.")
    expect owls.bo.get("/published").int_at("items.size") == 0

    _ = save_room(owls.ann, attic, "Attic", red_key)
    expect publish(owls.bo, id).status() == 404 and publish(owls.leader, id).status() == 404
    lines = publish(owls.ann, id).json_at("walkthrough")
    expect owls.bo.get("/published").text_at("items.0.name") == "Castle"
    expect owls.bo.get("/published/{id}").json_at("walkthrough") == lines
    expect owls.bo.get("/published/{id}").text_at("rooms.0.holds.keys.0") == "red"
    expect foxes.leader.get("/published/{id}").status() == 404
    expect foxes.leader.get("/published").int_at("items.size") == 0
  })
}

test "a published world stays as it was until its draft is published again" {
  with_server(() => {
    ann = add_club().ann
    attic = add_room(ann, "Attic", red_key)
    id = add_published(ann, "Castle", attic)
    before = ann.get("/published/{id}").body
    _ = ann.put("/worlds/{id}", build_around(ann, "Fort", attic, one_star))
    expect publish(ann, id).status() == 409
    expect ann.get("/published/{id}").body == before

    _ = ann.put("/worlds/{id}", build_around(ann, "Fort", attic))
    expect publish(ann, id).status() == 200
    expect ann.get("/published/{id}").text_at("name") == "Fort"
    expect ann.delete("/worlds/{id}").status() == 204
    expect ann.get("/published/{id}").status() == 404
  })
}

test "a world is unpublished only by its maker or their leader" {
  with_server(() => {
    (owls, foxes) = (add_club("Owls"), add_club("Foxes"))
    id = add_world(owls.ann, "Castle", add_room(owls.ann, "Attic", red_key))
    for allowed in [owls.ann, owls.leader] {
      expect publish(owls.ann, id).status() == 200
      expect owls.bo.delete("/published/{id}").status() == 404
      expect foxes.leader.delete("/published/{id}").status() == 404
      expect allowed.delete("/published/{id}").status() == 204
      expect owls.bo.get("/published/{id}").status() == 404
    }
  })
}

// No route sends these, so they stand for a later bug, or for another program.
test "the database refuses a published world whose links aren't exactly its rooms" {
  with_castle((club, attic, castle) => {
    den = add_room(club.ann, "Den")
    draft = add_world(club.ann, "Fort", attic)
    before = test_db.rows("select * from link order by room_id")
    slips: List<sql.Statement> = [
      "delete from link where room_id = {attic}",
      "delete from link where world_id = {castle}",
      "update link set room_id = {den} where room_id = {attic}",
      "insert into link (club_id, room_id, world_id) values ({club.id}, {den}, {castle})",
      "update publication set layout = (select layout from world where id = {draft})",
      "insert into publication select * from world where id = {draft}",
    ]
    for slip in slips { expect try_to_commit(slip).contains("links_match_layout") }
    expect test_db.rows("select * from link order by room_id") == before
    expect save_room(club.bo, attic, "Attic", nothing).status() == 409
  })
}

test "when a world is published as its room is emptied, unshared or deleted, only one succeeds" {
  with_server(() => {
    club = add_club()

    // Two children wait in one queue, so only a child and a leader can meet in the database.
    race = each(Race.all)
    friend = if race is :in_any_order { club.bo } else { club.leader }
    attic = add_shared_room(friend, "Attic", red_key)
    castle = add_world(club.ann, "Castle", attic)
    way = each(0..3)
    statuses = race.run(turn => match (turn, way) {
      (0, _) => publish(club.ann, castle)
      (_, 0) => save_room(friend, attic, "Attic", nothing)
      (_, 1) => friend.delete("/rooms/{attic}/shared")
      else => friend.delete("/rooms/{attic}")
    })

    expect statuses.count(status => status == 409) == 1
    expect statuses.count(status => status < 300) == 1
    expect friend.get("/published/{castle}").status() == if statuses[0] == 200 { 200 } else { 404 }
  })
}
