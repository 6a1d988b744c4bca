import ./explore
import ./samples { door, key, room, stars, switch, world_of }

fn told(world: World) -> List<Text> {
  :finished(steps) = explore.explore(world) else panic("this world can be finished")
  tell(world, steps).map(line => line.say)
}

test "a walkthrough says where to go and what to collect" {
  rooms = [
    room("Hall", stars(1)),
    room("Attic", Things { ..key("red"), stars: 2 }),
    room("Cellar", switch("moon")),
    room("Vault"),
  ]

  doors = [door(0, 1), door(2, 0, key("red")), door(2, 3, Things { ..switch("moon"), stars: 3 })]
  expect told(world_of(rooms, doors)) == [
    "Start in Hall. Pick up 1 star.",
    "Go into Attic. Pick up the red key and 2 stars.",
    "Go back to Hall. The door opens with the red key. Go into Cellar. Press the moon switch.",
    "The door opens with the moon switch and 3 stars. Go into Vault. You found the treasure!",
  ]
}

expect told(world_of([room("Hall")], [])) == ["Start in Hall. You found the treasure!"]
