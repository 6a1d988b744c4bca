// Explores a world outward from its start, in rounds.
import ./names { Label }
import ./play { Step }
import ./world { Things, World }

// Where the player has been, and all that they've picked up there.
pub data Progress {
  entered: Set<Int> = Set(),
  keys: Set<Label> = Set(),
  switches: Set<Label> = Set(),
  stars: Int = 0,
  steps: List<Step> = [],
}

pub type Outcome = finished(List<Step>) | stuck(Progress)

fn Progress.enter(edit self, world: World, room_id: Int) {
  room = world.rooms.get(room_id) else panic("a world has every room that it names")
  @entered.add(room_id)
  @keys.extend(room.holds.keys)
  @switches.extend(room.holds.switches)
  @stars += room.holds.stars
}

fn Progress.has_all(self, needs: Things) -> Bool {
  needs.stars <= @stars
    and needs.keys.all(key => @keys.has(key))
    and needs.switches.all(switch => @switches.has(switch))
}

// Returns a step for each door that leads to a new room and can be opened now. Two of them may
// lead to the same room.
fn Progress.next_steps(self, world: World, round: Int) -> List<Step> {
  var steps = List<Step>()
  for at, door in world.doors {
    is_forward = @entered.has(door.from)
    if is_forward == @entered.has(door.to) or not @has_all(door.needs) { continue }
    (from, to) = if is_forward { (door.from, door.to) } else { (door.to, door.from) }
    steps.push(Step { round, door: at, from, to })
  }

  steps
}

// Each round goes through every door that the earlier rounds have made it possible to open.
pub fn explore(world: World) -> Outcome {
  var progress = Progress {}, round = 0
  progress.enter(world, world.start)
  while not progress.entered.has(world.treasure) {
    round += 1
    steps = progress.next_steps(world, round)
    if steps.is_empty() { return :stuck(progress) }

    for step in steps {
      // A second way into a room mustn't count its stars again.
      if progress.entered.has(step.to) { continue }
      progress.enter(world, step.to)
      progress.steps.push(step)
      if step.to == world.treasure { break }
    }
  }

  :finished(progress.steps)
}
