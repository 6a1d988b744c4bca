// Tells a walkthrough in words.
import json { Json }
import ./play { Step }
import ./words
import ./world { Things, World }

// Entering one room. The first line is the start, which is in round 0 and has no door.
pub data Line is Json { round: Int, door: Int? = none, from: Int? = none, room: Int, say: Text }

pub fn tell(world: World, steps: [Step]) -> List<Line> {
  // The lines are the start, and then the same steps in the same order.
  claim result.size == steps.size + 1 and result[0].room == world.start
  claim every i, step in steps {
    result[i + 1].door == step.door
      and result[i + 1].from == step.from
      and result[i + 1].room == step.to
  }

  start = "Start in {world.room(world.start).name}.{on_entering(world, world.start)}"
  var lines: List<Line> = [Line { round: 0, room: world.start, say: start }], here = world.start
  for step in steps {
    say = directions(world, here, step) + on_entering(world, step.to)
    lines.push(Line { round: step.round, door: step.door, from: step.from, room: step.to, say })
    here = step.to
  }

  lines
}

fn directions(world: World, here: Int, step: Step) -> Text {
  var say = ""
  if here != step.from { say += "Go back to {world.room(step.from).name}. " }
  if words.listed(words.phrases(world.doors[step.door].needs)) is some(needs) {
    say += "The door opens with {needs}. "
  }

  say + "Go into {world.room(step.to).name}."
}

// Each of these sentences has a space before it.
fn on_entering(world: World, room_id: Int) -> Text {
  holds = world.room(room_id).holds
  var say = ""
  if words.listed(words.phrases(Things { keys: holds.keys, stars: holds.stars })) is some(found) {
    say += " Pick up {found}."
  }

  if words.listed(words.phrases(Things { switches: holds.switches })) is some(switches) {
    say += " Press {switches}."
  }

  if room_id == world.treasure { say += " You found the treasure!" }
  say
}
