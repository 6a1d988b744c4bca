// Explores a world outward from its start, in rounds.
import ./names { KeyName, SwitchName }
import ./play { Step, can_take, has_collected, has_entered, is_playable, is_walkthrough }
import ./world { Things, World }

// Where the player has been, and all that they've picked up there.
pub data Progress {
  entered: Set<Int> = Set(),
  keys: Set<KeyName> = Set(),
  switches: Set<SwitchName> = Set(),
  stars: Int = 0,
  steps: List<Step> = [],
}

pub type Outcome = finished(List<Step>) | stuck(Progress)

// True if the player holds exactly what the rules of play give for these steps.
spec fn Progress.follows_rules(self, world: World) -> Bool {
  (every id: Int { @entered.has(id) == has_entered(world, @steps, id) })
    and (every key: KeyName { @keys.has(key) == play.has_key(world, @steps, key) })
    and (every switch: SwitchName {
      @switches.has(switch) == play.has_switch(world, @steps, switch)
    })
    and @stars == play.stars_collected(world, @steps)
}

// True if the player has all that any way of playing could get, and can open no more doors.
pub spec fn Progress.is_final(self, world: World) -> Bool {
  @follows_rules(world)
    and is_playable(world, @steps)
    and (every id: Int { @entered.has(id) == play.can_reach(world, id) })
    and (every key: KeyName { @keys.has(key) == play.can_get_key(world, key) })
    and (every switch: SwitchName { @switches.has(switch) == play.can_get_switch(world, switch) })
    and play.is_most_stars(world, @stars)
    and @entered.has(world.start)
    and not @entered.has(world.treasure)
    and every door in world.doors {
      @entered.has(door.from) == @entered.has(door.to) or not @has_all(door.needs)
    }
}

// These bounds are why exploring ends, and why its counts can't overflow.
spec fn Progress.is_bounded(self, world: World) -> Bool {
  @steps.size <= world.rooms.size
    and @stars <= 10_000 * (@steps.size + 1)
    and every step in @steps { world.rooms.has(step.to) }
}

fn Progress.at_start(world: World) -> Progress {
  claim result.follows_rules(world) and result.steps.is_empty()

  var progress = Progress {}
  progress.enter(world, world.start)
  proof play.stars_at_start(world)
  progress
}

fn Progress.take_step(edit self, world: World, step: Step) {
  proved require @follows_rules(world) and not @entered.has(step.to)
  proved require @is_bounded(world) and world.rooms.has(step.to)
  claim @follows_rules(world) and @steps == old @steps + [step]
  claim never panics

  proof play.new_room_adds_its_stars(world, @steps, step)
  @enter(world, step.to)
  @steps.push(step)
}

fn Progress.enter(edit self, world: World, room_id: Int) {
  room = world.room(room_id)
  @entered.add(room_id)
  @keys.extend(room.holds.keys)
  @switches.extend(room.holds.switches)
  @stars += room.holds.stars
}

pub fn Progress.has_all(self, needs: Things) -> Bool {
  needs.stars <= @stars
    and needs.keys.all(key => @keys.has(key))
    and needs.switches.all(switch => @switches.has(switch))
}

// Returns a step for each door that leads to a new room and can be opened now. Two of them may
// lead to the same room.
fn Progress.next_steps(self, world: World, round: Int) -> List<Step> {
  proved require @follows_rules(world)
  claim every step in result { can_take(world, @steps, step) and not @entered.has(step.to) }
  claim if result.is_empty() { play.is_dead_end(world, @steps) }

  var steps = List<Step>()
  for at, door in world.doors {
    invariant every step in steps { can_take(world, @steps, step) and not @entered.has(step.to) }
    invariant if steps.is_empty() {
      every i in 0..at { not play.leads_on(world, @steps, world.doors[i]) }
    }

    (from, to) = door.way_out_of(@entered) else continue
    if @has_all(door.needs) { steps.push(Step { round, door: at, from, to }) }
  }

  steps
}

// Each round goes through every door that the earlier rounds have made it possible to open.
pub fn explore(world: World) -> Outcome {
  // A walkthrough collects everything before it's needed, and counts each star once.
  claim if result is :finished(steps) { is_walkthrough(world, steps) }

  // No room is entered twice, so a reader is never told to pick up the same star again.
  claim if result is :finished(steps) { play.repeats_no_room(world, steps) }

  // Exploring only gives up if no way of playing reaches the treasure.
  claim if result is :stuck(_) { not play.can_be_finished(world) }

  // It has then found all that can be found, which is what a blockage is worked out from.
  claim if result is :stuck(stuck) { stuck.is_final(world) }
  claim if result is :stuck(stuck) { stuck.steps.size <= world.rooms.size }

  // So no world can leave a child without an answer.
  claim terminates
  claim never panics

  var progress = Progress.at_start(world), round = 0
  while not progress.entered.has(world.treasure) {
    invariant round <= progress.steps.size and progress.is_bounded(world)
    decreases world.rooms.size - progress.steps.size

    round += 1
    steps = progress.next_steps(world, round)
    if steps.is_empty() {
      proof play.dead_end_is_final(world, progress.steps)
      proof play.dead_end_gets_everything(world, progress.steps)
      return :stuck(progress)
    }

    spec earlier = progress.steps
    for at, step in steps {
      invariant progress.follows_rules(world) and is_playable(world, progress.steps)
      invariant play.repeats_no_room(world, progress.steps)

      invariant progress.is_bounded(world) and progress.steps.size >= earlier.size
      invariant if at > 0 { progress.steps.size > earlier.size }
      invariant if at == 0 { progress.steps == earlier }

      // Nothing is lost during a round, so a step that was possible at its start still is.
      invariant play.is_within(world, earlier, progress.steps)

      // A second way into a room mustn't count its stars again.
      if progress.entered.has(step.to) { continue }
      proof play.step_stays_possible(world, earlier, progress.steps, step)
      prove world.rooms.has(step.to)
      progress.take_step(world, step)
      proof play.steps_are_few(world, progress.steps)
      if step.to == world.treasure { break }
    }
  }

  :finished(progress.steps)
}
