// Explains, in a child's words, why the treasure can't be reached.
import json { Json }
import ./border { Lock }
import ./explore { Progress }
import ./play
import ./trail { Ending, Lack, Trail }
import ./words
import ./world { World }

pub data Blockage is Json { hint: Text, reached: List<Int>, locks: List<Lock> }

pub fn explain(world: World, stuck: Progress) -> Blockage {
  proved require stuck.is_final(world)

  // A blockage lists exactly the rooms that can be reached, and the locks around them.
  claim every id: Int { result.reached.has(id) == play.can_reach(world, id) }
  claim border.are_the_locks(world, result.locks)

  // Its hint is the words for a true trail.
  claim any tell(about, _) returned told { identical(about, world) and result.hint == told }

  locks = border.find_locks(world, stuck)
  hint = tell(world, trail.follow(world, stuck, locks))
  Blockage { hint, reached: stuck.entered.keys(), locks }
}

// Only a true trail is ever told. That these words say the same as the trail is only tested.
fn tell(world: World, found: Trail) -> Text {
  proved require found.is_true(world)

  var story = "The treasure is in {world.room(world.treasure).name}, but you can't get there yet."
  for clue in found.clues {
    story += " {what_it_needs(world, clue.lock, clue.lack)}"
    story += " {subject(clue.lack)} is in {world.room(clue.found_in).name}."
  }

  "{story} {last_words(world, found.ending)}"
}

// A hint ends with something to try.
fn last_words(world: World, ending: Ending) -> Text {
  match ending {
    :no_doors(room) => "No doors join {world.room(room).name} to the start. Try adding a door!"
    :same_lock(lock) => "That's behind the {words.door_of(world, lock)} too! Try moving it to a room that you can reach."
    :another_lock => "Another locked door is in the way. Try making a door easier to open!"
    :not_in_world(lock, lack) => "{what_it_needs(world, lock, lack)} {what_to_add(lack)}"
  }
}

fn what_it_needs(world: World, lock: Lock, lack: Lack) -> Text {
  needed = match lack {
    :key(key) => "the {key.said}"
    :switch(switch) => "the {switch.said}"
    :stars(counts) => "{words.stars(counts.needed)}, and you can collect {counts.collected}"
  }

  "The {words.door_of(world, lock)} needs {needed}."
}

fn subject(lack: Lack) -> Text {
  match lack {
    :key(key) => "The {key.said}"
    :switch(switch) => "The {switch.said}"
    :stars(_) => "Another star"
  }
}

fn what_to_add(lack: Lack) -> Text {
  (shortage, addition) = match lack {
    :key(key) => ("This world has no {key.said}", "one")
    :switch(switch) => ("This world has no {switch.said}", "one")
    :stars(counts) => (
      "Each star counts once, and this world has {words.stars(counts.in_world)}",
      words.stars(counts.missing),
    )
  }

  "{shortage}. Try adding {addition} to a room that you can reach!"
}
