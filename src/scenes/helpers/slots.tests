// A small club for drawn series of requests. Ann and Bo each have two rooms of stars and two
// worlds. A world's last door needs some stars, so it can be finished if its rooms have enough.
import server/scenarios { TestClient }
import ./building { add_room, add_shared_room, door, draft_body, one_star, with_stars }
import ./service { Club }

// Slots 0 and 2 are Ann's, and 1 and 3 are Bo's. A slot's room and its world have the id slot + 1.
pub type Slot = Int where 0 <= it <= 3

pub fn has_same_maker(one: Slot, other: Slot) -> Bool { one % 2 == other % 2 }

// A world of these rooms and then its maker's vault, whose door needs this many stars.
pub data Design { rooms: List<Slot>, needs: Int }

// Each maker's vault comes after the slots' rooms.
pub fn Design.body(self, world: Slot) -> Text {
  (ids, vault) = (@rooms.map(room => room + 1), 5 + world % 2)
  doors = ids.map(id => door(ids[0], id)) + [door(ids[0], vault, with_stars(@needs))]
  draft_body(ids + [vault], doors)
}

// Gives each slot a shared room with one star, and a draft. Returns the maker of each.
pub fn fill_slots(club: Club, design_for: fn(Slot) -> Design) -> [TestClient; 4] {
  makers = [club.ann, club.bo, club.ann, club.bo]
  for maker in makers { _ = add_shared_room(maker, "Attic", one_star) }
  for maker in makers[..2] { _ = add_room(maker, "Vault") }
  for world, maker in makers { _ = maker.post("/worlds", design_for(world).body(world)) }
  makers
}
