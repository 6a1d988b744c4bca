// Limits how many of a club's requests are waiting or at work, since each holds one of the server
// library's slots. Past those, a request would wait where it couldn't be told that it's `busy`.
must only panic explicitly

import tasks
import ./access { Seat }

// How many of a club's members may have places. That's 100 who wait, and one whose turn it is.
const max_members_at_once = 101

// Each of them is sure of a few places, whatever the others do. Any more come from the club's spare
// ones. So a club has 504 at most, which main's `max_running` has to allow for.
const sure_places = 4
const max_places_each = 32
const spare_places = 100

// It stands for one request, so giving up a place twice can't free another's.
type Ticket = tasks.Notify

// `members` has the tickets of each member of the club who has a place.
fn has_place(members: Map<Int, Set<Ticket>>, member_id: Int) -> Bool {
  held = members.get(member_id)?.size else return members.size < max_members_at_once
  if held < sure_places { return true }
  if held >= max_places_each { return false }

  var spares_left = spare_places
  for _, tickets in members {
    spares_left -= max(tickets.size - sure_places, 0)
    if spares_left <= 0 { return false }
  }

  true
}

pub locked port Places = PlacesByClub

pub port type PlacesByClub { clubs: Map<Int, Map<Int, Set<Ticket>>> = Map() }

pub fn PlacesByClub.new() -> PlacesByClub { PlacesByClub {} }

internal fn PlacesByClub.enter(edit self, seat: Seat, ticket: Ticket) -> Bool {
  edit members = @clubs.get_or_insert(seat.club_id, Map())
  if not has_place(members, seat.id) { return false }
  members.get_or_insert(seat.id, Set()).add(ticket)
  true
}

internal fn PlacesByClub.leave(edit self, seat: Seat, ticket: Ticket) {
  edit members = @clubs.get(seat.club_id) else return
  edit tickets = members.get(seat.id) else return
  _ = tickets.swap_remove(ticket)
  if tickets.is_empty() { _ = members.swap_remove(seat.id) }
  if members.is_empty() { _ = @clubs.swap_remove(seat.club_id) }
}

// It's given up when it's dropped, even if its request panics or is stopped.
pub unique type Place { pub readonly seat: Seat, ticket: Ticket } cleanup Places.leave(seat, ticket)

pub fn Place.find(seat: Seat) -> Place? {
  place = Place { seat, ticket: tasks.Notify.new() }
  if Places.enter(seat, place.ticket) { place } else { none }
}
