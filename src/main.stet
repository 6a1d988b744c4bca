// Can My World Be Finished: checks children's worlds before they're published. NOTES.md lists the
// rules that must always hold, and README.md says what checks each of them.

import cores
import keys
import settings
import system
import server/config
import server/db { Db }
import server/http
import ./access { Identity }
import ./api
import ./arrival
import ./clubs
import ./database
import ./drafts
import ./earlier_rooms
import ./editing
import ./leaders
import ./places { Places, PlacesByClub }
import ./publishing
import ./repairs
import ./rooms
import ./undoing
import ./waiting

// There's no way to publish but through the function that demands a walkthrough.
claim never uses access.own_publications except [publishing.save]
claim never uses access.writable_links except [publishing.save]

// A route can't publish or edit a room without asking whether its request is a repeat.
claim never uses publishing.save except [publishing.publish_once]
claim never uses editing.edit_room except [editing.edit_once, undoing.undo_once, repairs.repair]

// The claims on an edit go by its calls of publishing.unpublish, so it mustn't go round that.
claim never uses access.unpublish except [publishing.unpublish, publishing.save]

// Only the handler that's proved to look at friends' worlds first may call this.
claim never uses editing.save_edit except [editing.edit_room]

// A new route can't write to rooms in another way unless it's listed here. Of these, only save_edit
// may change what a room holds.
claim never uses access.own_rooms except [
  rooms.add_room,
  editing.save_edit,
  rooms.delete_room,
  rooms.share_room,
  rooms.stop_sharing,
  rooms.find_own,
  access.own_earlier_rooms,
  access.own_refused_edits,
]

// Only an edit keeps something to undo, and only an undo uses it up.
claim never uses access.own_earlier_rooms except [
  earlier_rooms.find,
  earlier_rooms.keep,
  earlier_rooms.forget,
]

claim never uses earlier_rooms.keep except [editing.edit_room]
claim never uses earlier_rooms.forget except [earlier_rooms.keep, undoing.undo_edit]

fn add_routes(edit router: http.Router<Identity>) {
  clubs.add_routes(edit router)
  rooms.add_routes(edit router)
  editing.add_routes(edit router)
  undoing.add_routes(edit router)
  drafts.add_routes(edit router)
  repairs.add_routes(edit router)
  publishing.add_routes(edit router)
  leaders.add_routes(edit router)
  router.health("/healthz", () => true)
}

// HOSTS lists the names that the server answers to, and DATABASE_URL names the database.
fn main() {
  system.private_file_modes()  // so that this machine's other users can't read what it saves
  host = settings.host("HOST") else "127.0.0.1"
  port = settings.port("PORT") else 8080
  admin_token = Keys.get("ADMIN_TOKEN") else fail config.invalid("ADMIN_TOKEN", "it isn't set")
  if not keys.has_min_size(admin_token, 16) {
    fail config.invalid("ADMIN_TOKEN", "it's under 16 bytes, so it could be guessed")
  }

  // A busy core uses only a quarter of its slots, and a full club's requests have to fit in those.
  http_config = http.Config {
    max_body: api.max_body,
    max_running: 4096,
    staff_role: access.operator_rank,
    time_limit: waiting.time_limit,
  }

  // Check the settings first, since a migration can't be undone.
  http_config.validate(host)

  // Changes are kept apart by access.lock_club. If they were serializable instead, a long edit
  // would conflict with other clubs' writes, and lose on every try.
  var opened = db.open_from_settings(db.all_read_committed())
  opened.migrate<database.Migrations>()

  with Places = PlacesByClub() {
    cores.each(config.core_count(port), _ => {
      with Db = opened {
        http.serve(
          host,
          port,
          http_config,
          request => access.sign_in(request, admin_token),
          waiting.error_reply,
          add_routes,
          order: arrival.ByClub {},
        )
      }
    })
  }
}
