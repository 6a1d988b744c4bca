# Can My World Be Finished

Children in a club build worlds out of rooms and doors, and can link in rooms that their friends
made. This HTTP service checks that a world can be finished before it's published. It answers with a
walkthrough, or explains in simple words why the treasure can't be reached, and it can repair the
world for the child. It also refuses any edit to a shared room that would spoil a friend's published
world, and shows the club's leaders which worlds those are.

## How a world is played
A player begins in the start room, and finishes by entering the room with the treasure. Every door
works both ways. A door may need keys, switches or a number of stars, and it opens once the player
has all that it lists.

Entering a room collects all that it holds. Things stay collected, so opening a door uses nothing
up. Each star counts once, however many paths lead to it.

## Trying it
You need Stet, Postgres 14 or later, curl 7.82 or later and openssl. These commands build the
service, start it at http://127.0.0.1:8080 on a development database, and wait until it's ready:

    stet build
    export ADMIN_TOKEN=$(openssl rand -hex 16)
    kit/bin/with-database tmp/main &
    until curl -sf 127.0.0.1:8080/healthz; do sleep 1; done; echo

The ids below are those that an empty database gives, and the quotes are the words in each reply's
JSON. First add a club and a child, who builds a world but forgets its key:

    call() { curl -s -X $2 127.0.0.1:8080$3 -H "Authorization: Bearer $1" ${4:+--json "$4"}; echo; }
    call $ADMIN_TOKEN POST /clubs '{"name": "Owls"}'
    call $ADMIN_TOKEN POST /clubs/1/members '{"name": "Ann", "role": "child"}'
    ANN=$(call $ADMIN_TOKEN POST /clubs/1/members/1/token | cut -d'"' -f4)

    call $ANN POST /rooms '{"name": "Hall", "holds": {"stars": 1}}'
    call $ANN POST /rooms '{"name": "Vault", "holds": {}}'
    call $ANN POST /worlds '{"name": "Castle", "layout": {"rooms": [1, 2], "start": 1, "treasure": 2,
      "doors": [{"from": 1, "to": 2, "needs": {"keys": ["red"], "stars": 1}}]}}'
    call $ANN GET /worlds/1/check

> The treasure is in Vault, but you can't get there yet. The door from Hall to Vault needs the red
> key. This world has no red key. Try adding one to a room that you can reach!

    call $ANN PUT /rooms/1 '{"name": "Hall", "holds": {"keys": ["red"], "stars": 1}}'
    call $ANN POST /worlds/1/publish

> Start in Hall. Pick up the red key and 1 star.
> The door opens with the red key and 1 star. Go into Vault. You found the treasure!

Her next world has the same rooms, and a door that needs more. This time she asks for a repair:

    call $ANN POST /worlds '{"name": "Fort", "layout": {"rooms": [1, 2], "start": 1, "treasure": 2,
      "doors": [{"from": 1, "to": 2, "needs": {"keys": ["blue"], "stars": 3}}]}}'
    call $ANN GET /worlds/2/repair

> Make your own copy of Hall. Put the blue key and 2 stars in it.

Hall needs a copy because Castle has it too. She says yes by sending back the `plan`:

    PLAN=$(call $ANN GET /worlds/2/repair | cut -d'"' -f4)
    call $ANN POST /worlds/2/repair "{\"plan\": \"$PLAN\"}"

> Start in Hall. Pick up the red key, the blue key and 3 stars.
> The door opens with the blue key and 3 stars. Go into Vault. You found the treasure!

If she saves a room by mistake, she can take that back. This leaves Hall as it was, with 1 star:

    call $ANN PUT /rooms/1 '{"name": "Porch", "holds": {"keys": ["red"], "stars": 5}}'
    call $ANN POST /rooms/1/undo

Stop the service with `kill $!`.

## The API
Each request carries a bearer token. The operator, who runs the platform, uses `ADMIN_TOKEN`. Every
other caller is a member of one club, as a `child` or a `leader`. Leaders hand out the children's
tokens, and are trusted with them: whoever has a child's token can see and change that child's
drafts and private rooms.

| Route | Who | What it does |
|-|-|-|
| `POST /clubs` | operator | Adds a club, from `{name}` |
| `POST /clubs/:club_id/members` | operator, leader | Adds `{name, role}`. A leader adds only children |
| `POST /clubs/:club_id/members/:id/token` | operator, leader | Replaces a member's token. A leader replaces only a child's |
| `GET /members` | member | Lists the club |
| `POST /rooms` | member | Adds a private room, from `{name, holds}` |
| `GET /rooms`, `GET /rooms/:id` | member | Shows their own rooms, and the club's shared ones |
| `PUT /rooms/:id` | its maker | Replaces the room, or gets 409 `would_spoil`. The reply's `unpublished` lists the maker's own worlds that it spoiled |
| `POST /rooms/:id/undo` | its maker | Gives the room back the `name` and `holds` that it had before its latest edit, and replies with those and `unpublished`. It may get 409 `nothing_to_undo`, or `would_spoil` as an edit does |
| `PUT`, `DELETE /rooms/:id/shared` | its maker | Starts or stops sharing. Stopping may get 409 `in_use` |
| `DELETE /rooms/:id` | its maker | Deletes it, or gets 409 `in_use` |
| `POST /worlds`, `GET /worlds` | member | Adds a draft, from `{name, layout}`, or lists their own |
| `GET`, `PUT`, `DELETE /worlds/:id` | its maker | Shows, replaces or deletes a draft. Deleting it also unpublishes it |
| `GET /worlds/:id/check` | its maker | Gives `can_finish`, and a `walkthrough` or a `blockage` |
| `GET /worlds/:id/repair` | its maker | Gives the `changes` that would let it be finished, and a `plan` that stands for them. Saves nothing |
| `POST /worlds/:id/repair` | its maker | Makes those changes, from `{plan}`, and gives the `copies` and a `walkthrough`, or gets 409 `plan_changed`. Publishes nothing |
| `POST /worlds/:id/publish` | its maker | Publishes it with a `walkthrough`, or gets 409 `cannot_be_finished` with a `blockage` |
| `GET /published`, `GET /published/:id` | member | Lists the club's worlds, or shows one with its rooms and walkthrough |
| `DELETE /published/:id` | its maker, leader | Unpublishes it |
| `POST /rooms/:id/preview` | leader | For an edit `{name, holds}`, gives the worlds that it `would_spoil` and whether it `is_allowed`. Saves nothing |
| `GET /refused-edits`, `GET /refused-edits/:room_id` | leader | Lists the club's refused edits, or previews one |
| `GET /healthz` | anyone | Says whether the server is up |

An error is `{error, code}`, where `code` is optional.

### Lists
A list comes a page at a time, as `{items, next}`. A page has up to 100 items, and `?limit=` sets
that to any number from 1 to 100. Pass `next` as `?after=` to get the following page. The last page
has no `next`. Any other `limit`, or an `after` that makes no sense, gets 400.

### Rooms and layouts
- A room's `holds` and a door's `needs` are `{keys, switches, stars}`, each optional.
- A `layout` is `{rooms, start, treasure, doors}`, and names its rooms by their ids. Each door is
  `{from, to, needs}`, and it makes no difference to play which of its rooms is `from`.
- A reply writes out each door's `needs` in full. To fit in a request, a very large draft may have
  to be sent back without its empty lists and zeros.

### Names of keys and switches
- Two keys are the same if their names match after these steps. Switches go likewise, with "switch".
  1. U+00AD, U+200B, U+2060, U+FEFF, U+FE0E and U+FE0F are ignored. U+2018, U+2019, U+02BC, U+0060
     and U+00B4 count as `'`, and U+201C and U+201D as `"`.
  2. Case is ignored, and each run of white space counts as one space. A name's language is
     unknown, so case goes by Unicode's default rule, under which `I` matches `i`, and `İ` and `ı`
     match neither. So `İnci` isn't `inci`, and `IŞIK` isn't `ışık`.
  3. "key" is added to a name whose last word isn't "key".

  So `Dragon’s Key` is `dragon's`, but `red key key`, `redkey` and `red keys` aren't `red`. Other
  names that look alike are still different things: the joiners U+200C and U+200D count, and so do
  accents and the letters of other alphabets.
- A request gets 400 if it lists the same key or switch twice, or one whose name has only ignored
  characters and spaces.
- A key or a switch needn't keep the spelling that was typed. A reply's lists use the shortest plain
  one, such as `dragon's`, or `weiss` for `Weiß`. The names of clubs, members, rooms and worlds stay
  just as they were typed.

### Walkthroughs and hints
- A `walkthrough` has a `{round, door, from, room, say}` for each room that's entered. `door` is a
  position in the layout's `doors`, from 0. The first line is the start, and has no `door` or `from`.
- A `blockage` has the `hint`, the rooms that were `reached`, and the `locks` around them, each with
  what's `missing`.

### Edits and undo
- An edit that would spoil a friend's published world is refused, and is kept for the club's leaders
  to see. One that spoils only the editor's own published worlds is saved, and unpublishes them. The
  same goes for an undo.
- An undo takes no body, goes back one step and has no time limit. There's no redo. All that one
  repair puts in a room is one edit. Sharing isn't an edit, and nor is a refused request, or saving
  the same name and things in another order or spelling. A new room or a copy has nothing to undo.

### Repairs
- Each of a repair's `changes` has a `kind` and a `say`, and is worked out from the world as the
  earlier ones leave it. The latest room is the one entered in the latest round, and ties between
  rooms go to the lowest id.
  - If no doors lead to the treasure, a `join` `{door, from, to}` adds one that needs nothing. It
    goes from the latest room to the one that's farthest from the treasure's and joined to it.
  - Otherwise a lock is picked: the one with the fewest shut doors between it and the treasure, then
    the one that's missing least, and then the first. A `put` `{door, room, things, copy}` adds what
    it's missing to a reached room that has space. One that needs no copy is preferred, and then the
    latest.
  - If no room has space, an `ease` `{door, things}` takes what's missing off the door.
- A room needs a copy if it's a friend's, or shared, or in any published world, or in another of her
  drafts. The copy is a new private room of hers, and takes the original's place in this draft
  alone. It goes by the original's id in `changes`, and `copies` has an `{of, id}` for each.
- Both routes for a repair refuse what a check does, and get 409 `too_many` if a join would pass 500
  doors. So does carrying out a plan whose copies would take her past 2,000 rooms.

### Sending a request again
A client that gets no reply can safely send its request again, if both carry the same
`Idempotency-Key`. That works for every change but replacing a token. A key belongs to one member
and lasts a day, also across restarts. A repeat changes nothing, not even what there is to undo or
the room's refused edit. Without a key, the request is run again.

| A repeat of | Gets |
|-|-|
| An edit or an undo | The first reply, even if that was `would_spoil` |
| A publish | The `walkthrough` of the world as it's published now, or 409 `already_done` if it isn't published now |
| A repair | The same `copies`, and the `walkthrough` that a check gives now. It's refused whatever a check is, and gets 409 `already_done` if the draft can no longer be finished |
| Any other change | The first reply |

- Any refusal but `would_spoil` leaves the key unused.
- A different request to the same route under a used key gets 409 `key_reused`.
- An empty key gets 400 `odd_key`, except that a repair takes it as any other key.
- A member may send 6,000 writes with a key at once, and then one a second, or gets 429 `too_many`.

### Waiting for a busy club
A club's members take turns, and its changes are made one at a time. Reads don't wait for changes.
If a club is too busy for a request, that gets 429 `busy` with `Retry-After: 5`, and changes
nothing. It happens in these cases:
- A request is refused at once if 100 other members of the club are waiting, besides one whose turn
  it is.
- It's refused at once if its member has too many requests under way. Each may have 4, whatever the
  others do. Past those she may have up to 32 in all, while any of the club's 100 spare places are
  free.
- It's refused once it has waited 25 s for its club, whether it's a child's, a leader's or the
  operator's. A change that's behind one by someone in another role, or on another copy of the
  server, may be told up to 60 s later.

### Limits
| At most | |
|-|-|
| In a request | 64 KiB |
| In a name | 60 characters, or 30 for a key or a switch |
| In a room, or for a door | 10 keys, 10 switches and 10,000 stars |
| In a world | 200 rooms and 500 doors |
| For a member | 2,000 rooms and 200 worlds |
| In a club | 1,000 children and 1,000 leaders |
| Published with the same room | 500 worlds |

Checking the slowest world takes 20 to 30 ms. Editing a room that's in 500 of them, or previewing
or undoing that edit, has taken 8 to 17 s on four cores, and may take 60 s before it's stopped. Those
times are printed by slow/crowded.sh. The same club's other changes wait for such an edit. The
slowest plan that test/largest.py knows of takes 1.2 to 2.2 s to show or to carry out, and other
clubs are served meanwhile.

## Running it for a platform
Run `tmp/main` by itself, with these settings in its environment:

| Setting | What it's for |
|-|-|
| `ADMIN_TOKEN` | The operator's token. If it's missing or under 16 bytes, the program says so and exits with status 2 |
| `DATABASE_URL` | Your Postgres database. The program makes its own tables there |
| `HOST`, `PORT` | Where it listens, which is 127.0.0.1 and 8080 unless you say otherwise |
| `HOSTS` | Its public names |

Let it open 20,000 files or more (`ulimit -Hn`). With fewer, a crowded club's requests may wait
longer than is said above.

### Replacing an older build
Stop every copy of these older builds before you start this one, and don't run them beside it:
- A build from before `"stet_version": 3` can't read the rooms and worlds that this one saves, which
  have that in their lists of things. This build still reads the older rows.
- A build without `lock_club` (src/access.stet) could publish at the same moment as this one edits,
  or the other way round.
- A build from before undo would leave the wrong step to undo after its edits. It won't start on a
  database that this build has used.

## What's proved, and what's tested
What's proved holds for every input, and `stet prove --thorough` checks it. What's only tested has
been tried on examples and on drawn inputs, by `stet test --thorough --scripts`.

### Proved
These hold for every world, by the rules of play in src/play.stet and src/ways.stet:
- A walkthrough's steps reach the treasure, and collect everything before it's needed. Each star
  counts once, and no step leads into a room that was already entered. (src/explore.stet)
- Exploring always ends, without a panic, and gives up only if no way of playing reaches the
  treasure. (src/explore.stet)
- A blockage lists exactly the rooms that can be reached and the locks around them. Each lock is
  missing something, and lists just those of its needs that a player can't get.
  (src/hints.stet, src/border.stet)
- The facts that a hint is made from are true: what a door needs, which room has it, which door a
  room is behind, that no doors lead somewhere, that the world lacks a thing, and each count of
  stars. (src/trail.stet)
- A plan's changes, made in order and with nothing else, leave the world possible to finish. It has
  no changes just if the world can be finished already. A room that needs a copy is copied by its
  first put, and no other put makes one. (src/plans.stet, src/changes.stet)
- Planning can't go on forever, since each put or ease brings a new room within reach, and joins
  stop at 500 doors. (src/plans.stet, src/headway.stet)

These are proved of the routes. Each proof starts from the world or room that the route has read,
and ends where it asks for something to be saved. The reading, the saving and the sending of the
reply are only tested. So is that a good request gets an answer, and isn't turned away.
- A check is of the draft that was asked for, and says that it can be finished just if it can. The
  steps of its walkthrough, or its blockage, are true of that world. (src/drafts.stet)
- A request that can change a club first asks for the club's lock. (src/access.stet)
- A publish, an edit, an undo or a repair that's found to be a repeat isn't run again. Finding that
  by its key is only tested. (src/publishing.stet, src/editing.stet, src/undoing.stet,
  src/repairs.stet)
- A world is published only with a walkthrough. A draft that can be finished is published, unless
  one of its rooms is in too many worlds. That limit is only tested. (src/publishing.stet)
- An edit checks every published world that the database lists for its room. It finds those that it
  would make impossible to finish, and no others. (src/spoiling.stet)
- An edit gets `would_spoil` just if it spoils someone else's world. Otherwise it's saved as it was
  sent, and exactly the editor's own spoiled worlds are unpublished. (src/editing.stet)
- A saved edit that changes a room's name, stars, keys or switches keeps the room as it was just
  before, for an undo. Any other edit leaves what was kept alone. (src/editing.stet, src/world.stet)
- An undo gives the room just what was kept, and spares published worlds as any edit does. Once it's
  done, nothing is left to undo. One that's refused uses nothing up, and with nothing kept, it makes
  no edit. (src/undoing.stet)
- A leader's preview lists the worlds that the edit would spoil. It says `is_allowed` just if they
  all belong to the room's maker. (src/leaders.stet)
- A repair works out a plan for the draft that was asked for. In carrying it out, it edits no other
  draft, and only rooms that the database lists as needing no copy, each at most once. That this is
  the plan that she was shown and agreed to is only tested. (src/repairs.stet)

### Checked by the compiler
Only the functions that src/main.stet lists get src/access.stet's means to publish, unpublish or
write to a room or to what's kept for its undo. Deleting a draft also unpublishes it, by a foreign
key. A route can only publish or edit a room through a handler that looks at its `Idempotency-Key`.
package.stet forbids serializable transactions, which the club's lock wouldn't keep apart, and the
usual calls for writing outside a route's own transaction.

### Checked as it runs
- Postgres refuses any commit that leaves a published world's links different from the rooms in its
  layout, or a link to a room that's gone. An edit finds its worlds by those links. Worlds that were
  stored before this rule are checked once, when it's added. (src/database.stet)
- Each time that a published world is shown, it's explored again, and the request fails if it can't
  be finished.
- A repaired draft is read back and checked before the commit, and nothing is saved unless it can be
  finished.

### Only tested
- Which typed names are the same key or switch, and that older rows still open the doors that they
  did. The proofs begin once the names have been read.
- What each statement reads and writes, including the one that lists a room's worlds, and that a
  reply has the right status and JSON. Drawn series of requests are compared with a plain model.
- Keeping a room that's in use, and keeping a refused edit for the leaders.
- That what's kept for an undo reads back as it was, even after a restart, and that only one of
  several undos at once is done. Drawn series of saves and undos are compared with earlier replies.
- Publishing and editing at the same moment, which rests on the club's lock. The races include one
  in which both requests would otherwise read before either writes.
- That a repeat is known by its key, writes no row and gets the right reply. Drawn series of changes
  are resent in any order. Five requests are resent with keys that an earlier build saved.
- That a replaced token changes nothing, and that one club's slow requests don't hold up another's
  or conflict with them. test/busy.py has 600 of a club's children call at once, from the same
  address as the other club. Several very busy clubs at once can still slow the rest.
- The limits on waiting, and that a request which is told `busy` changes nothing.
- The words of a walkthrough and of a hint, and that working out a hint ends without a panic. Every
  sentence of a hint is checked in drawn worlds. A hint's advice isn't promised to be enough.
- Which changes a plan picks, their words, and that planning doesn't panic, and only refuses a join
  past 500 doors. Drawn worlds are compared with a plain model.
- Which rooms need a copy, and that a repair saves all of the changes that were shown or none, with
  each copy in its original's place. Drawn plans are carried out, and the rows compared.
- Who may see and change what, and the limits.
- That no reply to a friend or a leader depends on a child's drafts or unpublished private rooms,
  and none to another club on this one's rooms, worlds or refused edits. That leaves out how long a
  reply takes, and the gaps in ids, which do show how many things were added. And a refused undo
  shows the leader what a shared room had before, even if it was private then (NOTES.md).
