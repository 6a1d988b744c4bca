# Notes

## Open questions
None.

## Rules that must always hold
1. My world is published only with a walkthrough that collects everything before it's needed.
2. Each star counts once, however many paths reach it.
3. A friend's edit or undo of a shared room never makes my published world impossible to finish.
4. I'm never told that my world can't be finished when it can, and a hint tells me the truth. It
   never says that my world lacks a key or switch that one of its rooms holds, under any name that
   README.md counts as the same. Names that the service says in the same words are the same thing.
5. My club leader sees exactly the published worlds that an edit would spoil.
6. Only I change my rooms and drafts, and nobody outside my club sees anything of mine. No reply to
   a friend or a leader depends on my drafts, or on a private room that I haven't published. A gap
   in the ids doesn't count as seeing anything of mine. An undo of my shared room offers the club
   what that room had before, even if it was private then. So if the undo is refused, my leader sees
   that name and those things as the room's refused edit.
7. A world that was published before a change to how names match stays published, and can be
   finished.
8. Once my token has been replaced, the old one changes nothing, even by a request that it began.
9. However many members of one other club are waiting, my club is served. That club's changes never
   conflict with mine, and it can't use all of the connections to the database.
10. If my club is too busy for my request, I'm told `busy`, and nothing has changed.
11. A repair makes just the changes that I was shown, all of them or none, and they always leave my
    world possible to finish. It never changes a published world, another draft, or a friend's or
    shared room.
12. When my undo is done, my room has just the name and things that it had before my last edit.
    Pressing undo again never takes it back further, and never brings the edit back.
13. Once my publish, edit or undo has been done, sending it again that day with its key changes
    nothing.

## Other rules
- Friends are the members of one club, and nothing crosses from one club to another, not even a
  published world.
- A club's limits on waiting count reads and changes together, and leaders with children. Each copy
  of the server counts for itself. The operator's requests aren't counted.
- `busy` is also the reply, whatever the cause, to a request that the server has no slot for, and to
  one that fails after more than 25 s with nothing saved and would otherwise get 503.
- Ids come from counters that all clubs share. Whoever adds a room, a world or a member can tell how
  many were added since their last, but not whose, in which club, or whether they still exist.
- A leader can't overrule a refused edit. They can unpublish the worlds that are in its way, and the
  child can then send it again.
- A published world keeps the name and doors that it was published with until it's published again,
  but it always has its rooms as they are now.
- Publishing a world shows all of its rooms to the club, even those that aren't shared. Only a
  shared room can be linked.
- A room can't be deleted while a published world has it, or unshared while a friend's does.
- A draft isn't protected. If one of its rooms is deleted or unshared, saving, checking or
  publishing it gets 409 `room_unavailable` until that room is taken out.
- Only a room's latest refused edit is kept, and a refused undo counts as one (rule 6). It's never
  applied by itself. It's forgotten when the room is next saved, even with no change or by an undo,
  and when it's unshared or deleted.
- An undo never publishes a world again, even one that the undone edit unpublished.
- A room's own name is the same only if it's typed the same, so saving Hall as `hall` is an edit. A
  save that isn't an edit still sets the order of the room's things.
- A publish, an edit, an undo and a repair each have keys of their own, so a key that one has used
  is new to any other route.
- Two edits are the same request if they give one room the same name and the same things in the
  same order, however those are spelled. A body that makes no sense gets 400 even under a used key.
- A repeat of an edit or an undo gets its first reply even if the room, or a world that it lists,
  has been deleted.
- Leaders can build as children do. Their own tokens don't show a child's drafts or private rooms.
- A key and a switch are different things, even with the same name.
- A saved room, draft, published world or refused edit that lists two names for one key or switch
  has that thing once. A saved key with nothing left of its name is the key named `key`, and
  likewise for a switch.
- A name that was saved before any characters were ignored goes by the spelling that replies gave it
  then. So a saved `red key<U+200B> key` is `red`, but one that's typed today is `red key key`.
- A name's 30 characters are counted once case is ignored, so `ß` is two, but before any character
  is ignored or its spaces are merged. They include "key" or "switch" only if that was typed. A tab
  or a line break inside a name gets 400.
- An apostrophe that comes from ignoring case is plain too, so `ŉ` is `'n`, and U+1FEF and U+1FFD
  are `'`.
- A walkthrough visits each room that it can, round by round, until it enters the treasure's. It
  may not be the shortest way.
- A hint follows one way to the treasure, through at most three locks, and names one missing thing
  at each. Following its advice may uncover another blockage.
- A `plan` is for one world, and goes by every word of its `changes`. So renaming a room that a
  change names makes a new plan, but an edit that leaves the changes as they were doesn't. A copy
  has what its original holds when the plan is carried out.
- Once a plan has copied a room, that room counts as needing no copy when a later put chooses one.
- Only her own drafts make a room need a copy. A friend's draft that still lists a room she has
  stopped sharing doesn't, since her plan would then give that draft away (rule 6).
- A repair is refused for the first of these that applies: whatever a check refuses, no `plan`, too
  many doors, `plan_changed`, and too many rooms.
