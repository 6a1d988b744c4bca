# Reviews

## 2027-01-07, at 92264f6
**No bug was found.** All of this was tried on the built server, with Postgres:
- 80 drawn series of 350 edits, undos, shares, deletes, publishes and repairs, against a model that
  was written for this review. Rooms, published worlds, refused edits and repaired drafts all agreed.
- 10,000 drawn key names with accents, ignored characters and case folds, most at the 30-character
  limit, against README.md's steps. Also odd JSON, ids, pages and idempotency keys.
- 16 callers racing for 40 s over two shared rooms and one world, with no 5xx. Of 30 undos at once,
  one was done. An undo still worked after `kill -9` and a restart.
- Editing, undoing and previewing a room in 500 of the largest worlds, with Cyrillic names. Each took
  9 to 19 s, and another club never waited more than 0.05 s.

Rows that older builds saved, and two copies of the server at once, weren't tried.

### For the owner to decide
Each of these was seen, and could hurt a user. README.md or NOTES.md allows all but the last two.
1. **A resent undo can destroy newer work.** Ann undoes with `Idempotency-Key: K`, and then saves the
   room with a gold key. The same undo arrives again with `K`, gets 200, and takes that save away for
   good. Likewise, a resent edit with its old key brings back a slip that she had undone. Should
   these two routes honor the key?
2. **One slip can lose a published world, and undo doesn't bring it back.** Ann publishes Castle,
   goes on changing its draft's doors, and then saves Hall without its key. Castle is unpublished
   without her being asked. Undo gives the key back, but `GET /published/:id` is 404, and the doors
   that were published are kept nowhere. Should such an edit ask first?
3. **A refused undo shows the leader what a room had while it was private.** Ann renames a private
   room, gives it a key and shares it, and Bo publishes a world that needs the key. Her undo gets 409
   `would_spoil`, and `GET /refused-edits` then has the room's private name and things. She isn't
   told, and the club has never seen them. Is that within rule 6?
4. **A leader can read and change a child's private work,** by replacing her token and using it.
5. **A friend can put any words in my world.** Ann renames her shared room "Bo smells", and Bo's
   published walkthrough now starts there. If she adds a key between his seeing a plan and agreeing
   to it, his copy of the room gets that key too, though he wasn't shown it.
6. **A friend can delete a room that my draft needs.** Its check and its repair then get 409
   `room_unavailable`, and what the room held can't be got back.
7. **Turkish capitals don't match.** With `İnci` in a room and `inci` on a door, the hint says "This
   world has no inci key". So it does for `IŞIK` and `ışık`. That's Unicode's default rule, but
   README.md says only that case is ignored. Will any club write in Turkish?
8. **A long wait can end in 503, where README.md promises 429 `busy`.** A child sends two edits of
   rooms that are in 500 of the largest worlds, and a leader then sends several `POST /rooms`. The
   leader's second got 503 "it can't be done now" after 30 s, and changed nothing. That's the server
   library's time limit, so it isn't counted as a bug.

### What the proofs leave out
With all of these slips made in a scratch copy, `stet prove` still passed. The tests weren't run on
it. README.md now says that each of these jobs is only tested.
- Every check and every undo gets 404.
- A repair ignores the `plan` that was sent, a `plan` goes only by the number of its changes, and
  the child is shown no changes.
- Each room of a loaded world gets the first room's things.
- An edit's `unpublished` is always empty.

## 2027-01-07, a second review, at 52ee221
**No bug was found.** This looked where the review above didn't, on built servers with Postgres:
- One database, filled in turn by the builds at 3563faa, 865ade3 and 9a042d7 and then by this one,
  with 3,199 worlds of drawn odd names. All 1,836 published worlds still showed a walkthrough. Old
  rooms could be saved again, edited and undone, and old drafts repaired. An old `Idempotency-Key`
  still got its first reply, and the build from before undo then refused to start.
- Two copies of the server, with 16 callers racing across them, and no 5xx. Of ten undos, repairs or
  keyed `POST /rooms` at once, one took effect, 60 times each. A world always showed while the other
  copy published it again, and a replaced token stopped working on both.
- Connections to the database cut at random in 667 each of edits, undos and repairs. Each was saved
  whole or not at all, with the right step to undo, and no retry made a second copy. With the
  database away, requests got 503, though `/healthz` still said `ok`.
- The largest worlds in the oldest rows, with seven kinds of name that aren't ASCII. A plan took
  about 2 s. Editing a room in 500 of them, with curled apostrophes in its keys, took 27 s.
- Up to 999 members of one club at once, odd idempotency keys on a repair, paging while rooms are
  deleted, and hints for doors in a circle or from a room to itself.

### For the owner to decide
Each of these was seen, and could hurt a user. They're numbered on from the list above.

9. **One busy club can hold up another that calls from the same address,** though README.md says that
   its slow requests don't. A child edits a room that's in 500 of the largest worlds, and 250
   clubmates each save a room of their own meanwhile. In another club, saving a room or publishing a
   one-room world then waited 14 s, and not 0.1 s. It began between 150 and 200 children. With 400
   asking for the slowest plan, the other club waited 29 s. With 600 opening a large published world,
   even its checks waited 5 s, in two runs of two. It always got 200 in the end. With 250 saves or
   400 plans, it waited at most 0.2 s if it called from another address. That's the server library's
   way of holding off callers, so it isn't counted as a bug. The tests' floods have only 40 requests.
   Will clubs share an address, as at one school or through the platform's own server?
10. **A resent publish shows the club newer, private work.** Ann publishes with
    `Idempotency-Key: K`, and her leader unpublishes the world. She adds her private room "My diary"
    to the draft, with no door to it. The first request arrives again with `K`, and gets 200. The
    world is back, and Bo can read that room's name and things. NOTES.md says that edits and undos
    are run again, but not that publishing is. Should it honor the key?
11. **A leader can't make an unpublishing last, so a friend can keep my room on show.** Bo publishes a
    world with Ann's shared room, and her unsharing gets 409 `in_use`. The leader unpublishes it, Bo
    publishes it again before Ann asks, and she gets `in_use` again. The leader's own unsharing or
    deleting of the room gets 404. Should a leader be able to keep a world down?
12. **A repair uses up the undo of a slip, without a word.** Hall has the red, gold and tin keys and
    7 stars, and Ann saves it empty by mistake. Her world's plan says "Put the red key in Hall.", and
    she agrees. Undo now gives the empty Hall, and the other keys and the stars are gone for good.
    That's the ticket's rule. Should a plan warn her, or offer the undo first?
