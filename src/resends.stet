// Does a publish, an edit, an undo or a repair only once for each Idempotency-Key. Other routes
// leave that to the server library, whose rules don't suit these four. They differ like this:
//
//   Route       Its key is from  It keeps                   A repeat gets
//   publish     `key`            nothing but the key        the world as it's published now
//   edit, undo  `key`            its reply, or would_spoil  the first reply
//   repair      `repair_key`     its `copies`               those, and a check's walkthrough
//
// A repair also loads its draft before it looks at its key, so a repeat is refused as a check is.
//
// Keys outlast a deploy, so don't change whose they are, what's compared or how it's kept.
import error
import json { Json }
import server/db { Tx }
import server/http { Attempt }
import server/rate
import server/repeats
import ./access { Member, Seat }

// A route's `key` option. It has the library pass the header by, so that the handler can honor it.
pub const by_handler: repeats.Use = :ignored

// The request's key, if it has one. A repeat has to have the same path and an equal `body`.
pub fn key<T: Json>(me: Member, request: http.Request, body: T) -> repeats.Key? {
  text = try request.header("idempotency-key")
  if text == "" {
    fail error.bad_request("An Idempotency-Key can't be empty.", code: "odd_key")
  }

  repeats.key(request, "{me.id} {request.route()}", text, body)
}

// Unlike `key`, this takes an empty key as any other, and saves a key without its route's name.
pub fn repair_key<T: Json>(me: Member, request: http.Request, body: T) -> repeats.Key? {
  repeats.key(request, "{me.id}", try request.header("idempotency-key"), body)
}

pub type Outcome<R> = first(R) | repeat(kept: Text)

// Makes the change unless it's a repeat, and saves what `keep` picks from its result under the key.
// If that's none, or the request fails, the key stays unused.
//
// It's inline so that a handler's claims can say when `change` is run.
pub inline fn once<R: Owned>(
  edit tx: Tx,
  sent: repeats.Key?,
  change: fn(edit Tx) -> R fails error.Error,
  keep: fn(R) -> Text?,
) -> Outcome<R> {
  if find_kept(edit tx, sent) is some(kept) { return :repeat(kept) }
  done = change(edit tx)
  if keep(done) is some(text) { tx.remember(text) }
  :first(done)
}

fn find_kept(edit tx: Tx, sent: repeats.Key?) -> Text? {
  match tx.claim_key(sent) {
    :first | :lapsed => none
    :same(kept) => kept.text()
    :different(_) => fail error.conflict("That key was for another request.", code: "key_reused")
    :running => fail repeats.still_running()
    :unsettled => fail repeats.unsettled()
  }
}

// `once` for a change whose repeat gets the first reply, even if that was its one saved `refusal`.
// The library's own keys would let a different request use the key of one that was refused.
pub inline fn once_with_same_reply<R: Json + Owned>(
  edit tx: Tx,
  sent: repeats.Key?,
  refusal: error.Error,
  change: fn(edit Tx) -> Attempt<R> fails error.Error,
) -> Attempt<http.Response> {
  kept = match once(edit tx, sent, same => json_or_code(change(edit same)), keep: text => text) {
    :first(text) | :repeat(text) => text
  }

  if kept == refusal.client_code() { :refused(refusal) } else { :passed(http.json(200, kept)) }
}

fn json_or_code<R: Json>(attempt: Attempt<R>) -> Text {
  match attempt {
    :passed(reply) => json.encode(reply)
    :refused(why) => why.client_code()
  }
}

// Each is stored for a day. The burst is enough for a member to fill all of their quotas at once.
const idempotency_keys = rate.Rate { name: "idempotency_keys", n: 1, per: 1s, burst: 6000 }

// For a write to any route. Fails with 429 if it has a key, and its member has sent too many.
pub fn ration_keys(seat: Seat, request: http.Request) {
  if request.header("idempotency-key") is not none { rate.enforce(idempotency_keys, "{seat.id}") }
}
