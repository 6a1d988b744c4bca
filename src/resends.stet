// Tells a resent request from a new one by its Idempotency-Key, for the routes whose repeats don't
// go by the server library's own rules.
import error
import json { Json }
import server/db { Tx }
import server/http
import server/repeats
import ./access { Member }

// If this is a repeat, returns what `tx.remember` was given the first time. Otherwise the handler
// has to call that once it has made its change. If it doesn't, or fails, the key stays unused.
pub fn find_kept<T: Json>(edit tx: Tx, me: Member, request: http.Request, body: T) -> Text? {
  sent = request.header("idempotency-key")
  if sent == "" {
    fail error.bad_request("An Idempotency-Key can't be empty.", code: "odd_key")
  }

  key = sent.map(text => repeats.key(request, "{me.id} {request.route()}", text, body))
  match tx.claim_key(key) {
    :first | :lapsed => none
    :same(kept) => kept.text()
    :different(_) => fail error.conflict("That key was for another request.", code: "key_reused")
    :running => fail repeats.still_running()
    :unsettled => fail repeats.unsettled()
  }
}
