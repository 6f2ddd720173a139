// Routes for a change that may have to wait for another. It waits outside its transaction, where it
// holds no locks and none of the database's few connections, and then starts again from the top.
import backoff
import error
import json
import type_parts
import server/db { Tx }
import server/http { Input }
import server/marks
import server/repeats
import server/row_ids { Searchable }
import server/verbs { Caller, Outcome }

// A handler fails with this if another change has locked a row that it needs.
pub fn busy() -> error.Error {
  error.unavailable("another change has locked its rows", code: "busy")
}

fn is_busy(failure: error.Error) -> Bool { failure.code == "busy" }

// Like `router.change`, but it's tried again for as long as it's `busy` and the route has time.
pub inline fn change<W: Caller<Text>, A: record of Input, O: Searchable + Outcome of db.Recorded>(
  edit router: http.Router<Text>,
  route: Route<W, A>,
  handler: pure fn(W, edit Tx, ..A) -> O fails error.Error | json.Error allowing marks.InTx,
) {
  from handler

  router.writes(route.planned, call => {
    key = repeats.key_sent(call)
    until_free(() => {
      verbs.change_once<http.Router<Text>, W, A, O>(call, key, :optional, (caller, tx) => {
        handler(caller, edit tx, ..call.inputs<A>())
      })
    })
  })
}

fn until_free(attempt: fn() -> http.Response fails error.Error | json.Error) -> http.Response {
  var pauses = backoff.Backoff.new(Int.max_value(), first_delay: 5ms, max_delay: 100ms)
  loop {
    return attempt() catch error.Error(failure) {
      if is_busy(failure) and pauses.wait() { continue }
      fail failure
    }
  }
}

// A method and a path, which are checked against the handler as any other route's are.
pub type Route<W: Caller<Text>, A> { planned: read http.Planned<http.Writes, W.By> }

pub Route<W: Caller<Text>, A: record of Input> is FromLiteral<()> {
  fn plan(pieces: [Str], _known: [type_parts.Nothing?]) -> http.Planned<http.Writes, W.By>
      fails type_parts.Refused {
    http.plan<http.Writes, Text, W.By>(pieces[0], W.checks, http.taken_by<A>, role: W.role)
  }

  fn fill(plan: http.Planned<http.Writes, W.By>, .._holes: ()) -> Route<W, A> {
    Route { planned: plan }
  }
}
