// Routes for a change that may meet another's locks. It waits outside its transaction, where it
// holds no locks and none of the database's few connections, and then starts again from the top.
import backoff
import error
import json
import tasks
import type_parts
import server/db { Tx }
import server/http { Input }
import server/marks
import server/repeats
import server/row_ids { Searchable }
import server/verbs { Caller, Outcome }

// How long a rewrite may hold up an edit. That leaves half a second of the 2 s in NOTES.md for the
// edits that then have to catch up.
pub const max_for_edits = 1500ms

// A handler fails with this if another change has locked a row that it needs.
pub fn busy() -> error.Error {
  error.unavailable("another change has locked its rows", code: "busy")
}

// Like `router.change`, but it's tried again while it's `busy`, until it has waited for `patience`
// or the route is out of time.
pub inline fn change<W: Caller<Text>, A: record of Input, O: Searchable + Outcome of db.Recorded>(
  edit router: http.Router<Text>,
  route: Route<W, A>,
  handler: pure fn(W, edit Tx, ..A) -> O fails error.Error | json.Error allowing marks.InTx,
  patience: Duration = 5m,
) {
  from handler

  router.writes(route.planned, call => {
    key = repeats.key_sent(call)
    until_free(patience, () => {
      verbs.change_once<http.Router<Text>, W, A, O>(call, key, :optional, (caller, tx) => {
        // It's also busy if it runs into a lock that the handler didn't try for, as on a unique
        // name. That wait holds a connection, so it's short: long enough for an ordinary edit to
        // commit, and within the half second that `max_for_edits` leaves.
        tx.execute("set local lock_timeout = '250ms'")
        handler(caller, edit tx, ..call.inputs<A>())
      })
    })
  })
}

type Attempt = fn() -> http.Response fails error.Error | json.Error

// A try can also be held up inside server/db, where those that conflict queue behind a rewrite
// that's run again. So the later tries have a deadline. The first doesn't, as it may just be slow.
fn until_free(patience: Duration, attempt: Attempt) -> http.Response {
  deadline = Clock.monotonic() + patience
  if unless_busy(attempt) is some(response) { return response }

  var pauses = backoff.Backoff.new(Int.max_value(), first_delay: 5ms, max_delay: 100ms)
  tasks.limit_waits(deadline - Clock.monotonic(), () => {
    while pauses.wait() {
      if unless_busy(attempt) is some(response) { return response }
    }

    fail busy()
  })
}

const lock_timed_out: Str = "55P03"  // as Postgres puts it

fn unless_busy(attempt: Attempt) -> http.Response? {
  attempt() catch error.Error(failure) {
    if failure.had_no_effect() and ["busy", lock_timed_out].has(failure.code) { return none }
    fail failure
  }
}

// A method and a path, which are checked against the handler as any other route's are.
pub type Route<W: Caller<Text>, A> { planned: read http.Planned<http.Writes, W.By> }

pub Route<W: Caller<Text>, A: record of Input> is FromLiteral<()> {
  fn plan(pieces: [Str], _known: [type_parts.Nothing?]) -> http.Planned<http.Writes, W.By>
      fails type_parts.Refused {
    http.plan<http.Writes, Text, W.By>(pieces[0], W.checks, http.taken_by<A>, role: W.role)
  }

  fn fill(plan: http.Planned<http.Writes, W.By>, .._holes: ()) -> Route<W, A> {
    Route { planned: plan }
  }
}
