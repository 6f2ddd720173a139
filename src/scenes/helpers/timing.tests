// Sends two requests at once, and times one.
import tasks
import server/scenarios { Reply }

// Starts `second` `lag` after `first`, or before it if that's negative. Returns their two results.
pub fn overlap<T>(
  first: concurrent fn() -> T,
  second: concurrent fn() -> T,
  lag: Duration = 0s,
) -> List<T> {
  tasks.map_index(2, i => {
    delay = if i == 0 { 0s - lag } else { lag }
    if delay > 0s { _ = tasks.sleep(delay) }
    if i == 0 { first() } else { second() }
  })
}

// The same, and the test is run again with the server's tasks in other orders.
pub fn race<T>(
  first: concurrent fn() -> T,
  second: concurrent fn() -> T,
  lag: Duration = 0s,
) -> List<T> {
  simulate(only: [], () => overlap(first, second, lag))
}

// Returns the reply, and how long it took.
pub fn timed(request: fn() -> Reply) -> (Reply, Duration) {
  start = Clock.monotonic()
  reply = request()
  (reply, Clock.monotonic() - start)
}
