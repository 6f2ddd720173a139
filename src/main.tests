// Long histories of requests, in which the whole server is compared with a plain model. The tests
// of each subject are in scenes/, and the helpers that they share are in scenes/helpers/.
import server/scenarios { TestClient }
import ./history
import ./scenes/helpers/requests { add_member, admin }

with main

fn four_clients() -> List<TestClient> {
  [admin(), add_member("ann"), add_member("bo"), add_member("cy")]
}

test "the server agrees with a plain catalog after each request of a history" (seed: u32) {
  set_time_limit(5m)
  with_server(() => _ = history.check_history(four_clients(), seed, 90))
}

// This also shows that the histories above can reach each outcome.
test "the server agrees with a plain catalog through a history that has every outcome" {
  set_time_limit(5m)
  with_server(() => {
    seen = history.check_history(four_clients(), 12, 450)
    expect seen.keys().sorted() == [
      "answer 403",
      "answer 409",
      "applied 200",
      "breaks 409",
      "closed preview 409",
      "declined 200",
      "delete 204",
      "delete 403",
      "delete proposal 204",
      "delete proposal 403",
      "dissolve 204",
      "dissolve 403",
      "edit 200",
      "edit 400",
      "edit 403",
      "edit 409",
      "left declined 200",
      "left fewer parameters",
      "left open 200",
      "open 200",
      "other run changed",
      "own run changed",
      "preview 200",
      "preview 409",
      "propose 201",
      "propose 400",
      "propose 409",
      "revise 201",
      "revise 400",
      "revise 409",
      "revision answer 403",
      "revision answer 409",
      "revision applied 200",
      "revision declined 200",
      "revision left 409",
      "revision open 200",
      "several at once",
      "staff delete proposal 204",
      "stale revision",
    ]
  })
}
