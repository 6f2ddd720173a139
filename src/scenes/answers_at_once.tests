// Many answers to one proposal, sent at the same time.
import random
import tasks
import server/scenarios { Reply, TestClient }
import /src/core/samples { plain }
import /src/main { with_server }
import /src/orders
import ./helpers/inputs { service_steps }
import ./helpers/requests {
  add_member, admin, answer, leave, post_pipeline, propose, proposed_pipelines, put_pipeline,
  shown_answers,
}
import ./helpers/timing { timed }

with main

// Each of these members has a run in the proposal 1. The nth has the account n + 2 and the pipeline
// n + 1.
fn add_owners_of_runs(count: Size) -> List<TestClient> {
  owners = List.filled_by(count, n => add_member("member {n}"))
  for n, owner in owners {
    _ = post_pipeline(owner, "p{n}", plain(service_steps("p{n}")))
  }

  expect propose(owners[0]).int_at("runs.size") == count
  owners
}

fn standing_in(proposal: Reply) -> orders.Standing {
  orders.Standing { status: proposal.text_at("status"), answers: shown_answers(proposal) }
}

fn outcome_of(reply: Reply) -> orders.Outcome {
  match reply.status() {
    200 => :shown(standing_in(reply))
    409 => :refused(409, reply.text_at("code"))
    else => :refused(reply.status(), "")
  }
}

// Every owner answers, and a few answer twice. Some have edited their runs first.
test "answers sent at once end as in some order, and take about as long as one after another" (
  seed: u32,
) {
  set_time_limit(5m)
  with_server(() => {
    var rng = random.new(seed)
    count = 2 + rng.below(19)
    owners = add_owners_of_runs(count + 1)
    (left, one_answer) = timed(() => leave(owners[count]))
    var edited = Set<Int>()
    for n in 0..count {
      if rng.below(6) != 0 { continue }
      expect put_pipeline(owners[n], n + 1, 1, "p{n}", []).status() == 200
      edited.add(n + 2)
    }

    sent = List.filled_by(count + 3, at => {
      verb = match rng.below(30) {
        0 => "decline"
        1..=12 => "agree"
        else => "leave"
      }

      (if at < count { at } else { rng.below(count) }, verb)
    })

    answers = tasks.map(sent, ((n, verb)) => {
      (reply, time) = timed(() => answer(owners[n], 1, verb))
      expect reply.status() < 500 and time <= one_answer * 2 * sent.size
      orders.Answer { owner_id: n + 2, verb, outcome: outcome_of(reply) }
    })

    after = standing_in(admin().get("/proposals/1"))
    expect orders.fit_some_order(standing_in(left), answers, after, edited)
  })
}

test "answers that wait their turn are each done once, however often they're sent with one key" {
  with_server(() => {
    owners = add_owners_of_runs(6).map(owner => owner.with_header("idempotency-key", "k"))
    replies = tasks.map_index(8, i => leave(owners[i / 2]))
    expect replies.all(reply => reply.status() == 200)
    expect replies.chunks(2).all(twins => twins[0].body == twins[1].body)
    expect proposed_pipelines(admin().get("/proposals/1")) == [5, 6]
  })
}
