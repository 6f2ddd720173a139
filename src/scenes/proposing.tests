// Proposing an extraction.
import json
import sql
import tasks
import server/db { Db }
import server/scenarios { Reply }
import server/test_db
import /src/core/samples { fetch_and_build, plain, step, use }
import /src/core/templates { Template }
import /src/drafts { Request }
import /src/main { with_server }
import ./helpers/inputs { build, deeper, fetch }
import ./helpers/requests {
  add_member, add_pipeline, add_user, agree, post_pipeline, propose, proposed_pipelines,
  put_pipeline, revise, selection, version_at,
}
import ./helpers/teams { Team, with_team }
import ./helpers/timing { timed }

with main

test "a proposal shows the template, each run's arguments and who has to agree" {
  with_team(:similar_runs, team => {
    proposal = propose(team.cy)
    expect proposal.status() == 201 and proposal.text_at("status") == "open"
    expect json.decode<Template>(proposal.json_at("template")) == fetch_and_build()
    expect proposed_pipelines(proposal) == [1, 2]
    expect proposal.json_at("runs.0.steps.1") == `{"name":"build","arguments":{"target":"web"}}`
    expect proposal.json_at("owners")
      == `[{"owner_id":2,"answer":"waiting"},{"owner_id":3,"answer":"waiting"}]`
    expect team.bo.get("/proposals/1").body == proposal.body
    expect team.ann.get("/pipelines/1").int_at("version") == 1
  })
}

// The names of the members of the reply's JSON, in order.
fn member_names(reply: Reply) -> Text {
  json.decode<Map<Text, json.RawJson>>(reply.body).keys().join(" ")
}

test "a proposal shows just the members that its kind and status call for" {
  with_team(:three_runs, team => {
    common = "id kind proposer_id name status is_partial"
    expect member_names(propose(team.ann)) == "{common} owners template runs"
    for owner in [team.ann, team.bo] { _ = agree(owner) }
    expect member_names(agree(team.cy)) == "{common} template_id owners template runs"

    revision = revise(team.cy, deeper)
    expect member_names(revision) == "{common} template_id owners steps runs"
    expect revision.json_at("runs") == "[]"

    again = propose(team.ann)
    expect again.status() == 400 and again.text_at("code") == "includes_template"
  })
}

test "an engineer can widen or narrow the search" {
  with_team(:similar_runs, team => {
    ann = team.ann
    loose = Request { ..selection(), max_differences: 4 }
    expect proposed_pipelines(propose(ann, loose)) == [1, 2, 3]
    expect proposed_pipelines(propose(ann, Request { ..loose, pipelines: [3] })) == [1, 3]
    expect propose(ann, Request { ..loose, pipelines: [] }).text_at("code") == "no_counterparts"
    expect propose(ann, Request { ..loose, max_differences: 0 }).status() == 409
  })
}

test "a proposal that's sent again with its key is made once, and isn't searched for again" {
  with_team(:similar_runs, team => {
    ann = team.ann.with_header("idempotency-key", "k")
    expect propose(ann, selection(9)).status() == 404

    twins = tasks.map_index(2, _ => propose(ann))
    expect twins[0].status() == 201 and twins[1].body == twins[0].body
    expect team.bo.delete("/pipelines/2").status() == 204
    expect propose(ann).body == twins[0].body
    expect ann.get("/proposals").int_at("items.size") == 1
  })
}

test "a selection has to be a run of a pipeline" {
  with_team(:similar_runs, team => {
    ann = team.ann
    expect propose(ann, selection(9)).status() == 404
    expect propose(ann, selection(1, "get")).text_at("code") == "no_such_step"
    expect propose(ann, selection(1, "pack")).text_at("code") == "backward"
  })
}

// ## Beside edits

// Runs `work` while `edit_nth` is called five times a second. Returns its reply and its time.
fn beside_edits(edit_nth: concurrent fn(Int), work: fn() -> Reply) -> (Reply, Duration) {
  raced = tasks.race(
    () => timed(work),
    () => {
      var n = 0
      while tasks.sleep(200ms) == :woke {
        tasks.uncanceled(1m, () => edit_nth(n))
        n += 1
      }
    },
  )

  raced.0
}

// Bo's part in the template 1, which has the open revision 2.
type Churn = saving | changing_uses | adding | deleting | agreeing_and_saving

fn Team.churn(self, kind: Churn, n: Int) {
  (shared, spare) = ([use(1, ["a", "b"])], 3 + n)
  if kind == :agreeing_and_saving { expect agree(@bo, 2).status() == 200 }
  reply = match kind {
    :saving | :agreeing_and_saving => put_pipeline(@bo, 2, 2 + n, "api", shared)
    :changing_uses => put_pipeline(@bo, 2, 2 + n, "api", if n % 2 == 0 { [] } else { shared })
    :adding => post_pipeline(@bo, "new {n}", shared)
    :deleting => @bo.delete("/pipelines/{spare}")
  }

  expect reply.status() < 300
}

test "no kind of edit makes proposing fail, or take twice as long" {
  set_time_limit(5m)
  (kind, run_count) = (each(Churn.all), each(2, 120))
  with_team(:shared_template, team => {
    _ = revise(team.cy, [fetch, build])
    for n in 0..30 { _ = add_user(team.bo, "spare {n}") }
    ids = List.filled_by(120, n => {
      add_pipeline(team.cy, "p{n}", ["s lint x={if n < run_count { 0 } else { n }}"])
    })

    request = Request { ..selection(ids[0], "s", "s"), max_differences: 0 }
    (quiet, alone) = timed(() => propose(team.cy, request))
    (reply, time) = beside_edits(n => team.churn(kind, n), () => propose(team.cy, request))
    expect reply.status() == 201 and time <= alone * 2
    expect reply.json_at("runs") == quiet.json_at("runs") and reply.int_at("runs.size") == run_count
  })
}

// In a scene a proposal is stored too quickly for an edit to land in the middle, as one does in the
// second that the largest takes. So this holds a transaction open, and gives it only one try.
test "no kind of edit spoils an unrelated proposal's storing, answer or leaving, by overlapping it" {
  kind = each(Churn.all)
  statement: sql.Statement = match each("storing", "answer", "leaving") {
    "storing" => "insert into proposal_run values (3, 2, 99, '[]')"
    "answer" => "update proposal_owner set answer = 'agreed' where (proposal_id, owner_id) = (3, 4)"
    else => "update proposal set body = body where id = 3"
  }

  with_team(:shared_template, team => {
    _ = revise(team.cy, [fetch, build])
    _ = add_user(team.bo, "spare")
    _ = propose(team.cy, selection(add_pipeline(team.cy, "docs", ["a lint", "b lint"]), "a", "a"))
    with db.Pool = db.new_pool(), Db = test_db.of_scene() {
      db.transaction_no_retry(tx => {
        expect tx.execute_and_count(statement) == 1
        team.churn(kind, 0)
      })
    }
  })
}

// The first pipeline is always edited ahead of the last, which is searched much later.
test "a proposal's runs are those of one moment, though they're edited during the search" {
  with_server(() => {
    ann = add_member("ann")
    for n in 0..120 { _ = add_pipeline(ann, "p{n}", ["s lint turn=0"]) }
    (reply, _) = beside_edits(
      n => for id in [1, 120] {
        edited = plain([step("s lint turn={n + 1}")])
        expect put_pipeline(ann, id, n + 1, "p{id - 1}", edited).status() == 200
      },
      () => {
        _ = tasks.sleep(1s)
        propose(ann, selection(1, "s", "s"))
      },
    )

    turns = [0, 119].map(at => reply.text_at("runs.{at}.steps.0.arguments.turn").to_int() else 0)
    expect turns[1] > 0 and 0 <= turns[0] - turns[1] <= 1
    expect version_at(ann, "/pipelines/120") > turns[0] + 1
  })
}
