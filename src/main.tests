// These tests run the real server beside an empty database, on a simulated network and clock.
import random
import sql
import tasks
import server/scenarios { Reply, TestClient }
import ./core/samples { plain, step, use }
import ./history
import ./orders
import ./scenes/helpers/inputs { build, fetch, service_steps }
import ./scenes/helpers/requests {
  add_member, add_user, admin, agree, agree_to_apply, answer, decline, entries_of, leave,
  member_with_id, post_pipeline, propose, proposed_pipelines, put_pipeline, revise, selection,
  version_at, waits_for,
}
import ./scenes/helpers/statements { broken_rule }
import ./scenes/helpers/teams { Team, with_team }
import ./scenes/helpers/timing { timed }

with main

// ## Many answers at once

// Each of these members has a run in the proposal 1. The nth has the account n + 2 and the pipeline
// n + 1.
fn add_owners_of_runs(count: Size) -> List<TestClient> {
  owners = List.filled_by(count, n => add_member("member {n}"))
  for n, owner in owners {
    _ = post_pipeline(owner, "p{n}", plain(service_steps("p{n}")))
  }

  expect propose(owners[0]).int_at("runs.size") == count
  owners
}

fn standing_in(proposal: Reply) -> orders.Standing {
  orders.Standing { status: proposal.text_at("status"), answers: history.shown_answers(proposal) }
}

fn outcome_of(reply: Reply) -> orders.Outcome {
  match reply.status() {
    200 => :shown(standing_in(reply))
    409 => :refused(409, reply.text_at("code"))
    else => :refused(reply.status(), "")
  }
}

// Every owner answers, and a few answer twice. Some have edited their runs first.
test "answers sent at once end as in some order, and take about as long as one after another" (
  seed: u32,
) {
  set_time_limit(5m)
  with_server(() => {
    var rng = random.new(seed)
    count = 2 + rng.below(19)
    owners = add_owners_of_runs(count + 1)
    (left, one_answer) = timed(() => leave(owners[count]))
    var edited = Set<Int>()
    for n in 0..count {
      if rng.below(6) != 0 { continue }
      expect put_pipeline(owners[n], n + 1, 1, "p{n}", []).status() == 200
      edited.add(n + 2)
    }

    sent = List.filled_by(count + 3, at => {
      verb = match rng.below(30) {
        0 => "decline"
        1..=12 => "agree"
        else => "leave"
      }

      (if at < count { at } else { rng.below(count) }, verb)
    })

    answers = tasks.map(sent, ((n, verb)) => {
      (reply, time) = timed(() => answer(owners[n], 1, verb))
      expect reply.status() < 500 and time <= one_answer * 2 * sent.size
      orders.Answer { owner_id: n + 2, verb, outcome: outcome_of(reply) }
    })

    after = standing_in(admin().get("/proposals/1"))
    expect orders.fit_some_order(standing_in(left), answers, after, edited)
  })
}

test "answers that wait their turn are each done once, however often they're sent with one key" {
  with_server(() => {
    owners = add_owners_of_runs(6).map(owner => owner.with_header("idempotency-key", "k"))
    replies = tasks.map_index(8, i => leave(owners[i / 2]))
    expect replies.all(reply => reply.status() == 200)
    expect replies.chunks(2).all(twins => twins[0].body == twins[1].body)
    expect proposed_pipelines(admin().get("/proposals/1")) == [5, 6]
  })
}

// ## Edits beside a long rewrite

type Rewrite = extraction | revision | dissolving

// Twenty owners have the pipelines 3 to 502 in turn, so that rewriting them takes several seconds.
// Each of those also uses the template 1, and so does the one that's `unrelated`, which is the
// second owner's and isn't rewritten. They've all agreed to that template's revision 2. `start` is
// the request by which the first owner sets off the rewrite.
data Crowd { owners: List<TestClient>, unrelated: Int, start: (Text, Text) }

fn Team.gather_crowd(self, rewrite: Rewrite) -> Crowd {
  owners = List.filled_by(20, n => add_member("member {n}"))
  written = [use(1, ["a", "b"]), :step(step("s lint"))]
  for n in 0..500 { _ = post_pipeline(owners[n % 20], "p{n}", written) }
  unrelated = add_user(owners[1], "unrelated")
  _ = revise(@cy, [fetch, build])
  var id = propose(owners[0], selection(3, "s", "s")).int_at("id")
  if rewrite != :extraction { agree_to_apply(id, owners) }
  if rewrite == :revision {
    id = revise(@cy, [`{"was": 0, "name": "s", "action": "vet", "settings": {}}`], 1, 2)
      .int_at("id")
  }

  for owner in owners { expect agree(owner, 2).status() == 200 }
  if rewrite == :dissolving {
    return Crowd { owners, unrelated, start: ("DELETE", "/templates/2") }
  }

  for owner in owners[1..] { expect agree(owner, id).status() == 200 }
  Crowd { owners, unrelated, start: ("POST", "/proposals/{id}/agree") }
}

fn Crowd.send_start(self, n: Size) -> Reply { @owners[n].call(@start.0, @start.1, "") }

fn in_time(request: fn() -> Reply) -> Reply {
  (reply, time) = timed(request)
  expect time <= 2s
  reply
}

// Runs `meanwhile` once the rewrite has reached each owner's first pipeline. Returns its status.
fn Crowd.during_rewrite(self, meanwhile: fn()) -> Int {
  (_, (reply, time)) = tasks.all(
    () => {
      _ = tasks.sleep(700ms)
      meanwhile()
    },
    () => timed(() => @send_start(0)),
  )

  expect time > 3s
  reply.status()
}

test "an edit or deletion of a pipeline that's still being rewritten gets 503, and changes nothing" {
  set_time_limit(5m)
  rewrite = each(Rewrite.all)
  with_team(:shared_template, team => {
    crowd = team.gather_crowd(rewrite)
    (version, written) = (version_at(team.cy, "/pipelines/3"), entries_of(team.cy, 3))
    status = crowd.during_rewrite(() => _ = tasks.map_index(40, i => {
      (owner, id) = (crowd.owners[i % 20], 3 + i % 20)
      if i >= 20 {
        _ = tasks.sleep(100ms)
        expect in_time(() => owner.get("/pipelines/{id}")).int_at("version") == version
      } else if i % 2 == 0 {
        expect in_time(() => put_pipeline(owner, id, version, "edited {id}", written)).status()
          == 503
      } else {
        expect in_time(() => owner.delete("/pipelines/{id}")).status() == 503
      }
    }))

    expect status < 300 and crowd.owners.all(owner => waits_for(owner) == [2])
    for n in 0..20 {
      shown = team.cy.get("/pipelines/{3 + n}")
      expect (shown.text_at("name"), shown.int_at("version")) == ("p{n}", version + 1)
    }
  })
}

// Whatever else waits for the rewrite mustn't take the connections that these need.
test "a pipeline that isn't being rewritten is read, edited and deleted meanwhile" {
  set_time_limit(5m)
  rewrite = each(Rewrite.all)
  with_team(:shared_template, team => {
    crowd = team.gather_crowd(rewrite)
    (owner, id) = (crowd.owners[1], crowd.unrelated)
    _ = crowd.during_rewrite(() => _ = tasks.map_index(21, i => {
      if i < 20 {
        expect crowd.send_start(if rewrite == :dissolving { 0 } else { i }).status() < 500
        return
      }

      _ = tasks.sleep(200ms)
      written = [use(1, ["a", "b"])]
      expect in_time(() => owner.get("/pipelines/{id}")).status() == 200
      expect in_time(() => put_pipeline(owner, id, 1, "edited", written)).status() == 200
      expect in_time(() => post_pipeline(owner, "new", written)).status() == 201
      expect in_time(() => owner.delete("/pipelines/{id}")).status() == 204
    }))

    expect version_at(owner, "/pipelines/502") == if rewrite == :extraction { 2 } else { 3 }
  })
}

// ## What an older build stored

// These are the rows of the build before revisions. Ann's web and Bo's api share the template 1,
// and the proposal 2 is open, over Cy's two pipelines.
const older_rows: Sql = `
  insert into account (name, role) values ('ann', 'member'), ('bo', 'member'), ('cy', 'member');
  insert into template (owner_id, name, body) values (2, 'fetch and build', '{"steps": [
    {"name": "fetch", "action": "git", "settings": {"depth": {"fixed": "1"}}},
    {"name": "build", "action": "make", "settings": {"target": "parameter",
      "in": {"inner": {"position": 0, "output": "tree"}}, "registry": {"fixed": "old"}}}]}');
  with uses as (insert into template_use values (1, 1), (2, 1))
  insert into pipeline (owner_id, name, version, entries) values
    (2, 'web', 2, '[{"type": "use", "template_id": 1, "steps": [
        {"name": "fetch", "arguments": {}}, {"name": "build", "arguments": {"target": "web"}}]},
      {"type": "step", "name": "ship", "action": "push",
        "settings": {"image": {"step": "build", "output": "digest"}}}]'),
    (3, 'api', 2, '[{"type": "use", "template_id": 1, "steps": [
        {"name": "get", "arguments": {}}, {"name": "compile", "arguments": {"target": "api"}}]},
      {"type": "step", "name": "scan", "action": "audit", "settings": {}}]'),
    (4, 'docs', 1, '[{"type": "step", "name": "a", "action": "lint", "settings": {}}]'),
    (4, 'blog', 1, '[{"type": "step", "name": "b", "action": "lint", "settings": {}}]');
  insert into proposal (proposer_id, name, status, is_partial, body, template_id)
    select 2, name, 'applied', false, body, id from template;
  insert into proposal_run select 1, id - 1, id, entries -> 0 -> 'steps' from pipeline where id < 3;
  insert into proposal (proposer_id, name, is_partial, body)
    values (4, 'lint', false, '{"steps": [{"name": "a", "action": "lint", "settings": {}}]}');
  insert into proposal_run values
    (2, 0, 3, '[{"name": "a", "arguments": {}}]'), (2, 1, 4, '[{"name": "b", "arguments": {}}]');
  insert into proposal_owner values (1, 2, 'agreed'), (1, 3, 'agreed'), (2, 4, 'waiting')
  `

// The rows go in once their tables exist, and before the rules that refuse a ready-made proposal.
fn with_older_catalog(rows: Sql, scene: fn(Team)) {
  with_old_rows(database.create_proposal, rows, () => scene(Team {
    ann: member_with_id("ann", 2),
    bo: member_with_id("bo", 3),
    cy: member_with_id("cy", 4),
  }))
}

test "an older build's template is at version 1, and its proposals are extractions" {
  with_older_catalog(older_rows, team => {
    expect team.cy.get("/templates/1").int_at("version") == 1
    expect team.cy.get("/templates").int_at("items.0.version") == 1
    expect team.cy.get("/proposals").text_at("items.0.kind") == "extraction"
    expect team.cy.get("/proposals/2").text_at("kind") == "extraction"
    expect agree(team.cy, 2).text_at("status") == "applied"
    expect entries_of(team.cy, 4) == [use(2, ["b"])]
    expect team.cy.get("/templates/2").int_at("version") == 1
  })
}

test "an older build's template can be revised, beside its open proposal" {
  with_older_catalog(older_rows, team => {
    team.move_to_a_new_registry()
    expect agree(team.cy, 2).text_at("status") == "applied"
  })
}

// What the catalog `four_runs` and Ann's agreement left, in the build before leaving.
const rows_before_leaving: Sql = `
  insert into account (name, role) values ('ann', 'member'), ('bo', 'member'), ('cy', 'member');
  insert into pipeline (owner_id, name, entries)
    select owner_id, name, replace('[
      {"type": "step", "name": "fetch", "action": "git", "settings": {"depth": "1"}},
      {"type": "step", "name": "build", "action": "make",
        "settings": {"in": {"step": "fetch", "output": "tree"}, "target": "NAME"}}]', 'NAME', name)::jsonb
    from (values (2, 'web'), (3, 'api'), (4, 'docs'), (4, 'blog')) added (owner_id, name);
  insert into proposal (proposer_id, name, is_partial, body) values (2, 'fetch and build', false,
    '{"steps": [{"name": "fetch", "action": "git", "settings": {"depth": {"fixed": "1"}}},
      {"name": "build", "action": "make", "settings": {"target": "parameter",
        "in": {"inner": {"position": 0, "output": "tree"}}}}]}');
  insert into proposal_run
    select 1, id - 1, id, replace('[{"name": "fetch", "arguments": {}},
      {"name": "build", "arguments": {"target": "NAME"}}]', 'NAME', name)::jsonb
    from pipeline;
  insert into proposal_owner values (1, 2, 'agreed'), (1, 3, 'waiting'), (1, 4, 'waiting')
  `

test "an owner can leave a proposal that an older build stored" {
  with_older_catalog(rows_before_leaving, team => team.go_on_without_cy())
}

test "an extraction that an older build closed as stale stays closed" {
  with_older_catalog(rows_before_leaving, team => {
    expect broken_rule(["update proposal set status = 'stale'"]) is none
    for reply in [agree(team.bo), leave(team.bo), decline(team.bo, 1)] {
      expect reply.text_at("code") == "closed"
    }

    expect team.standing(1) == "stale: ann agreed, bo waiting, cy waiting"
  })
}

// ## Long histories

fn four_clients() -> List<TestClient> {
  [admin(), add_member("ann"), add_member("bo"), add_member("cy")]
}

test "the server agrees with a plain catalog after each request of a history" (seed: u32) {
  set_time_limit(5m)
  with_server(() => _ = history.check_history(four_clients(), seed, 90))
}

// This also shows that the histories above can reach each outcome.
test "the server agrees with a plain catalog through a history that has every outcome" {
  set_time_limit(5m)
  with_server(() => {
    seen = history.check_history(four_clients(), 12, 450)
    expect seen.keys().sorted() == [
      "answer 403",
      "answer 409",
      "applied 200",
      "breaks 409",
      "closed preview 409",
      "declined 200",
      "delete 204",
      "delete 403",
      "dissolve 204",
      "dissolve 403",
      "edit 200",
      "edit 400",
      "edit 403",
      "edit 409",
      "left declined 200",
      "left fewer parameters",
      "left open 200",
      "open 200",
      "other run changed",
      "own run changed",
      "preview 200",
      "preview 409",
      "propose 201",
      "propose 400",
      "propose 409",
      "revise 201",
      "revise 400",
      "revise 409",
      "revision answer 403",
      "revision answer 409",
      "revision applied 200",
      "revision declined 200",
      "revision left 409",
      "revision open 200",
      "several at once",
      "staff withdraw 204",
      "stale revision",
      "withdraw 204",
      "withdraw 403",
    ]
  })
}
