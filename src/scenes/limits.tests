// Each limit and quota, tried at its edge. Where a test needs 10,000 rows, they go in before the
// quota's rule does, since that would count them all again for each one.
import json
import sql
import tasks
import /src/core/entries { Entry }
import /src/core/samples { plain, step, use }
import /src/core/steps { Name, Step, Value }
import /src/database
import /src/drafts { Request }
import /src/main { with_old_rows, with_server }
import ./helpers/inputs { fetch, numbered_steps }
import ./helpers/requests {
  add_member, add_pipeline, admin, agree, entries_of, leave, post_pipeline, propose,
  proposed_pipelines, put_pipeline, revise, save_again, selection, steps_of,
}
import ./helpers/statements { broken_rule }
import ./helpers/teams { with_team }

with main

// ## Pipelines

test "a pipeline's steps and bytes are limited" {
  with_server(() => {
    ann = add_member("ann")
    expect post_pipeline(ann, "most", numbered_steps(500)).status() == 201
    expect post_pipeline(ann, "more", numbered_steps(501)).text_at("code") == "too_large"

    long = step("a shell script={"x".repeat(256 << 10)}")
    expect post_pipeline(ann, "long", plain([long])).text_at("code") == "too_large"
  })
}

test "a pipeline at both limits can be saved again after each rewrite" {
  with_server(() => {
    ann = add_member("ann")
    rest = List.filled_by(499, i => step("s{i + 1} make z={i} in=s{i}>out yy=1"))
    spare = (256 << 10) - ([step("s0 sh x=")] + rest).sum(one => json.encode(one).size)
    filler = "x".repeat(spare)
    expect post_pipeline(ann, "over", plain([step("s0 sh x={filler}x")] + rest)).status() == 400
    id = post_pipeline(ann, "full", plain([step("s0 sh x={filler}")] + rest)).int_at("id")

    _ = propose(ann, selection(id, "s1", "s100"))
    expect agree(ann).text_at("status") == "applied" and entries_of(ann, id).size == 104
    expect save_again(ann, id).status() == 200
    expect ann.delete("/templates/1").status() == 204
    expect save_again(ann, id).status() == 200
  })
}

test "an account has 10,000 pipelines, and can still edit one or make room" {
  insert: Sql = """
    insert into pipeline (owner_id, name, entries)
    select 1, 'p' || n, '[]' from generate_series(1, 9999) n
    """

  with_old_rows(database.create_template, insert, () => {
    statuses = tasks.map_index(2, i => post_pipeline(admin(), "last {i}", []).status())
    expect statuses.sorted() == [201, 409]
    expect post_pipeline(admin(), "more", []).contains("10,000 pipelines")
    expect post_pipeline(add_member("ann"), "web", []).status() == 201
    expect put_pipeline(admin(), 1, 1, "edited", []).status() == 200
    expect admin().delete("/pipelines/1").status() == 204
    expect post_pipeline(admin(), "more", []).status() == 201
  })
}

// ## Templates

// Every setting has a name of its own, so each becomes a parameter.
fn step_with_settings(prefix: Str, count: Size) -> Entry {
  names = List<Name>.filled_by(count, i => "{prefix}{i}".pad_end(100, '-'))
  :step(Step {
    name: "a",
    action: "make",
    settings: Map.of(names, name => (copy name, Value.text(""))),
  })
}

test "a proposal's template is at most 1 MiB, to the byte" {
  set_time_limit(2m)
  with_server(() => {
    ann = add_member("ann")
    for (prefix, count) in [("p", 2280), ("q", 2279), ("r", 2279), ("s", 2279)] {
      _ = post_pipeline(ann, prefix, [step_with_settings(prefix, count)])
    }

    request = Request { ..selection(1, "a", "a"), max_differences: 5000 }

    // One more parameter takes the room that's left, with its quotes, colon and comma.
    room = (1 << 20) - propose(ann, request).json_at("template").size
    name = "x".repeat(room - `,"":"parameter"`.size)
    id = add_pipeline(ann, "last", ["a make {name}="])
    expect propose(ann, request).json_at("template").size == 1 << 20

    _ = put_pipeline(ann, id, 1, "last", plain([step("a make {name}x=")]))
    expect propose(ann, request).text_at("code") == "too_large"
    expect ann.get("/proposals").int_at("items.size") == 2
  })
}

test "an owner can leave though that takes the template over 1 MiB" {
  set_time_limit(2m)
  with_server(() => {
    (ann, bo) = (add_member("ann"), add_member("bo"))
    script = Entry.step(step("b sh script={"x".repeat(60_000)}"))
    for prefix in ["p", "q", "r", "s", "t", "u"] {
      _ = post_pipeline(ann, prefix, [step_with_settings(prefix, 1500), script])
    }

    _ = add_pipeline(bo, "other", ["a make", "b sh script=other"])
    proposal = propose(ann, Request { ..selection(1, "a", "b"), max_differences: 5000 })
    expect proposal.json_at("template").size <= 1 << 20
    before = steps_of(ann, 1)

    left = leave(bo)
    expect proposed_pipelines(left) == [1, 2, 3, 4, 5, 6]
    expect left.json_at("template").size > 1 << 20
    expect agree(ann).text_at("status") == "applied" and steps_of(ann, 1) == before
    expect save_again(ann, 1).status() == 200
  })
}

test "a revision's template is at most 1 MiB, to the byte" {
  with_team(:shared_template, team => {
    bare = `{"steps":[{"name":"fetch","action":"git","settings":{"depth":{"fixed":""}}}]}`
    filler = "x".repeat((1 << 20) - bare.size)
    expect revise(team.cy, [fetch.replace("1", filler)]).status() == 201
    expect revise(team.cy, [fetch.replace("1", "{filler}x")]).text_at("code") == "too_large"

    // It's the template that's measured, and not the request.
    escaped = `\u0078`.repeat(filler.size)
    expect revise(team.cy, [fetch.replace("1", escaped)]).status() == 201
  })
}

test "a template's users are limited, and one that it has can still be edited" {
  with_team(:similar_runs, team => {
    team.share_template()
    expect broken_rule([
      """
        insert into pipeline (owner_id, name, entries)
        select 2, 'p' || n, '[]' from generate_series(1, 998) n
        """,
    ]) is none
    expect broken_rule(["insert into template_use select id, 1 from pipeline where id > 3"]) is none
    expect post_pipeline(team.cy, "late", [use(1, ["a", "b"])]).status() == 409
    expect put_pipeline(team.ann, 1, 2, "web", [use(1, ["a", "b"])]).status() == 200
  })
}

test "an account has 10,000 templates, and its next proposal waits until it deletes one" {
  insert: Sql = """
    insert into template (owner_id, name, body)
    select 1, 'old', jsonb_build_object('steps', '[]'::jsonb) from generate_series(1, 9999)
    """

  with_old_rows(database.create_template, insert, () => {
    ann = add_member("ann")
    id = add_pipeline(ann, "web", ["a git", "b git", "c make", "d make", "e tar", "f tar"])
    _ = propose(admin(), selection(id, "a", "a"))
    _ = propose(admin(), selection(id, "c", "c"))
    _ = propose(ann, selection(id, "e", "e"))
    expect agree(ann, 1).text_at("status") == "applied"

    refused = agree(ann, 2)
    expect refused.status() == 409 and refused.contains("10,000 templates")
    expect ann.get("/pipelines/{id}").int_at("version") == 2
    expect agree(ann, 3).text_at("status") == "applied"
    expect admin().delete("/templates/1").status() == 204
    expect agree(ann, 2).text_at("status") == "applied"
  })
}

// ## Proposals

test "a proposal says when there were more counterparts than it holds" {
  with_server(() => {
    ann = add_member("ann")
    _ = post_pipeline(ann, "many", numbered_steps(500))
    expect propose(ann, selection(1, "s7", "s7")).json_at("is_partial") == "false"

    _ = add_pipeline(ann, "one more", ["s make"])
    proposal = propose(ann, selection(1, "s7", "s7"))
    expect proposal.json_at("is_partial") == "true" and proposal.int_at("runs.size") == 500
  })
}

test "a partial proposal stays partial, and isn't filled up again" {
  with_server(() => {
    (ann, bo) = (add_member("ann"), add_member("bo"))
    _ = post_pipeline(ann, "many", numbered_steps(498))
    _ = post_pipeline(bo, "few", numbered_steps(3))
    _ = propose(ann, selection(1, "s7", "s7"))
    left = leave(ann)
    expect left.json_at("is_partial") == "true" and proposed_pipelines(left) == [2, 2]
  })
}

test "a proposer's quota is full until they delete a proposal" {
  with_team(:similar_runs, team => {
    expect broken_rule([
      """
        insert into proposal (proposer_id, name, is_partial, body)
        select 2, 'old', false, '[]' from generate_series(1, 1000)
        """,
    ]) is none

    expect propose(team.ann).status() == 409 and propose(team.bo).status() == 201
    expect team.ann.delete("/proposals/1").status() == 204
    expect propose(team.ann).status() == 201
  })
}

test "revisions count among their proposer's proposals" {
  with_team(:shared_template, team => {
    expect broken_rule([
      """
        insert into proposal (proposer_id, name, is_partial, body)
        select 4, 'old', false, '[]' from generate_series(1, 999)
        """,
    ]) is none

    expect revise(team.cy, [fetch]).status() == 201
    expect revise(team.cy, [fetch]).contains("1,000 proposals")
  })
}
