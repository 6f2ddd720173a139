// These tests run the real server beside an empty database, on a simulated network and clock.
import json
import random
import sql
import tasks
import server/scenarios { Reply, TestClient }
import ./core/revising { ProposedStep }
import ./core/samples { plain, run, step, use }
import ./core/steps { Step }
import ./drafts { Request }
import ./history
import ./orders
import ./scenes/helpers/inputs { bazel, build, fetch, numbered_steps, scan, service_steps }
import ./scenes/helpers/requests {
  add_member, add_pipeline, add_user, admin, agree, agree_to_apply, answer, breakage, decline,
  entries_of, leave, member_with_id, post_pipeline, preview, previewed, propose, proposed_pipelines,
  put_pipeline, revise, save_again, selection, step_names, steps_of, version_at, waits_for,
}
import ./scenes/helpers/statements { broken_rule }
import ./scenes/helpers/teams { Team, with_team }
import ./scenes/helpers/timing { race, timed }

with main

// ## Proposing a revision

test "anyone proposes a revision, which shows its template, its steps and who has to agree" {
  with_team(:shared_template, team => {
    proposal = revise(team.cy, [fetch, scan, build])
    expect proposal.status() == 201 and proposal.text_at("kind") == "revision"
    expect proposal.text_at("name") == "revised" and proposal.int_at("proposer_id") == 4
    expect proposal.int_at("template_id") == 1 and proposal.json_at("runs") == "[]"
    expect json.decode<List<ProposedStep>>(proposal.json_at("steps"))
      == [fetch, scan, build].map(one => json.decode<ProposedStep>(one))
    expect not proposal.json_at("steps.1").contains("was")
    expect team.standing(2) == "open: ann waiting, bo waiting"

    expect team.bo.get("/proposals/2").body == proposal.body
    listed = team.bo.get("/proposals?waiting_for_me=true")
    expect listed.text_at("items.0.kind") == "revision"
      and listed.int_at("items.0.template_id") == 1
  })
}

test "a revision that's refused makes no proposal" {
  with_team(:shared_template, team => {
    for (reply, code, field) in [
      (
        revise(team.cy, [fetch.replace(`{"fixed": "1"}`, `"parameter"`), build]),
        "new_parameter",
        "steps[0].settings.depth",
      ),
      (revise(team.cy, [fetch, fetch]), "bad_was", "steps[1].was"),
      (revise(team.cy, [fetch.replace("0", "-1")]), "bad_was", "steps[0].was"),
      (
        revise(team.cy, [build.replace("0", "1"), fetch]),
        "no_earlier_step",
        "steps[0].settings.in",
      ),
      (
        revise(team.cy, [fetch, scan.replace("0", "-1")]),
        "no_earlier_step",
        "steps[1].settings.src",
      ),
      (revise(team.cy, []), "no_steps", "steps"),
      (revise(team.cy, [fetch] + List.filled(500, scan)), "too_large", "steps"),
    ] {
      expect reply.status() == 400 and reply.text_at("code") == code
      expect reply.text_at("field") == field
    }

    outdated = revise(team.cy, [fetch], version: 2)
    expect outdated.status() == 409 and outdated.text_at("code") == "old_version"
    expect revise(team.cy, [fetch], template_id: 2).status() == 404
    expect revise(team.cy, [fetch.replace("git", `\u0000`)]).status() == 400
    expect team.cy.get("/proposals").int_at("items.size") == 1
  })
}

test "a revision is declined by any owner, and withdrawn by its proposer" {
  with_team(:shared_template, team => {
    for _ in 0..2 { _ = revise(team.cy, [fetch, build]) }
    _ = agree(team.ann, 2)
    expect agree(team.cy, 2).status() == 403 and decline(team.cy, 2).status() == 403
    expect decline(team.bo, 2).int_at("template_id") == 1
    expect team.standing(2) == "declined: ann agreed, bo declined"
    expect agree(team.bo, 2).text_at("code") == "closed"

    expect team.ann.delete("/proposals/3").status() == 403
    expect team.cy.delete("/proposals/3").status() == 204
    expect agree(team.ann, 3).status() == 404
  })
}

// ## A revision's owners

test "an owner is asked again when a pipeline of theirs changes, or another starts to use it" {
  with_team(:shared_template, team => {
    _ = revise(team.cy, [fetch, build])
    _ = agree(team.bo, 2)
    other = add_pipeline(team.bo, "other", ["lint check"])
    expect put_pipeline(team.bo, 2, 1, "api", entries_of(team.bo, 2)).status() == 409
    expect save_again(team.bo, other).status() == 200 and save_again(team.ann, 1).status() == 200
    expect team.standing(2) == "open: ann waiting, bo agreed" and waits_for(team.bo) == []

    _ = save_again(team.bo, 2)
    expect team.standing(2) == "open: ann waiting, bo waiting" and waits_for(team.bo) == [2]

    _ = agree(team.bo, 2)
    _ = put_pipeline(team.bo, other, 2, "other", [use(1, ["a", "b"])])
    expect waits_for(team.bo) == [2]

    // Undoing the change doesn't bring the agreement back.
    _ = team.bo.delete("/pipelines/{other}")
    expect waits_for(team.bo) == [2]
  })
}

test "a new user's owner is asked, and drops out with their last use" {
  with_team(:shared_template, team => {
    _ = revise(team.cy, [fetch, build])
    (first, second) = (add_user(team.cy, "first"), add_user(team.cy, "second"))
    expect team.standing(2) == "open: ann waiting, bo waiting, cy waiting"

    _ = agree(team.cy, 2)
    _ = put_pipeline(team.cy, first, 1, "first", [])
    expect team.standing(2) == "open: ann waiting, bo waiting, cy agreed"
    _ = team.cy.delete("/pipelines/{second}")
    expect team.standing(2) == "open: ann waiting, bo waiting"
    expect agree(team.cy, 2).status() == 403 and decline(team.cy, 2).status() == 403

    _ = add_user(team.cy, "third")
    expect waits_for(team.cy) == [2]
  })
}

test "the template's owner stays without a use" {
  with_team(:shared_template, team => {
    _ = revise(team.cy, [fetch, build])
    _ = agree(team.ann, 2)
    _ = put_pipeline(team.ann, 1, 2, "web", [])
    _ = put_pipeline(team.bo, 2, 2, "api", [])
    expect team.standing(2) == "open: ann agreed"
  })
}

test "extracting or dissolving another template asks a pipeline's owner again" {
  with_team(:shared_template, team => {
    _ = revise(team.cy, [fetch, build])
    _ = add_pipeline(team.cy, "docs", ["scan audit"])
    _ = propose(team.cy, selection(2, "scan", "scan"))
    _ = agree(team.bo, 2)
    _ = agree(team.bo, 3)
    expect agree(team.cy, 3).text_at("status") == "applied" and waits_for(team.bo) == [2]

    _ = agree(team.bo, 2)
    expect team.cy.delete("/templates/2").status() == 204 and waits_for(team.bo) == [2]
    expect team.standing(2) == "open: ann waiting, bo waiting"
  })
}

test "a closed proposal keeps the owners and answers that it closed with" {
  with_team(:shared_template, team => {
    _ = revise(team.cy, [fetch, build])
    _ = agree(team.ann, 2)
    _ = decline(team.bo, 2)
    _ = save_again(team.ann, 1)
    _ = team.bo.delete("/pipelines/2")
    _ = add_user(team.cy, "late")
    expect team.standing(2) == "declined: ann agreed, bo declined"
    expect team.standing(1) == "applied: ann agreed, bo agreed"
  })
}

test "an owner who comes or goes as a revision is proposed is asked only if they're a user" {
  with_team(:shared_template, team => {
    _ = simulate(only: [], () => tasks.map_index(3, i => match i {
      0 => revise(team.ann, [fetch, build]).status()
      1 => add_user(team.cy, "late")
      else => team.bo.delete("/pipelines/2").status()
    }))

    expect team.standing(waits_for(team.ann)[0]) == "open: ann waiting, cy waiting"
  })
}

// ## Previews

test "a preview shows a pipeline's steps as the revision would leave them, and changes nothing" {
  with_team(:shared_template, team => {
    _ = add_pipeline(team.cy, "docs", ["scan audit"])
    before = team.expansions()
    _ = revise(team.cy, [fetch, scan, build])
    expect previewed(team.cy, 2) == run([
      "get git depth=1",
      "scan-2 trivy src=get>tree",
      "compile make in=get>tree target=api registry=new",
      "scan audit",
    ])

    expect preview(team.cy, 3).body == before[2]
    expect team.expansions() == before and team.versions() == [2, 2, 1]
  })
}

test "only an open revision is previewed" {
  with_team(:shared_template, team => {
    _ = revise(team.cy, [fetch, build])
    _ = decline(team.bo, 2)
    unused = add_pipeline(team.cy, "docs", ["scan audit"])
    for id in [1, unused] {
      expect preview(team.cy, id).status() == 409
        and preview(team.cy, id).text_at("code") == "closed"
    }

    expect propose(team.cy, selection(2, "scan", "scan")).int_at("id") == 3
    for other in ["1", "3", "4", "0", "-1", "x", "", "9".repeat(20)] {
      expect team.cy.get("/pipelines/2/steps?proposal={other}").status() == 404
    }

    expect preview(team.cy, 9).status() == 404
  })
}

test "a preview names the pipeline that would break, and what's wrong" {
  with_team(:shared_template, team => {
    _ = revise(team.bo, [fetch, bazel])
    expect previewed(team.cy, 2) == run(["get git depth=1", "build bazel", "scan audit"])
    refused = preview(team.cy, 1)
    expect breakage(refused) == "web.ship.image"
    expect refused.contains("break pipeline 1. A reference has to name an earlier step.")

    long = "x".repeat(99)
    _ = revise(team.bo, [fetch, build, scan.replace("scan", long), scan.replace("scan", long)])
    expect breakage(preview(team.cy, 2, 3)) == "api.{long}"

    _ = revise(team.bo, [fetch, build.replace("new", "x".repeat(256 << 10))])
    expect breakage(preview(team.cy, 2, 4)) == "api.entries"
  })
}

test "a revision can't leave an argument, or another template, without its earlier step" {
  with_team(:shared_template, team => {
    id = post_pipeline(team.cy, "own", [use(1, ["a", "b target=a>name"])]).int_at("id")
    _ = revise(team.cy, [
      `{"was": 1, "name": "b", "action": "make", "settings": {"target": "parameter"}}`,
      fetch,
    ])
    expect breakage(preview(team.cy, id)) == "own.b.target"

    // Both pipelines spell the reference alike, so it's fixed in the template 2.
    _ = add_pipeline(team.ann, "twin", ["build sh", "ship push image=build>digest"])
    _ = propose(team.ann, selection(1, "ship", "ship"))
    expect agree(team.ann, 3).int_at("template_id") == 2
    _ = revise(team.cy, [fetch, bazel])
    expect breakage(preview(team.cy, 1, 4)) == "web.ship.image"
    expect breakage(agree(team.ann, 4)) == "web.ship.image"
  })
}

// ## Applying a revision

test "the last agreement revises the template and its users, as they were previewed" {
  with_team(:shared_template, team => {
    team.move_to_a_new_registry()
    expect put_pipeline(team.ann, 1, 2, "web", []).text_at("code") == "old_version"
    expect save_again(team.ann, 1).status() == 200
  })
}

test "a new step gets a name of its own in each use" {
  with_team(:shared_template, team => {
    twice = post_pipeline(team.cy, "twice", [use(1, ["a", "b"]), use(1, ["c", "d"])]).int_at("id")
    _ = revise(team.cy, [fetch, scan, build])
    agree_to_apply(2, [team.ann, team.bo, team.cy])
    expect step_names(team.cy, 1) == "fetch scan build ship"
    expect step_names(team.cy, 2) == "get scan-2 compile scan"
    expect step_names(team.cy, twice) == "a scan b c scan-2 d"
    expect steps_of(team.cy, 2)[1] == step("scan-2 trivy src=get>tree")
    expect steps_of(team.cy, twice)[4] == step("scan-2 trivy src=c>tree")
  })
}

test "a parameter that's fixed loses its arguments" {
  with_team(:shared_template, team => {
    _ = revise(team.cy, [fetch, build.replace(`"parameter"`, `{"fixed": "all"}`)])
    agree_to_apply(2, [team.ann, team.bo])
    expect entries_of(team.cy, 1)[0] == use(1, ["fetch", "build"])
    expect entries_of(team.cy, 2)[0] == use(1, ["get", "compile"])
    revised = [1, 2].map(id => steps_of(team.cy, id))
    expect revised.all(listed => listed[1].settings["target"] == :text("all"))

    expect team.ann.delete("/templates/1").status() == 204
    expect [1, 2].map(id => steps_of(team.cy, id)) == revised
  })
}

test "an owner can't agree until their pipeline does without a step that's removed" {
  is_last = each(false, true)
  with_team(:shared_template, team => {
    _ = revise(team.bo, [fetch, bazel])
    if is_last { _ = agree(team.bo, 2) }
    before = team.standing(2)
    expect breakage(agree(team.ann, 2)) == "web.ship.image"
    expect team.standing(2) == before
    expect team.template_version() == 1 and team.versions() == [2, 2]

    _ = put_pipeline(team.ann, 1, 2, "web", copy entries_of(team.ann, 1)[..1])
    agree_to_apply(2, if is_last { List.filled(1, team.ann) } else { [team.ann, team.bo] })
    expect step_names(team.cy, 1) == "fetch build-2" and step_names(team.cy, 2) == "get build scan"
  })
}

test "edits don't make a revision stale, and only an agreement applies it" {
  with_team(:shared_template, team => {
    _ = revise(team.cy, [fetch, build])
    _ = agree(team.ann, 2)
    _ = put_pipeline(team.ann, 1, 2, "site", entries_of(team.ann, 1))
    late = add_user(team.cy, "late")
    expect team.standing(2) == "open: ann waiting, bo waiting, cy waiting"
    expect waits_for(team.ann) == [2]

    for owner in [team.ann, team.bo] { expect agree(owner, 2).text_at("status") == "open" }
    _ = team.cy.delete("/pipelines/{late}")
    expect team.standing(2) == "open: ann agreed, bo agreed"
    expect agree(team.bo, 2).text_at("status") == "applied"
    expect team.template_version() == 2 and team.versions() == [4, 3]
  })
}

test "a full pipeline has no room for a new step, and an unused template only needs its owner" {
  with_team(:shared_template, team => {
    full = entries_of(team.bo, 2) + numbered_steps(497)
    expect put_pipeline(team.bo, 2, 2, "api", full).status() == 200
    _ = revise(team.cy, [fetch, scan, build])
    expect breakage(agree(team.bo, 2)) == "api.entries"
    expect decline(team.bo, 2).text_at("status") == "declined"
    expect preview(team.bo, 2).text_at("code") == "closed"

    _ = team.ann.delete("/pipelines/1")
    _ = team.bo.delete("/pipelines/2")
    _ = revise(team.cy, [fetch, build])
    expect team.standing(3) == "open: ann waiting"
    agree_to_apply(3, [team.ann])

    expect revise(team.ann, [fetch], version: 2).status() == 201
    expect team.ann.delete("/templates/1").status() == 204
    expect team.standing(4) == "stale: ann waiting"
  })
}

test "revising one of a pipeline's templates asks its owner again about the other's revision" {
  with_team(:shared_template, team => {
    _ = add_pipeline(team.cy, "docs", ["scan audit"])
    _ = propose(team.cy, selection(2, "scan", "scan"))
    agree_to_apply(2, [team.bo, team.cy])

    // Both revisions add a step called lint, so each changes what the other would do to api.
    lint = `{"name": "lint", "action": "check", "settings": {}}`
    _ = revise(team.cy, [fetch, build, lint])
    _ = revise(team.cy, [lint], template_id: 2)
    _ = agree(team.bo, 3)
    agree_to_apply(4, [team.bo, team.cy])
    expect team.standing(3) == "open: ann waiting, bo waiting"
    agree_to_apply(3, [team.ann, team.bo])
    expect step_names(team.cy, 2) == "get compile lint-2 lint"
  })
}

test "a revision may fill a pipeline to the byte, counting its own arguments for other templates" {
  excess = each(0, 1)
  with_team(:shared_template, team => {
    id = add_pipeline(team.cy, "docs", ["a sh x=1", "b sh y=1"])
    _ = propose(team.cy, Request { ..selection(id, "a", "a"), max_differences: 2 })
    agree_to_apply(2, [team.cy])
    _ = revise(team.cy, [fetch, scan, build])

    // Bo's first pipeline uses the template 2 with another of its parameters.
    _ = put_pipeline(team.bo, 2, 2, "api", [use(1, ["a", "b"]), use(2, ["c x=1"])])
    full = post_pipeline(team.bo, "full", [use(1, ["a", "b"]), use(2, ["c y="])]).int_at("id")
    shown = json.decode<List<Step>>(preview(team.bo, full, 3).json_at("steps"))
    filler = "y".repeat((256 << 10) - shown.sum(one => json.encode(one).size) + excess)
    saved = put_pipeline(team.bo, full, 1, "full", [use(1, ["a", "b"]), use(2, ["c y={filler}"])])
    expect saved.status() == 200

    if excess == 0 {
      agree_to_apply(3, [team.ann, team.bo])
      expect save_again(team.bo, full).status() == 200
    } else {
      expect breakage(agree(team.bo, 3)) == "full.entries"
    }
  })
}

// ## Revisions that race or fail

test "when a revision's owners agree at once, it's applied once" {
  with_team(:shared_template, team => {
    _ = revise(team.cy, [fetch, build])
    statuses =
      race(() => agree(team.ann, 2).text_at("status"), () => agree(team.bo, 2).text_at("status"))

    expect statuses.sorted() == ["applied", "open"]
    expect team.template_version() == 2 and team.versions() == [3, 3]
  })
}

test "an edit that races a revision's last agreement either holds it up or is refused" {
  with_team(:shared_template, team => {
    _ = revise(team.cy, [fetch, build])
    _ = agree(team.bo, 2)
    statuses = race(
      () => agree(team.ann, 2).status(),
      () => put_pipeline(team.bo, 2, 2, "api", [use(1, ["a", "b"])]).status(),
    )

    if statuses == [200, 200] {
      expect team.standing(2) == "open: ann agreed, bo waiting"
      expect team.template_version() == 1 and team.versions() == [2, 3]
      expect step_names(team.cy, 2) == "a b"
    } else {
      expect statuses == [200, 409] and team.standing(2) == "applied: ann agreed, bo agreed"
      expect team.template_version() == 2 and team.versions() == [3, 3]
      expect step_names(team.cy, 2) == "get compile scan"
    }
  })
}

test "a new user that races a revision's last agreement is asked, or has to fit the new template" {
  with_team(:shared_template, team => {
    _ = revise(team.cy, [fetch, scan, build])
    _ = agree(team.bo, 2)
    statuses = race(
      () => agree(team.ann, 2).status(),
      () => post_pipeline(team.cy, "late", [use(1, ["a", "b"])]).status(),
    )

    if statuses == [200, 201] {
      expect team.standing(2) == "open: ann agreed, bo agreed, cy waiting"
      expect team.template_version() == 1 and team.versions() == [2, 2, 1]
    } else {
      expect statuses == [200, 400]
      expect team.template_version() == 2 and team.versions() == [3, 3]
    }
  })
}

test "of two revisions that are agreed at once, one is applied and one is stale" {
  with_team(:shared_template, team => {
    _ = agree(team.bo, revise(team.cy, [fetch, build]).int_at("id"))
    _ = agree(team.bo, revise(team.cy, [fetch, scan, build]).int_at("id"))
    previews = [2, 3].map(id => copy preview(team.cy, 2, id).body)
    statuses = race(() => agree(team.ann, 2).status(), () => agree(team.ann, 3).status())
    expect statuses.sorted() == [200, 409]
    expect team.template_version() == 2 and team.versions() == [3, 3]

    winner = if statuses[0] == 200 { 0 } else { 1 }
    expect team.cy.get("/pipelines/2/steps").body == previews[winner]
    expect team.standing(3 - winner) == "stale: ann waiting, bo agreed"
  })
}

test "a revision that races a dissolving comes first, or is stale" {
  with_team(:shared_template, team => {
    _ = revise(team.cy, [fetch, build])
    _ = agree(team.ann, 2)
    statuses =
      race(() => agree(team.bo, 2).status(), () => team.ann.delete("/templates/1").status())

    registry = team.cy.get("/pipelines/2").text_at("entries.1.settings.registry")
    if statuses == [200, 204] {
      expect registry == "new" and team.standing(2) == "applied: ann agreed, bo agreed"
    } else {
      expect statuses == [409, 204]
      expect registry == "old" and team.standing(2) == "stale: ann agreed, bo waiting"
    }
  })
}

test "whatever fails, a revision is applied once and whole" {
  set_time_limit(5m)
  with_team(:shared_template, team => {
    _ = revise(team.cy, [fetch, scan, build])
    _ = agree(team.ann, 2)
    previews = [1, 2].map(id => previewed(team.cy, id))

    bo = team.bo.with_header("idempotency-key", "k")
    _ = simulate(() => agree(bo, 2))
    after = (team.template_version(), team.versions())
    expect after == (1, [2, 2]) or after == (2, [3, 3])
    expect agree(bo, 2).text_at("status") == "applied"
    expect team.template_version() == 2 and team.versions() == [3, 3]
    expect [1, 2].map(id => steps_of(team.cy, id)) == previews
  })
}

// ## Many answers at once

// Each of these members has a run in the proposal 1. The nth has the account n + 2 and the pipeline
// n + 1.
fn add_owners_of_runs(count: Size) -> List<TestClient> {
  owners = List.filled_by(count, n => add_member("member {n}"))
  for n, owner in owners {
    _ = post_pipeline(owner, "p{n}", plain(service_steps("p{n}")))
  }

  expect propose(owners[0]).int_at("runs.size") == count
  owners
}

fn standing_in(proposal: Reply) -> orders.Standing {
  orders.Standing { status: proposal.text_at("status"), answers: history.shown_answers(proposal) }
}

fn outcome_of(reply: Reply) -> orders.Outcome {
  match reply.status() {
    200 => :shown(standing_in(reply))
    409 => :refused(409, reply.text_at("code"))
    else => :refused(reply.status(), "")
  }
}

// Every owner answers, and a few answer twice. Some have edited their runs first.
test "answers sent at once end as in some order, and take about as long as one after another" (
  seed: u32,
) {
  set_time_limit(5m)
  with_server(() => {
    var rng = random.new(seed)
    count = 2 + rng.below(19)
    owners = add_owners_of_runs(count + 1)
    (left, one_answer) = timed(() => leave(owners[count]))
    var edited = Set<Int>()
    for n in 0..count {
      if rng.below(6) != 0 { continue }
      expect put_pipeline(owners[n], n + 1, 1, "p{n}", []).status() == 200
      edited.add(n + 2)
    }

    sent = List.filled_by(count + 3, at => {
      verb = match rng.below(30) {
        0 => "decline"
        1..=12 => "agree"
        else => "leave"
      }

      (if at < count { at } else { rng.below(count) }, verb)
    })

    answers = tasks.map(sent, ((n, verb)) => {
      (reply, time) = timed(() => answer(owners[n], 1, verb))
      expect reply.status() < 500 and time <= one_answer * 2 * sent.size
      orders.Answer { owner_id: n + 2, verb, outcome: outcome_of(reply) }
    })

    after = standing_in(admin().get("/proposals/1"))
    expect orders.fit_some_order(standing_in(left), answers, after, edited)
  })
}

test "answers that wait their turn are each done once, however often they're sent with one key" {
  with_server(() => {
    owners = add_owners_of_runs(6).map(owner => owner.with_header("idempotency-key", "k"))
    replies = tasks.map_index(8, i => leave(owners[i / 2]))
    expect replies.all(reply => reply.status() == 200)
    expect replies.chunks(2).all(twins => twins[0].body == twins[1].body)
    expect proposed_pipelines(admin().get("/proposals/1")) == [5, 6]
  })
}

// ## Edits beside a long rewrite

type Rewrite = extraction | revision | dissolving

// Twenty owners have the pipelines 3 to 502 in turn, so that rewriting them takes several seconds.
// Each of those also uses the template 1, and so does the one that's `unrelated`, which is the
// second owner's and isn't rewritten. They've all agreed to that template's revision 2. `start` is
// the request by which the first owner sets off the rewrite.
data Crowd { owners: List<TestClient>, unrelated: Int, start: (Text, Text) }

fn Team.gather_crowd(self, rewrite: Rewrite) -> Crowd {
  owners = List.filled_by(20, n => add_member("member {n}"))
  written = [use(1, ["a", "b"]), :step(step("s lint"))]
  for n in 0..500 { _ = post_pipeline(owners[n % 20], "p{n}", written) }
  unrelated = add_user(owners[1], "unrelated")
  _ = revise(@cy, [fetch, build])
  var id = propose(owners[0], selection(3, "s", "s")).int_at("id")
  if rewrite != :extraction { agree_to_apply(id, owners) }
  if rewrite == :revision {
    id = revise(@cy, [`{"was": 0, "name": "s", "action": "vet", "settings": {}}`], 1, 2)
      .int_at("id")
  }

  for owner in owners { expect agree(owner, 2).status() == 200 }
  if rewrite == :dissolving {
    return Crowd { owners, unrelated, start: ("DELETE", "/templates/2") }
  }

  for owner in owners[1..] { expect agree(owner, id).status() == 200 }
  Crowd { owners, unrelated, start: ("POST", "/proposals/{id}/agree") }
}

fn Crowd.send_start(self, n: Size) -> Reply { @owners[n].call(@start.0, @start.1, "") }

fn in_time(request: fn() -> Reply) -> Reply {
  (reply, time) = timed(request)
  expect time <= 2s
  reply
}

// Runs `meanwhile` once the rewrite has reached each owner's first pipeline. Returns its status.
fn Crowd.during_rewrite(self, meanwhile: fn()) -> Int {
  (_, (reply, time)) = tasks.all(
    () => {
      _ = tasks.sleep(700ms)
      meanwhile()
    },
    () => timed(() => @send_start(0)),
  )

  expect time > 3s
  reply.status()
}

test "an edit or deletion of a pipeline that's still being rewritten gets 503, and changes nothing" {
  set_time_limit(5m)
  rewrite = each(Rewrite.all)
  with_team(:shared_template, team => {
    crowd = team.gather_crowd(rewrite)
    (version, written) = (version_at(team.cy, "/pipelines/3"), entries_of(team.cy, 3))
    status = crowd.during_rewrite(() => _ = tasks.map_index(40, i => {
      (owner, id) = (crowd.owners[i % 20], 3 + i % 20)
      if i >= 20 {
        _ = tasks.sleep(100ms)
        expect in_time(() => owner.get("/pipelines/{id}")).int_at("version") == version
      } else if i % 2 == 0 {
        expect in_time(() => put_pipeline(owner, id, version, "edited {id}", written)).status()
          == 503
      } else {
        expect in_time(() => owner.delete("/pipelines/{id}")).status() == 503
      }
    }))

    expect status < 300 and crowd.owners.all(owner => waits_for(owner) == [2])
    for n in 0..20 {
      shown = team.cy.get("/pipelines/{3 + n}")
      expect (shown.text_at("name"), shown.int_at("version")) == ("p{n}", version + 1)
    }
  })
}

// Whatever else waits for the rewrite mustn't take the connections that these need.
test "a pipeline that isn't being rewritten is read, edited and deleted meanwhile" {
  set_time_limit(5m)
  rewrite = each(Rewrite.all)
  with_team(:shared_template, team => {
    crowd = team.gather_crowd(rewrite)
    (owner, id) = (crowd.owners[1], crowd.unrelated)
    _ = crowd.during_rewrite(() => _ = tasks.map_index(21, i => {
      if i < 20 {
        expect crowd.send_start(if rewrite == :dissolving { 0 } else { i }).status() < 500
        return
      }

      _ = tasks.sleep(200ms)
      written = [use(1, ["a", "b"])]
      expect in_time(() => owner.get("/pipelines/{id}")).status() == 200
      expect in_time(() => put_pipeline(owner, id, 1, "edited", written)).status() == 200
      expect in_time(() => post_pipeline(owner, "new", written)).status() == 201
      expect in_time(() => owner.delete("/pipelines/{id}")).status() == 204
    }))

    expect version_at(owner, "/pipelines/502") == if rewrite == :extraction { 2 } else { 3 }
  })
}

// ## What an older build stored

// These are the rows of the build before revisions. Ann's web and Bo's api share the template 1,
// and the proposal 2 is open, over Cy's two pipelines.
const older_rows: Sql = `
  insert into account (name, role) values ('ann', 'member'), ('bo', 'member'), ('cy', 'member');
  insert into template (owner_id, name, body) values (2, 'fetch and build', '{"steps": [
    {"name": "fetch", "action": "git", "settings": {"depth": {"fixed": "1"}}},
    {"name": "build", "action": "make", "settings": {"target": "parameter",
      "in": {"inner": {"position": 0, "output": "tree"}}, "registry": {"fixed": "old"}}}]}');
  with uses as (insert into template_use values (1, 1), (2, 1))
  insert into pipeline (owner_id, name, version, entries) values
    (2, 'web', 2, '[{"type": "use", "template_id": 1, "steps": [
        {"name": "fetch", "arguments": {}}, {"name": "build", "arguments": {"target": "web"}}]},
      {"type": "step", "name": "ship", "action": "push",
        "settings": {"image": {"step": "build", "output": "digest"}}}]'),
    (3, 'api', 2, '[{"type": "use", "template_id": 1, "steps": [
        {"name": "get", "arguments": {}}, {"name": "compile", "arguments": {"target": "api"}}]},
      {"type": "step", "name": "scan", "action": "audit", "settings": {}}]'),
    (4, 'docs', 1, '[{"type": "step", "name": "a", "action": "lint", "settings": {}}]'),
    (4, 'blog', 1, '[{"type": "step", "name": "b", "action": "lint", "settings": {}}]');
  insert into proposal (proposer_id, name, status, is_partial, body, template_id)
    select 2, name, 'applied', false, body, id from template;
  insert into proposal_run select 1, id - 1, id, entries -> 0 -> 'steps' from pipeline where id < 3;
  insert into proposal (proposer_id, name, is_partial, body)
    values (4, 'lint', false, '{"steps": [{"name": "a", "action": "lint", "settings": {}}]}');
  insert into proposal_run values
    (2, 0, 3, '[{"name": "a", "arguments": {}}]'), (2, 1, 4, '[{"name": "b", "arguments": {}}]');
  insert into proposal_owner values (1, 2, 'agreed'), (1, 3, 'agreed'), (2, 4, 'waiting')
  `

// The rows go in once their tables exist, and before the rules that refuse a ready-made proposal.
fn with_older_catalog(rows: Sql, scene: fn(Team)) {
  with_old_rows(database.create_proposal, rows, () => scene(Team {
    ann: member_with_id("ann", 2),
    bo: member_with_id("bo", 3),
    cy: member_with_id("cy", 4),
  }))
}

test "an older build's template is at version 1, and its proposals are extractions" {
  with_older_catalog(older_rows, team => {
    expect team.cy.get("/templates/1").int_at("version") == 1
    expect team.cy.get("/templates").int_at("items.0.version") == 1
    expect team.cy.get("/proposals").text_at("items.0.kind") == "extraction"
    expect team.cy.get("/proposals/2").text_at("kind") == "extraction"
    expect agree(team.cy, 2).text_at("status") == "applied"
    expect entries_of(team.cy, 4) == [use(2, ["b"])]
    expect team.cy.get("/templates/2").int_at("version") == 1
  })
}

test "an older build's template can be revised, beside its open proposal" {
  with_older_catalog(older_rows, team => {
    team.move_to_a_new_registry()
    expect agree(team.cy, 2).text_at("status") == "applied"
  })
}

// What the catalog `four_runs` and Ann's agreement left, in the build before leaving.
const rows_before_leaving: Sql = `
  insert into account (name, role) values ('ann', 'member'), ('bo', 'member'), ('cy', 'member');
  insert into pipeline (owner_id, name, entries)
    select owner_id, name, replace('[
      {"type": "step", "name": "fetch", "action": "git", "settings": {"depth": "1"}},
      {"type": "step", "name": "build", "action": "make",
        "settings": {"in": {"step": "fetch", "output": "tree"}, "target": "NAME"}}]', 'NAME', name)::jsonb
    from (values (2, 'web'), (3, 'api'), (4, 'docs'), (4, 'blog')) added (owner_id, name);
  insert into proposal (proposer_id, name, is_partial, body) values (2, 'fetch and build', false,
    '{"steps": [{"name": "fetch", "action": "git", "settings": {"depth": {"fixed": "1"}}},
      {"name": "build", "action": "make", "settings": {"target": "parameter",
        "in": {"inner": {"position": 0, "output": "tree"}}}}]}');
  insert into proposal_run
    select 1, id - 1, id, replace('[{"name": "fetch", "arguments": {}},
      {"name": "build", "arguments": {"target": "NAME"}}]', 'NAME', name)::jsonb
    from pipeline;
  insert into proposal_owner values (1, 2, 'agreed'), (1, 3, 'waiting'), (1, 4, 'waiting')
  `

test "an owner can leave a proposal that an older build stored" {
  with_older_catalog(rows_before_leaving, team => team.go_on_without_cy())
}

test "an extraction that an older build closed as stale stays closed" {
  with_older_catalog(rows_before_leaving, team => {
    expect broken_rule(["update proposal set status = 'stale'"]) is none
    for reply in [agree(team.bo), leave(team.bo), decline(team.bo, 1)] {
      expect reply.text_at("code") == "closed"
    }

    expect team.standing(1) == "stale: ann agreed, bo waiting, cy waiting"
  })
}

// ## Long histories

fn four_clients() -> List<TestClient> {
  [admin(), add_member("ann"), add_member("bo"), add_member("cy")]
}

test "the server agrees with a plain catalog after each request of a history" (seed: u32) {
  set_time_limit(5m)
  with_server(() => _ = history.check_history(four_clients(), seed, 90))
}

// This also shows that the histories above can reach each outcome.
test "the server agrees with a plain catalog through a history that has every outcome" {
  set_time_limit(5m)
  with_server(() => {
    seen = history.check_history(four_clients(), 12, 450)
    expect seen.keys().sorted() == [
      "answer 403",
      "answer 409",
      "applied 200",
      "breaks 409",
      "closed preview 409",
      "declined 200",
      "delete 204",
      "delete 403",
      "dissolve 204",
      "dissolve 403",
      "edit 200",
      "edit 400",
      "edit 403",
      "edit 409",
      "left declined 200",
      "left fewer parameters",
      "left open 200",
      "open 200",
      "other run changed",
      "own run changed",
      "preview 200",
      "preview 409",
      "propose 201",
      "propose 400",
      "propose 409",
      "revise 201",
      "revise 400",
      "revise 409",
      "revision answer 403",
      "revision answer 409",
      "revision applied 200",
      "revision declined 200",
      "revision left 409",
      "revision open 200",
      "several at once",
      "staff withdraw 204",
      "stale revision",
      "withdraw 204",
      "withdraw 403",
    ]
  })
}
