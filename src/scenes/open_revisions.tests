// Proposing a revision, whom it asks, and its previews.
import json
import tasks
import /src/core/revising { ProposedStep }
import /src/core/samples { run, use }
import /src/main
import ./helpers/inputs { bazel, build, fetch, scan }
import ./helpers/requests {
  add_pipeline, add_user, agree, agree_to_apply, breakage, decline, entries_of, post_pipeline,
  preview, previewed, propose, put_pipeline, revise, save_again, selection, step_names, waits_for,
}
import ./helpers/teams { with_team }

with main

test "anyone proposes a revision, which shows its template, its steps and who has to agree" {
  with_team(:shared_template, team => {
    proposal = revise(team.cy, [fetch, scan, build])
    expect proposal.status() == 201 and proposal.text_at("kind") == "revision"
    expect proposal.text_at("name") == "revised" and proposal.int_at("proposer_id") == 4
    expect proposal.int_at("template_id") == 1 and proposal.json_at("runs") == "[]"
    expect json.decode<List<ProposedStep>>(proposal.json_at("steps"))
      == [fetch, scan, build].map(one => json.decode<ProposedStep>(one))
    expect not proposal.json_at("steps.1").contains("was")
    expect team.standing(2) == "open: ann waiting, bo waiting"

    expect team.bo.get("/proposals/2").body == proposal.body
    listed = team.bo.get("/proposals?waiting_for_me=true")
    expect listed.text_at("items.0.kind") == "revision"
      and listed.int_at("items.0.template_id") == 1
  })
}

test "a revision that's refused makes no proposal" {
  with_team(:shared_template, team => {
    for (reply, code, field) in [
      (
        revise(team.cy, [fetch.replace(`{"fixed": "1"}`, `"parameter"`), build]),
        "new_parameter",
        "steps[0].settings.depth",
      ),
      (revise(team.cy, [fetch, fetch]), "bad_was", "steps[1].was"),
      (revise(team.cy, [fetch.replace("0", "-1")]), "bad_was", "steps[0].was"),
      (
        revise(team.cy, [build.replace("0", "1"), fetch]),
        "no_earlier_step",
        "steps[0].settings.in",
      ),
      (
        revise(team.cy, [fetch, scan.replace("0", "-1")]),
        "no_earlier_step",
        "steps[1].settings.src",
      ),
      (revise(team.cy, []), "no_steps", "steps"),
      (revise(team.cy, [fetch] + List.filled(500, scan)), "too_large", "steps"),
    ] {
      expect reply.status() == 400 and reply.text_at("code") == code
      expect reply.text_at("field") == field
    }

    outdated = revise(team.cy, [fetch], version: 2)
    expect outdated.status() == 409 and outdated.text_at("code") == "old_version"
    expect revise(team.cy, [fetch], template_id: 2).status() == 404
    expect revise(team.cy, [fetch.replace("git", `\u0000`)]).status() == 400
    expect team.cy.get("/proposals").int_at("items.size") == 1
  })
}

test "a revision is declined by any owner, and withdrawn by its proposer" {
  with_team(:shared_template, team => {
    for _ in 0..2 { _ = revise(team.cy, [fetch, build]) }
    _ = agree(team.ann, 2)
    expect agree(team.cy, 2).status() == 403 and decline(team.cy, 2).status() == 403
    expect decline(team.bo, 2).int_at("template_id") == 1
    expect team.standing(2) == "declined: ann agreed, bo declined"
    expect agree(team.bo, 2).text_at("code") == "closed"

    expect team.ann.delete("/proposals/3").status() == 403
    expect team.cy.delete("/proposals/3").status() == 204
    expect agree(team.ann, 3).status() == 404
  })
}

// ## Its owners

test "an owner is asked again when a pipeline of theirs changes, or another starts to use it" {
  with_team(:shared_template, team => {
    _ = revise(team.cy, [fetch, build])
    _ = agree(team.bo, 2)
    other = add_pipeline(team.bo, "other", ["lint check"])
    expect put_pipeline(team.bo, 2, 1, "api", entries_of(team.bo, 2)).status() == 409
    expect save_again(team.bo, other).status() == 200 and save_again(team.ann, 1).status() == 200
    expect team.standing(2) == "open: ann waiting, bo agreed" and waits_for(team.bo) == []

    _ = save_again(team.bo, 2)
    expect team.standing(2) == "open: ann waiting, bo waiting" and waits_for(team.bo) == [2]

    _ = agree(team.bo, 2)
    _ = put_pipeline(team.bo, other, 2, "other", [use(1, ["a", "b"])])
    expect waits_for(team.bo) == [2]

    // Undoing the change doesn't bring the agreement back.
    _ = team.bo.delete("/pipelines/{other}")
    expect waits_for(team.bo) == [2]
  })
}

test "a new user's owner is asked, and drops out with their last use" {
  with_team(:shared_template, team => {
    _ = revise(team.cy, [fetch, build])
    (first, second) = (add_user(team.cy, "first"), add_user(team.cy, "second"))
    expect team.standing(2) == "open: ann waiting, bo waiting, cy waiting"

    _ = agree(team.cy, 2)
    _ = put_pipeline(team.cy, first, 1, "first", [])
    expect team.standing(2) == "open: ann waiting, bo waiting, cy agreed"
    _ = team.cy.delete("/pipelines/{second}")
    expect team.standing(2) == "open: ann waiting, bo waiting"
    expect agree(team.cy, 2).status() == 403 and decline(team.cy, 2).status() == 403

    _ = add_user(team.cy, "third")
    expect waits_for(team.cy) == [2]
  })
}

test "the template's owner stays without a use" {
  with_team(:shared_template, team => {
    _ = revise(team.cy, [fetch, build])
    _ = agree(team.ann, 2)
    _ = put_pipeline(team.ann, 1, 2, "web", [])
    _ = put_pipeline(team.bo, 2, 2, "api", [])
    expect team.standing(2) == "open: ann agreed"
  })
}

test "extracting or dissolving another template asks a pipeline's owner again" {
  with_team(:shared_template, team => {
    _ = revise(team.cy, [fetch, build])
    _ = add_pipeline(team.cy, "docs", ["scan audit"])
    _ = propose(team.cy, selection(2, "scan", "scan"))
    _ = agree(team.bo, 2)
    _ = agree(team.bo, 3)
    expect agree(team.cy, 3).text_at("status") == "applied" and waits_for(team.bo) == [2]

    _ = agree(team.bo, 2)
    expect team.cy.delete("/templates/2").status() == 204 and waits_for(team.bo) == [2]
    expect team.standing(2) == "open: ann waiting, bo waiting"
  })
}

test "revising one of a pipeline's templates asks its owner again about the other's revision" {
  with_team(:shared_template, team => {
    _ = add_pipeline(team.cy, "docs", ["scan audit"])
    _ = propose(team.cy, selection(2, "scan", "scan"))
    agree_to_apply(2, [team.bo, team.cy])

    // Both revisions add a step called lint, so each changes what the other would do to api.
    lint = `{"name": "lint", "action": "check", "settings": {}}`
    _ = revise(team.cy, [fetch, build, lint])
    _ = revise(team.cy, [lint], template_id: 2)
    _ = agree(team.bo, 3)
    agree_to_apply(4, [team.bo, team.cy])
    expect team.standing(3) == "open: ann waiting, bo waiting"
    agree_to_apply(3, [team.ann, team.bo])
    expect step_names(team.cy, 2) == "get compile lint-2 lint"
  })
}

test "a closed proposal keeps the owners and answers that it closed with" {
  with_team(:shared_template, team => {
    _ = revise(team.cy, [fetch, build])
    _ = agree(team.ann, 2)
    _ = decline(team.bo, 2)
    _ = save_again(team.ann, 1)
    _ = team.bo.delete("/pipelines/2")
    _ = add_user(team.cy, "late")
    expect team.standing(2) == "declined: ann agreed, bo declined"
    expect team.standing(1) == "applied: ann agreed, bo agreed"
  })
}

test "an owner who comes or goes as a revision is proposed is asked only if they're a user" {
  with_team(:shared_template, team => {
    _ = simulate(only: [], () => tasks.map_index(3, i => match i {
      0 => revise(team.ann, [fetch, build]).status()
      1 => add_user(team.cy, "late")
      else => team.bo.delete("/pipelines/2").status()
    }))

    expect team.standing(waits_for(team.ann)[0]) == "open: ann waiting, cy waiting"
  })
}

// ## Previews

test "a preview shows a pipeline's steps as the revision would leave them, and changes nothing" {
  with_team(:shared_template, team => {
    _ = add_pipeline(team.cy, "docs", ["scan audit"])
    before = team.expansions()
    _ = revise(team.cy, [fetch, scan, build])
    expect previewed(team.cy, 2) == run([
      "get git depth=1",
      "scan-2 trivy src=get>tree",
      "compile make in=get>tree target=api registry=new",
      "scan audit",
    ])

    expect preview(team.cy, 3).body == before[2]
    expect team.expansions() == before and team.versions() == [2, 2, 1]
  })
}

test "only an open revision is previewed" {
  with_team(:shared_template, team => {
    _ = revise(team.cy, [fetch, build])
    _ = decline(team.bo, 2)
    unused = add_pipeline(team.cy, "docs", ["scan audit"])
    for id in [1, unused] {
      expect preview(team.cy, id).status() == 409
        and preview(team.cy, id).text_at("code") == "closed"
    }

    expect propose(team.cy, selection(2, "scan", "scan")).int_at("id") == 3
    for other in ["1", "3", "4", "0", "-1", "x", "", "9".repeat(20)] {
      expect team.cy.get("/pipelines/2/steps?proposal={other}").status() == 404
    }

    expect preview(team.cy, 9).status() == 404
  })
}

test "a preview names the pipeline that would break, and what's wrong" {
  with_team(:shared_template, team => {
    _ = revise(team.bo, [fetch, bazel])
    expect previewed(team.cy, 2) == run(["get git depth=1", "build bazel", "scan audit"])
    refused = preview(team.cy, 1)
    expect breakage(refused) == "web.ship.image"
    expect refused.contains("break pipeline 1. A reference has to name an earlier step.")

    long = "x".repeat(99)
    _ = revise(team.bo, [fetch, build, scan.replace("scan", long), scan.replace("scan", long)])
    expect breakage(preview(team.cy, 2, 3)) == "api.{long}"

    _ = revise(team.bo, [fetch, build.replace("new", "x".repeat(256 << 10))])
    expect breakage(preview(team.cy, 2, 4)) == "api.entries"
  })
}

test "a revision can't leave an argument, or another template, without its earlier step" {
  with_team(:shared_template, team => {
    id = post_pipeline(team.cy, "own", [use(1, ["a", "b target=a>name"])]).int_at("id")
    _ = revise(team.cy, [
      `{"was": 1, "name": "b", "action": "make", "settings": {"target": "parameter"}}`,
      fetch,
    ])
    expect breakage(preview(team.cy, id)) == "own.b.target"

    // Both pipelines spell the reference alike, so it's fixed in the template 2.
    _ = add_pipeline(team.ann, "twin", ["build sh", "ship push image=build>digest"])
    _ = propose(team.ann, selection(1, "ship", "ship"))
    expect agree(team.ann, 3).int_at("template_id") == 2
    _ = revise(team.cy, [fetch, bazel])
    expect breakage(preview(team.cy, 1, 4)) == "web.ship.image"
    expect breakage(agree(team.ann, 4)) == "web.ship.image"
  })
}
