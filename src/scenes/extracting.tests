// Agreeing to an extraction, or declining it.
import server/test_db
import /src/core/samples { plain, run, step, use }
import /src/drafts { Request }
import /src/main { with_server }
import ./helpers/inputs { api_steps, service_steps, web_steps }
import ./helpers/requests {
  add_member, add_pipeline, admin, agree, agree_to_apply, changed_pipeline, decline, entries_of,
  leave, post_pipeline, propose, put_pipeline, selection, steps_of, version_at, waits_for,
}
import ./helpers/teams { Team, with_team }
import ./helpers/timing { race }

with main

test "the runs are replaced once each owner agrees, and expand as they did" {
  with_team(:similar_runs, team => {
    before = team.expansions()
    _ = propose(team.cy)
    expect agree(team.cy).status() == 403 and agree(admin()).status() == 403
    expect agree(team.ann).text_at("status") == "open"
    expect agree(team.ann).text_at("status") == "open"
    expect team.versions() == [1, 1, 1]

    applied = agree(team.bo)
    expect applied.text_at("status") == "applied" and applied.int_at("template_id") == 1
    expect entries_of(team.ann, 1)
      == [use(1, ["fetch", "build target=web"]), :step(step(web_steps[2]))]
    expect entries_of(team.bo, 2)
      == [:step(step("pick choose")), use(1, ["get", "compile target=pick>name"])]
    expect team.expansions() == before and team.versions() == [2, 2, 1]

    expect agree(team.bo).text_at("code") == "closed"
    expect put_pipeline(team.ann, 1, 1, "web", []).text_at("code") == "old_version"
  })
}

test "one owner's refusal ends a proposal, even after they had agreed" {
  with_team(:similar_runs, team => {
    _ = propose(team.ann)
    _ = agree(team.bo)
    expect decline(team.cy).status() == 403
    expect decline(team.bo).text_at("status") == "declined"
    expect agree(team.ann).text_at("code") == "closed"
      and agree(team.bo).text_at("code") == "closed"
    expect team.ann.get("/proposals/1").text_at("owners.1.answer") == "declined"
    expect team.versions() == [1, 1, 1]
  })
}

test "an owner can list the proposals that wait for them" {
  with_team(:similar_runs, team => {
    for _ in 0..3 { _ = propose(team.cy) }
    _ = agree(team.ann, 1)
    _ = decline(team.bo, 2)

    waiting = team.ann.get("/proposals?waiting_for_me=true")
    expect waiting.int_at("items.size") == 1 and waiting.int_at("items.0.id") == 3
    expect team.cy.get("/proposals?waiting_for_me=true").int_at("items.size") == 0
    expect team.cy.get("/proposals").int_at("items.size") == 3
  })
}

test "odd text is found and kept exactly, and a NUL is refused" {
  with_server(() => {
    ann = add_member("ann")
    odd = `"{é,\}'%`
    written = run(["{odd}1 {odd} {odd}={odd} empty= n=1", "{odd}2 {odd} {odd}={odd} n=2"])
    id = post_pipeline(ann, "odd", plain(written)).int_at("id")
    before = ann.get("/pipelines/{id}/steps").body
    _ = propose(ann, selection(id, written[0].name, written[0].name))
    expect agree(ann).text_at("status") == "applied"
    expect ann.get("/pipelines/{id}/steps").body == before and steps_of(ann, id) == written

    expect post_pipeline(ann, "nul", plain([step("a sh x=\0")])).status() == 400
  })
}

// ## Runs that have changed

test "an edit outside the run is kept, and doesn't stop the proposal" {
  with_team(:similar_runs, team => {
    _ = propose(team.ann)
    _ = agree(team.bo)
    edited = [step("lint check")] + run(api_steps)
    _ = put_pipeline(team.bo, 2, 1, "api", plain(edited))
    expect agree(team.ann).text_at("status") == "applied"
    expect steps_of(team.bo, 2) == edited
  })
}

type Upset = edited | deleted | extracted

test "if one run has gone, none is replaced" {
  upset = each(Upset.all)
  with_team(:similar_runs, team => {
    _ = propose(team.ann)
    _ = agree(team.bo)
    match upset {
      :edited => {
        changed = run([api_steps[0], "get git depth=2", api_steps[2]])
        expect put_pipeline(team.bo, 2, 1, "api", plain(changed)).status() == 200
      }
      :deleted => { expect team.bo.delete("/pipelines/2").status() == 204 }
      :extracted => {
        _ = propose(team.bo, Request { ..selection(2, "get", "get"), pipelines: [3] })
        _ = agree(team.bo, 2)
        expect agree(team.cy, 2).text_at("status") == "applied"
      }
    }

    templates_before = test_db.rows("select id from template")
    refused = agree(team.ann)
    expect changed_pipeline(refused) == 2 and team.standing(1) == "open: ann waiting, bo agreed"
    expect entries_of(team.ann, 1) == plain(run(web_steps))
    expect test_db.rows("select id from template") == templates_before
  })
}

fn Team.set_target_of_docs(self, target: Str) {
  version = version_at(@cy, "/pipelines/3")
  expect put_pipeline(@cy, 3, version, "docs", plain(service_steps(target))).status() == 200
}

test "an owner who has edited their run can't agree, and the rest go on once they leave" {
  with_team(:four_runs, team => {
    team.set_target_of_docs("site")
    expect changed_pipeline(agree(team.cy)) == 3 and waits_for(team.cy) == [1]
    expect agree(team.bo).status() == 200 and agree(team.ann).status() == 200
    expect leave(team.cy).status() == 200
    expect agree(team.ann).text_at("status") == "applied" and team.versions() == [2, 2, 2, 1]
    expect team.cy.get("/templates/1").json_at("used_by") == "[1,2]"
  })
}

test "a run that's edited after its owner agreed holds up the proposal until it's put back" {
  with_team(:four_runs, team => {
    for owner in [team.cy, team.bo] { _ = agree(owner) }
    team.set_target_of_docs("site")
    ann = team.ann.with_header("idempotency-key", "k")
    expect changed_pipeline(agree(ann)) == 3 and changed_pipeline(agree(team.cy)) == 3
    expect team.standing(1) == "open: ann waiting, bo agreed, cy agreed"
    expect team.cy.get("/templates").int_at("items.size") == 0
    expect team.versions() == [1, 1, 2, 1]

    // The refusal didn't use up her key.
    team.set_target_of_docs("docs")
    expect agree(ann).text_at("status") == "applied" and team.versions() == [2, 2, 4, 2]
  })
}

test "a deleted pipeline only stops the agreement that would apply the proposal" {
  with_team(:four_runs, team => {
    _ = agree(team.bo)
    expect team.bo.delete("/pipelines/2").status() == 204
    expect agree(team.bo).status() == 200 and agree(team.cy).status() == 200
    expect changed_pipeline(agree(team.ann)) == 2
    expect leave(team.bo).status() == 200
    template_id = agree(team.ann).int_at("template_id")
    expect team.cy.get("/templates/{template_id}").json_at("used_by") == "[1,3,4]"
  })
}

test "an owner whose run has been extracted can't agree, and can still decline" {
  with_team(:four_runs, team => {
    expect propose(add_member("di")).int_at("id") == 2
    agree_to_apply(2, [team.ann, team.bo, team.cy])
    expect changed_pipeline(agree(team.bo)) == 2
    expect decline(team.bo, 1).text_at("status") == "declined"
  })
}

test "an owner can't agree if any of a pipeline's runs has changed, but can after other edits" {
  with_server(() => {
    (ann, bo) = (add_member("ann"), add_member("bo"))
    _ = add_pipeline(ann, "web", ["a lint"])
    _ = add_pipeline(bo, "api", ["a lint", "b lint"])
    _ = propose(ann, selection(1, "a", "a"))
    _ = put_pipeline(bo, 2, 1, "api", plain(run(["a lint", "c lint"])))
    expect changed_pipeline(agree(bo)) == 2
    _ = put_pipeline(bo, 2, 2, "site", plain(run(["b lint", "x make", "a lint"])))
    agree_to_apply(1, [bo, ann])
  })
}

// ## Races and faults

test "when both owners agree at once, the template is made once" {
  with_team(:similar_runs, team => {
    _ = propose(team.ann)
    statuses = race(() => agree(team.ann).text_at("status"), () => agree(team.bo).text_at("status"))
    expect statuses.sorted() == ["applied", "open"]
    expect team.versions() == [2, 2, 1]
  })
}

test "an edit that races the last agreement either comes first or is refused" {
  lag = each(0s, 120ms)
  with_team(:similar_runs, team => {
    _ = propose(team.ann)
    _ = agree(team.bo)
    edited = run([api_steps[0], "get git depth=2", api_steps[2]])
    statuses = race(
      () => agree(team.ann).status(),
      () => put_pipeline(team.bo, 2, 1, "api", plain(edited)).status(),
      lag,
    )

    if statuses == [409, 200] {
      expect steps_of(team.bo, 2) == edited and team.versions() == [1, 2, 1]
    } else {
      expect statuses == [200, 409]
      expect steps_of(team.bo, 2) == run(api_steps) and team.versions() == [2, 2, 1]
    }
  })
}

test "an owner who backs out as the last one agrees either stops it or is told that it's too late" {
  lag = each(-60ms, 0s, 60ms, 120ms)
  with_team(:similar_runs, team => {
    _ = propose(team.ann)
    _ = agree(team.bo)
    statuses = race(() => agree(team.ann).status(), () => decline(team.bo).status(), lag)

    status = team.cy.get("/proposals/1").text_at("status")
    if statuses == [409, 200] {
      expect status == "declined" and team.versions() == [1, 1, 1]
    } else {
      expect statuses == [200, 409] and status == "applied" and team.versions() == [2, 2, 1]
    }
  })
}

// Unlike a sample of orders, this fails if it stops reaching one of the outcomes.
test "a decline wins a race with the last agreement if it's early, and loses if it's late" {
  with_team(:similar_runs, team => {
    expect team.outcomes_of_racing("decline")
      == ["[409, 200] declined [1, 1, 1]", "[200, 409] applied [2, 2, 2]"]
  })
}

test "of two proposals for one run that are agreed at once, one is applied and one stays open" {
  with_team(:similar_runs, team => {
    before = team.expansions()
    for id in [1, 2] {
      _ = propose(team.cy)
      _ = agree(team.bo, id)
    }

    statuses = race(() => agree(team.ann, 1).status(), () => agree(team.ann, 2).status())
    expect [(statuses[0], team.standing(1)), (statuses[1], team.standing(2))].sorted()
      == [(200, "applied: ann agreed, bo agreed"), (409, "open: ann waiting, bo agreed")]
    expect team.cy.get("/templates").int_at("items.size") == 1
    expect team.expansions() == before and team.versions() == [2, 2, 1]
  })
}

test "whatever fails, an extraction and a dissolving are each done once and whole" {
  set_time_limit(5m)
  with_team(:similar_runs, team => {
    before = team.expansions()
    _ = propose(team.cy)
    _ = agree(team.ann)

    bo = team.bo.with_header("idempotency-key", "k")
    _ = simulate(() => agree(bo))
    expect team.versions() == [1, 1, 1] or team.versions() == [2, 2, 1]
    template_id = agree(bo).int_at("template_id")
    expect team.expansions() == before and team.versions() == [2, 2, 1]

    cy = team.cy.with_header("idempotency-key", "k")
    _ = simulate(() => cy.delete("/templates/{template_id}"))
    expect team.versions() == [2, 2, 1] or team.versions() == [3, 3, 1]
    expect cy.delete("/templates/{template_id}").status() == 204
    expect team.expansions() == before and team.versions() == [3, 3, 1]
  })
}
