// Leaving an extraction.
import json
import /src/core/samples { fetch_and_build, plain }
import /src/core/templates { Template }
import /src/drafts { Request }
import /src/main
import ./helpers/inputs { build, fetch, service_steps }
import ./helpers/requests {
  add_member, admin, agree, changed_pipeline, decline, entries_of, leave, post_pipeline, propose,
  proposed_pipelines, put_pipeline, revise, selection,
}
import ./helpers/teams { with_team }
import ./helpers/timing { race }

with main

test "one team stays out, and the rest go on" {
  with_team(:four_runs, team => {
    _ = agree(team.ann)
    team.go_on_without_cy()
  })
}

test "when the last one who's waiting leaves, it takes another agreement to apply it" {
  with_team(:four_runs, team => {
    for owner in [team.ann, team.bo] { _ = agree(owner) }
    expect leave(team.cy).status() == 200 and team.standing(1) == "open: ann agreed, bo agreed"
    expect team.versions() == [1, 1, 1, 1]
    expect agree(team.bo).text_at("status") == "applied" and team.versions() == [2, 2, 1, 1]
  })
}

test "a proposer who leaves still owns the template" {
  with_team(:four_runs, team => {
    _ = agree(team.ann)
    left = leave(team.ann)
    expect (left.int_at("id"), left.int_at("proposer_id")) == (1, 2)
    expect left.text_at("name") == "fetch and build" and left.json_at("is_partial") == "false"

    _ = agree(team.bo)
    expect agree(team.cy).text_at("status") == "applied" and team.versions() == [1, 2, 2, 2]
    shown = team.cy.get("/templates/1")
    expect shown.int_at("owner_id") == 2 and shown.json_at("used_by") == "[2,3,4]"
  })
}

test "a proposer who leaves can still withdraw it" {
  with_team(:four_runs, team => {
    _ = leave(team.ann)
    expect team.ann.delete("/proposals/1").status() == 204 and agree(team.bo).status() == 404
  })
}

test "leaving is declining if it would leave fewer than two runs" {
  with_team(:four_runs, team => {
    _ = leave(team.cy)
    left = leave(team.bo)
    expect left.status() == 200 and proposed_pipelines(left) == [1, 2]
    expect team.standing(1) == "declined: ann waiting, bo declined"

    refused = leave(team.ann)
    expect refused.status() == 409 and refused.text_at("code") == "closed"
    expect leave(team.cy).status() == 403 and team.cy.get("/proposals/1").body == left.body
  })
}

test "one owner's two runs are enough" {
  with_team(:four_runs, team => {
    for owner in [team.ann, team.bo] { _ = leave(owner) }
    expect agree(team.cy).text_at("status") == "applied" and team.versions() == [1, 1, 2, 2]
  })
}

test "only an owner leaves, and nobody leaves a revision" {
  with_team(:four_runs, team => {
    di = add_member("di")
    before = di.get("/proposals/1").body
    expect leave(di).status() == 403 and leave(admin()).status() == 403
    expect leave(team.ann, 999).status() == 404 and di.get("/proposals/1").body == before

    for owner in [team.ann, team.bo, team.cy] { _ = agree(owner) }
    expect revise(di, [fetch.replace(`"1"`, `"9"`), build]).int_at("id") == 2
    _ = agree(team.bo, 2)
    refused = leave(team.bo, 2)
    expect refused.status() == 409 and refused.text_at("code") == "is_revision"
    expect leave(di, 2).status() == 403
    expect team.standing(2) == "open: ann waiting, bo agreed, cy waiting"

    _ = decline(team.cy, 2)
    for id in [1, 2] { expect leave(team.bo, id).text_at("code") == "closed" }
    expect team.standing(1) == "applied: ann agreed, bo agreed, cy agreed"
  })
}

// ## What is left

test "a leaver's runs go, even if they've been edited or deleted" {
  with_team(:four_runs, team => {
    expect put_pipeline(team.cy, 3, 1, "docs", plain(service_steps("site"))).status() == 200
    expect team.cy.delete("/pipelines/4").status() == 204
    expect proposed_pipelines(leave(team.cy)) == [1, 2]
    _ = agree(team.ann)
    expect agree(team.bo).text_at("status") == "applied"
    expect entries_of(team.cy, 3) == plain(service_steps("site"))
  })
}

test "a deleted pipeline's run goes when anyone leaves, and so does an owner who has no other" {
  with_team(:four_runs, team => {
    _ = team.bo.delete("/pipelines/2")
    expect proposed_pipelines(leave(team.ann)) == [3, 4] and team.standing(1) == "open: cy waiting"
  })
}

test "an owner whose only pipeline is deleted can leave, and its run doesn't count for another" {
  with_team(:four_runs, team => {
    _ = propose(team.ann)
    _ = team.bo.delete("/pipelines/2")
    expect proposed_pipelines(leave(team.bo)) == [1, 3, 4]
    expect team.standing(1) == "open: ann waiting, cy waiting"

    expect proposed_pipelines(leave(team.cy, 2)) == [1, 2, 3, 4]
    expect team.standing(2) == "declined: ann waiting, bo waiting, cy declined"
  })
}

test "a setting that only differed for whoever left is no longer a parameter" {
  with_team(:similar_runs, team => {
    before = team.expansions()
    proposal = propose(team.cy, Request { ..selection(3), max_differences: 9 })
    expect proposal.text_at("template.steps.0.settings.depth") == "parameter"
    _ = agree(team.ann)

    left = leave(team.cy)
    expect json.decode<Template>(left.json_at("template")) == fetch_and_build()
    expect left.json_at("runs.0.steps.0") == `{"name":"fetch","arguments":{}}`
    expect agree(team.bo).text_at("status") == "applied" and team.expansions() == before
    expect json.decode<Template>(team.cy.get("/templates/1").json_at("template"))
      == fetch_and_build()
  })
}

test "leaving goes by the runs as they were proposed, and adds none" {
  with_team(:four_runs, team => {
    _ = agree(team.bo)
    _ = put_pipeline(team.bo, 2, 1, "api", plain(service_steps("web")))
    _ = post_pipeline(team.ann, "late", plain(service_steps("late")))
    left = leave(team.cy)
    expect proposed_pipelines(left) == [1, 2]
    expect left.text_at("runs.1.steps.1.arguments.target") == "api"
    expect team.standing(1) == "open: ann waiting, bo agreed"
    expect changed_pipeline(agree(team.ann)) == 2
  })
}

// ## Races and faults

test "an owner who leaves as the last one agrees is left alone, or is told that it's too late" {
  with_team(:similar_runs, team => {
    expect team.outcomes_of_racing("leave")
      == ["[200, 200] applied [2, 1, 2]", "[200, 409] applied [2, 2, 2]"]
  })
}

test "an agreement that races a leaving is kept" {
  with_team(:four_runs, team => {
    statuses = race(() => agree(team.ann).status(), () => leave(team.cy).status())

    expect statuses == [200, 200] and team.standing(1) == "open: ann agreed, bo waiting"
  })
}

test "when two owners leave at once, and only one can, the other declines" {
  with_team(:four_runs, team => {
    statuses = race(() => leave(team.bo).text_at("status"), () => leave(team.cy).text_at("status"))
    expect statuses.sorted() == ["declined", "open"]

    runs = proposed_pipelines(team.ann.get("/proposals/1"))
    expect (team.standing(1), runs)
      == if statuses[0] == "open" {
        ("declined: ann waiting, cy declined", [1, 3, 4])
      } else {
        ("declined: ann waiting, bo declined", [1, 2])
      }
  })
}

test "whatever fails, an owner leaves wholly or not at all" {
  set_time_limit(5m)
  with_team(:similar_runs, team => {
    _ = propose(team.ann, Request { ..selection(), max_differences: 4 })
    before = agree(team.ann).body

    cy = team.cy.with_header("idempotency-key", "k")
    _ = simulate(() => leave(cy))
    shown = team.cy.get("/proposals/1").body
    left = leave(cy)
    expect shown == before or shown == left.body
    expect json.decode<Template>(left.json_at("template")) == fetch_and_build()
    expect proposed_pipelines(left) == [1, 2] and team.standing(1) == "open: ann agreed, bo waiting"
  })
}
