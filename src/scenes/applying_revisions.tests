// Agreeing to a revision, and what it then does to the template and its users.
import json
import /src/core/samples { step, use }
import /src/core/steps { Step }
import /src/drafts { Request }
import /src/main
import ./helpers/inputs { bazel, build, fetch, numbered_steps, scan }
import ./helpers/requests {
  add_pipeline, add_user, agree, agree_to_apply, breakage, decline, entries_of, post_pipeline,
  preview, previewed, propose, put_pipeline, revise, save_again, selection, step_names, steps_of,
  waits_for,
}
import ./helpers/teams { with_team }
import ./helpers/timing { race }

with main

test "the last agreement revises the template and its users, as they were previewed" {
  with_team(:shared_template, team => {
    team.move_to_a_new_registry()
    expect put_pipeline(team.ann, 1, 2, "web", []).text_at("code") == "old_version"
    expect save_again(team.ann, 1).status() == 200
  })
}

test "a new step gets a name of its own in each use" {
  with_team(:shared_template, team => {
    twice = post_pipeline(team.cy, "twice", [use(1, ["a", "b"]), use(1, ["c", "d"])]).int_at("id")
    _ = revise(team.cy, [fetch, scan, build])
    agree_to_apply(2, [team.ann, team.bo, team.cy])
    expect step_names(team.cy, 1) == "fetch scan build ship"
    expect step_names(team.cy, 2) == "get scan-2 compile scan"
    expect step_names(team.cy, twice) == "a scan b c scan-2 d"
    expect steps_of(team.cy, 2)[1] == step("scan-2 trivy src=get>tree")
    expect steps_of(team.cy, twice)[4] == step("scan-2 trivy src=c>tree")
  })
}

test "a parameter that's fixed loses its arguments" {
  with_team(:shared_template, team => {
    _ = revise(team.cy, [fetch, build.replace(`"parameter"`, `{"fixed": "all"}`)])
    agree_to_apply(2, [team.ann, team.bo])
    expect entries_of(team.cy, 1)[0] == use(1, ["fetch", "build"])
    expect entries_of(team.cy, 2)[0] == use(1, ["get", "compile"])
    revised = [1, 2].map(id => steps_of(team.cy, id))
    expect revised.all(listed => listed[1].settings["target"] == :text("all"))

    expect team.ann.delete("/templates/1").status() == 204
    expect [1, 2].map(id => steps_of(team.cy, id)) == revised
  })
}

test "edits don't make a revision stale, and only an agreement applies it" {
  with_team(:shared_template, team => {
    _ = revise(team.cy, [fetch, build])
    _ = agree(team.ann, 2)
    _ = put_pipeline(team.ann, 1, 2, "site", entries_of(team.ann, 1))
    late = add_user(team.cy, "late")
    expect team.standing(2) == "open: ann waiting, bo waiting, cy waiting"
    expect waits_for(team.ann) == [2]

    for owner in [team.ann, team.bo] { expect agree(owner, 2).text_at("status") == "open" }
    _ = team.cy.delete("/pipelines/{late}")
    expect team.standing(2) == "open: ann agreed, bo agreed"
    expect agree(team.bo, 2).text_at("status") == "applied"
    expect team.template_version() == 2 and team.versions() == [4, 3]
  })
}

// ## Pipelines that would break

test "an owner can't agree until their pipeline does without a step that's removed" {
  is_last = each(false, true)
  with_team(:shared_template, team => {
    _ = revise(team.bo, [fetch, bazel])
    if is_last { _ = agree(team.bo, 2) }
    before = team.standing(2)
    expect breakage(agree(team.ann, 2)) == "web.ship.image"
    expect team.standing(2) == before
    expect team.template_version() == 1 and team.versions() == [2, 2]

    _ = put_pipeline(team.ann, 1, 2, "web", copy entries_of(team.ann, 1)[..1])
    agree_to_apply(2, if is_last { List.filled(1, team.ann) } else { [team.ann, team.bo] })
    expect step_names(team.cy, 1) == "fetch build-2" and step_names(team.cy, 2) == "get build scan"
  })
}

test "a full pipeline has no room for a new step, and an unused template only needs its owner" {
  with_team(:shared_template, team => {
    full = entries_of(team.bo, 2) + numbered_steps(497)
    expect put_pipeline(team.bo, 2, 2, "api", full).status() == 200
    _ = revise(team.cy, [fetch, scan, build])
    expect breakage(agree(team.bo, 2)) == "api.entries"
    expect decline(team.bo, 2).text_at("status") == "declined"
    expect preview(team.bo, 2).text_at("code") == "closed"

    _ = team.ann.delete("/pipelines/1")
    _ = team.bo.delete("/pipelines/2")
    _ = revise(team.cy, [fetch, build])
    expect team.standing(3) == "open: ann waiting"
    agree_to_apply(3, [team.ann])

    expect revise(team.ann, [fetch], version: 2).status() == 201
    expect team.ann.delete("/templates/1").status() == 204
    expect team.standing(4) == "stale: ann waiting"
  })
}

test "a revision may fill a pipeline to the byte, counting its own arguments for other templates" {
  excess = each(0, 1)
  with_team(:shared_template, team => {
    id = add_pipeline(team.cy, "docs", ["a sh x=1", "b sh y=1"])
    _ = propose(team.cy, Request { ..selection(id, "a", "a"), max_differences: 2 })
    agree_to_apply(2, [team.cy])
    _ = revise(team.cy, [fetch, scan, build])

    // Bo's first pipeline uses the template 2 with another of its parameters.
    _ = put_pipeline(team.bo, 2, 2, "api", [use(1, ["a", "b"]), use(2, ["c x=1"])])
    full = post_pipeline(team.bo, "full", [use(1, ["a", "b"]), use(2, ["c y="])]).int_at("id")
    shown = json.decode<List<Step>>(preview(team.bo, full, 3).json_at("steps"))
    filler = "y".repeat((256 << 10) - shown.sum(one => json.encode(one).size) + excess)
    saved = put_pipeline(team.bo, full, 1, "full", [use(1, ["a", "b"]), use(2, ["c y={filler}"])])
    expect saved.status() == 200

    if excess == 0 {
      agree_to_apply(3, [team.ann, team.bo])
      expect save_again(team.bo, full).status() == 200
    } else {
      expect breakage(agree(team.bo, 3)) == "full.entries"
    }
  })
}

// ## Races and faults

test "when a revision's owners agree at once, it's applied once" {
  with_team(:shared_template, team => {
    _ = revise(team.cy, [fetch, build])
    statuses =
      race(() => agree(team.ann, 2).text_at("status"), () => agree(team.bo, 2).text_at("status"))

    expect statuses.sorted() == ["applied", "open"]
    expect team.template_version() == 2 and team.versions() == [3, 3]
  })
}

test "an edit that races a revision's last agreement either holds it up or is refused" {
  with_team(:shared_template, team => {
    _ = revise(team.cy, [fetch, build])
    _ = agree(team.bo, 2)
    statuses = race(
      () => agree(team.ann, 2).status(),
      () => put_pipeline(team.bo, 2, 2, "api", [use(1, ["a", "b"])]).status(),
    )

    if statuses == [200, 200] {
      expect team.standing(2) == "open: ann agreed, bo waiting"
      expect team.template_version() == 1 and team.versions() == [2, 3]
      expect step_names(team.cy, 2) == "a b"
    } else {
      expect statuses == [200, 409] and team.standing(2) == "applied: ann agreed, bo agreed"
      expect team.template_version() == 2 and team.versions() == [3, 3]
      expect step_names(team.cy, 2) == "get compile scan"
    }
  })
}

test "a new user that races a revision's last agreement is asked, or has to fit the new template" {
  with_team(:shared_template, team => {
    _ = revise(team.cy, [fetch, scan, build])
    _ = agree(team.bo, 2)
    statuses = race(
      () => agree(team.ann, 2).status(),
      () => post_pipeline(team.cy, "late", [use(1, ["a", "b"])]).status(),
    )

    if statuses == [200, 201] {
      expect team.standing(2) == "open: ann agreed, bo agreed, cy waiting"
      expect team.template_version() == 1 and team.versions() == [2, 2, 1]
    } else {
      expect statuses == [200, 400]
      expect team.template_version() == 2 and team.versions() == [3, 3]
    }
  })
}

test "of two revisions that are agreed at once, one is applied and one is stale" {
  with_team(:shared_template, team => {
    _ = agree(team.bo, revise(team.cy, [fetch, build]).int_at("id"))
    _ = agree(team.bo, revise(team.cy, [fetch, scan, build]).int_at("id"))
    previews = [2, 3].map(id => copy preview(team.cy, 2, id).body)
    statuses = race(() => agree(team.ann, 2).status(), () => agree(team.ann, 3).status())
    expect statuses.sorted() == [200, 409]
    expect team.template_version() == 2 and team.versions() == [3, 3]

    winner = if statuses[0] == 200 { 0 } else { 1 }
    expect team.cy.get("/pipelines/2/steps").body == previews[winner]
    expect team.standing(3 - winner) == "stale: ann waiting, bo agreed"
  })
}

test "a revision that races a dissolving comes first, or is stale" {
  with_team(:shared_template, team => {
    _ = revise(team.cy, [fetch, build])
    _ = agree(team.ann, 2)
    statuses =
      race(() => agree(team.bo, 2).status(), () => team.ann.delete("/templates/1").status())

    registry = team.cy.get("/pipelines/2").text_at("entries.1.settings.registry")
    if statuses == [200, 204] {
      expect registry == "new" and team.standing(2) == "applied: ann agreed, bo agreed"
    } else {
      expect statuses == [409, 204]
      expect registry == "old" and team.standing(2) == "stale: ann agreed, bo waiting"
    }
  })
}

test "whatever fails, a revision is applied once and whole" {
  set_time_limit(5m)
  with_team(:shared_template, team => {
    _ = revise(team.cy, [fetch, scan, build])
    _ = agree(team.ann, 2)
    previews = [1, 2].map(id => previewed(team.cy, id))

    bo = team.bo.with_header("idempotency-key", "k")
    _ = simulate(() => agree(bo, 2))
    after = (team.template_version(), team.versions())
    expect after == (1, [2, 2]) or after == (2, [3, 3])
    expect agree(bo, 2).text_at("status") == "applied"
    expect team.template_version() == 2 and team.versions() == [3, 3]
    expect [1, 2].map(id => steps_of(team.cy, id)) == previews
  })
}
