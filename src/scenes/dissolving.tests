// Deleting a template, which writes its steps back into its users.
import /src/core/samples { plain, run, step, use }
import /src/main { with_server }
import ./helpers/inputs { api_steps, build, deeper, fetch, service_steps, web_steps }
import ./helpers/requests {
  add_member, admin, agree, agree_to_apply, entries_of, post_pipeline, propose, put_pipeline,
  revise, selection, steps_of, version_at,
}
import ./helpers/statements { broken_rule }
import ./helpers/teams { with_team }
import ./helpers/timing { race }

with main

test "deleting a template writes its steps back into every user" {
  deleter = each("proposer", "staff")
  with_team(:similar_runs, team => {
    before = team.expansions()
    team.share_template()
    late = post_pipeline(team.cy, "late", [use(1, ["a", "b"]), use(1, ["c", "d target=b>name"])])
    late_steps = steps_of(team.cy, late.int_at("id"))
    expect team.ann.get("/templates").text_at("items.0.name") == "fetch and build"
    expect team.ann.get("/templates/1").json_at("used_by") == "[1,2,4]"

    expect team.ann.delete("/templates/1").status() == 403
    client = if deleter == "staff" { admin() } else { team.cy }
    expect client.delete("/templates/1").status() == 204
    expect team.ann.get("/templates/1").status() == 404

    expect entries_of(team.ann, 1) == plain(run(web_steps))
    expect entries_of(team.bo, 2) == plain(run(api_steps))
    expect entries_of(team.cy, 4) == plain(late_steps)
    expect team.expansions()[..3] == before and team.versions() == [3, 3, 1, 2]
  })
}

test "after two extractions and a revision, deleting both templates leaves the revised steps" {
  with_server(() => {
    names = ["web", "api", "docs"]
    owners = [add_member("ann"), add_member("bo"), add_member("cy")]
    for at, name in names {
      _ = post_pipeline(owners[at], name, plain(service_steps(name) + [step("lint check")]))
    }

    _ = propose(owners[0])
    _ = propose(owners[0], selection(1, "lint", "lint"))
    agree_to_apply(1, owners)
    agree_to_apply(revise(owners[2], deeper).int_at("id"), owners)
    agree_to_apply(2, owners)
    for id in [1, 2] { expect owners[0].delete("/templates/{id}").status() == 204 }

    for at, name in names {
      revised = ["fetch git depth=9", "build make in=fetch>tree target={name}", "lint check"]
      expect entries_of(owners[0], at + 1) == plain(run(revised))
      expect version_at(owners[0], "/pipelines/{at + 1}") == 6
    }
  })
}

test "dissolving a template closes its revisions, with the owners and answers that they had" {
  with_team(:shared_template, team => {
    _ = revise(team.cy, [fetch, build])
    _ = agree(team.bo, 2)
    expect broken_rule(["delete from pipeline", "delete from template"])
      == "open_revision_is_current"
    expect team.ann.delete("/templates/1").status() == 204
    expect team.standing(2) == "stale: ann waiting, bo agreed"
    expect agree(team.ann, 2).text_at("code") == "closed"
  })
}

test "a pipeline that starts to use a template as it's deleted gets its steps, or is refused" {
  with_team(:similar_runs, team => {
    team.share_template()
    statuses = race(
      () => team.cy.delete("/templates/1").status(),
      () => post_pipeline(team.ann, "late", [use(1, ["a", "b"])]).status(),
    )

    expect statuses == [204, 201] or statuses == [204, 400]
    late = team.ann.get("/pipelines").int_at("items.size") == 4
    expect late == (statuses[1] == 201)
    if late {
      id = team.ann.get("/pipelines").int_at("items.3.id")
      expect entries_of(team.ann, id) == plain(run(["a git depth=1", "b make in=a>tree"]))
    }
  })
}

test "an edit that races a dissolving is either kept or refused" {
  with_team(:similar_runs, team => {
    team.share_template()
    statuses = race(
      () => team.cy.delete("/templates/1").status(),
      () => put_pipeline(team.ann, 1, 2, "web", [use(1, ["a", "b"])]).status(),
    )

    if statuses == [204, 200] {
      expect entries_of(team.ann, 1) == plain(run(["a git depth=1", "b make in=a>tree"]))
      expect team.versions() == [4, 3, 1]
    } else {
      expect statuses == [204, 409]
      expect entries_of(team.ann, 1) == plain(run(web_steps)) and team.versions() == [3, 3, 1]
    }
  })
}
