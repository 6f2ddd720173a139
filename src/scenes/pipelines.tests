// Adding and editing pipelines, with and without templates.
import json
import tasks
import /src/core/samples { plain, run, step, use }
import /src/main { with_server }
import ./helpers/inputs { service_steps }
import ./helpers/requests {
  add_member, add_pipeline, agree, post_pipeline, propose, put_pipeline, selection, steps_of,
}
import ./helpers/statements { add_sample_template }
import ./helpers/teams { with_team }

with main

test "a pipeline is stored under a name of its own" {
  with_server(() => {
    ann = add_member("ann")
    written = plain([step("fetch git"), step("build make target=web source=fetch>tree")])
    added = post_pipeline(ann, "web", written)
    expect added.status() == 201 and added.int_at("owner_id") == 2
    expect added.text_at("entries.1.settings.target") == "web"
    expect added.json_at("entries.1.settings.source") == `{"step":"fetch","output":"tree"}`
    expect post_pipeline(ann, "web", []).text_at("code") == "name_taken"
    expect post_pipeline(ann, "", []).status() == 400
  })
}

test "the next page of pipelines is right, though the last one shown has been deleted" {
  with_team(:three_runs, team => {
    first = team.ann.get("/pipelines?limit=2")
    expect first.int_at("items.size") == 2
    expect first.text_at("items.0.name") == "web" and first.text_at("items.1.name") == "api"
    expect team.bo.delete("/pipelines/2").status() == 204

    rest = team.ann.get("/pipelines?limit=2&after={first.text_at("next")}")
    expect rest.int_at("items.size") == 1 and rest.text_at("items.0.name") == "docs"
    expect json.parse(rest.body).at("next").opt_text() is none
  })
}

test "settings come back in one order, however they were written or rewritten" {
  with_team(:three_runs, team => {
    ann = team.ann
    one = add_pipeline(ann, "one", ["s sh zz=1 b=1 aaa=1"])
    two = add_pipeline(ann, "two", ["s sh aaa=1 b=1 zz=1"])
    before = team.expansions()
    expect before[one - 1] == before[two - 1]

    expect not propose(ann, selection(one, "s", "s")).json_at("template").contains("parameter")
    expect agree(ann).text_at("status") == "applied" and team.expansions() == before
    expect ann.delete("/templates/1").status() == 204 and team.expansions() == before
  })
}

test "a pipeline whose references don't point back is refused" {
  with_server(() => {
    ann = add_member("ann")
    forward =
      post_pipeline(ann, "web", plain([step("build make in=fetch>tree"), step("fetch git")]))
    expect forward.status() == 400 and forward.text_at("code") == "no_earlier_step"
    expect forward.text_at("field") == "build.in"

    twice = post_pipeline(ann, "web", plain([step("a git"), step("a git")]))
    expect twice.status() == 400 and twice.text_at("code") == "repeated_name"
  })
}

test "an edit is checked as a new pipeline is" {
  with_server(() => {
    ann = add_member("ann")
    (id, _) = (add_pipeline(ann, "web", ["fetch git"]), add_pipeline(ann, "api", []))
    dangling = plain([step("build make in=fetch>tree")])
    expect put_pipeline(ann, id, 1, "web", dangling).text_at("code") == "no_earlier_step"
    expect put_pipeline(ann, id, 1, "api", []).text_at("code") == "name_taken"
    expect ann.get("/pipelines/{id}").int_at("version") == 1
  })
}

test "an edit is refused for its owner, then its version, then its steps, and then its name" {
  with_team(:three_runs, team => {
    whole = plain(service_steps("web"))
    only_build = copy whole[1..]
    expect put_pipeline(team.bo, 1, 7, "api", only_build).status() == 403
    for (reply, status, code) in [
      (put_pipeline(team.ann, 1, 7, "api", only_build), 409, "old_version"),
      (put_pipeline(team.ann, 1, 1, "api", only_build), 400, "no_earlier_step"),
      (put_pipeline(team.ann, 1, 1, "api", whole), 409, "name_taken"),
    ] {
      expect reply.status() == status and reply.text_at("code") == code
    }

    expect team.bo.delete("/pipelines/2").status() == 204
    saved = put_pipeline(team.ann, 1, 1, "api", whole)
    expect saved.status() == 200 and saved.int_at("version") == 2
  })
}

test "of two edits of one version, only one is saved" {
  with_server(() => {
    ann = add_member("ann")
    id = add_pipeline(ann, "web", [])
    statuses = tasks.map_index(2, i => put_pipeline(ann, id, 1, "web{i}", []).status())
    winner = statuses.find(200) else panic("neither edit was saved")
    expect statuses.has(409)
    expect ann.get("/pipelines/{id}").text_at("name") == "web{winner}"
  })
}

test "a pipeline may use a template, and is checked as it expands" {
  with_server(() => {
    ann = add_member("ann")
    add_sample_template()
    id = post_pipeline(ann, "web", [use(1, ["a", "b target=web"])]).int_at("id")
    expect steps_of(ann, id) == run(["a git depth=1", "b make in=a>tree target=web"])

    for (entry, code) in [
      (use(2, ["a", "b"]), "no_such_template"),
      (use(1, ["a"]), "misfit"),
      (use(1, ["a", "a"]), "repeated_name"),
      (use(1, ["a", "b target=c>name"]), "no_earlier_step"),
    ] {
      expect put_pipeline(ann, id, 1, "web", [entry]).text_at("code") == code
    }
  })
}
