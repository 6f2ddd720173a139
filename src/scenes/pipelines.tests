// Adding and editing pipelines, with and without templates.
import tasks
import /src/core/samples { plain, run, step, use }
import /src/main { with_server }
import ./helpers/requests { add_member, add_pipeline, post_pipeline, put_pipeline, steps_of }
import ./helpers/statements { add_sample_template }

with main

test "a pipeline is stored under a name of its own" {
  with_server(() => {
    ann = add_member("ann")
    written = plain([step("fetch git"), step("build make target=web source=fetch>tree")])
    added = post_pipeline(ann, "web", written)
    expect added.status() == 201 and added.int_at("owner_id") == 2
    expect added.text_at("entries.1.settings.target") == "web"
    expect added.json_at("entries.1.settings.source") == `{"step":"fetch","output":"tree"}`
    expect post_pipeline(ann, "web", []).text_at("code") == "name_taken"
    expect post_pipeline(ann, "", []).status() == 400
  })
}

test "a pipeline whose references don't point back is refused" {
  with_server(() => {
    ann = add_member("ann")
    forward =
      post_pipeline(ann, "web", plain([step("build make in=fetch>tree"), step("fetch git")]))
    expect forward.status() == 400 and forward.text_at("code") == "no_earlier_step"
    expect forward.text_at("field") == "build.in"

    twice = post_pipeline(ann, "web", plain([step("a git"), step("a git")]))
    expect twice.status() == 400 and twice.text_at("code") == "repeated_name"
  })
}

test "an edit is checked as a new pipeline is" {
  with_server(() => {
    ann = add_member("ann")
    (id, _) = (add_pipeline(ann, "web", ["fetch git"]), add_pipeline(ann, "api", []))
    dangling = plain([step("build make in=fetch>tree")])
    expect put_pipeline(ann, id, 1, "web", dangling).text_at("code") == "no_earlier_step"
    expect put_pipeline(ann, id, 1, "api", []).text_at("code") == "name_taken"
    expect ann.get("/pipelines/{id}").int_at("version") == 1
  })
}

test "of two edits of one version, only one is saved" {
  with_server(() => {
    ann = add_member("ann")
    id = add_pipeline(ann, "web", [])
    statuses = tasks.map_index(2, i => put_pipeline(ann, id, 1, "web{i}", []).status())
    winner = statuses.find(200) else panic("neither edit was saved")
    expect statuses.has(409)
    expect ann.get("/pipelines/{id}").text_at("name") == "web{winner}"
  })
}

test "a pipeline may use a template, and is checked as it expands" {
  with_server(() => {
    ann = add_member("ann")
    add_sample_template()
    id = post_pipeline(ann, "web", [use(1, ["a", "b target=web"])]).int_at("id")
    expect steps_of(ann, id) == run(["a git depth=1", "b make in=a>tree target=web"])

    for (entry, code) in [
      (use(2, ["a", "b"]), "no_such_template"),
      (use(1, ["a"]), "misfit"),
      (use(1, ["a", "a"]), "repeated_name"),
      (use(1, ["a", "b target=c>name"]), "no_earlier_step"),
    ] {
      expect put_pipeline(ann, id, 1, "web", [entry]).text_at("code") == code
    }
  })
}
