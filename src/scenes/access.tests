// Who may do what.
import json
import server/access_test { Customer }
import server/request_search
import server/scenarios { anonymous }
import /src/core/revising { ProposedStep }
import /src/core/samples { plain, step, use }
import /src/drafts { Request }
import /src/main { with_server }
import ./helpers/inputs { scan }
import ./helpers/requests {
  add_member, add_pipeline, admin, agree, decline, leave, post_pipeline, propose, put_pipeline,
  revise, selection,
}

with main

test "only staff hand out tokens, and a new token ends the last one" {
  with_server(() => {
    ann = add_member("ann")
    expect post_pipeline(ann, "web", []).status() == 201
    expect post_pipeline(anonymous(), "api", []).status() == 401
    expect ann.post("/accounts/2/token", "").status() == 403
    expect admin().post("/accounts/2/token", "").status() == 201
    expect post_pipeline(ann, "api", []).status() == 401
  })
}

test "everyone reads a pipeline, and only its owner changes it" {
  with_server(() => {
    (ann, bo) = (add_member("ann"), add_member("bo"))
    id = add_pipeline(ann, "web", ["fetch git"])
    expect bo.get("/pipelines").text_at("items.0.name") == "web"
    expect bo.get("/pipelines/{id}/steps").text_at("steps.0.action") == "git"
    expect anonymous().get("/pipelines/{id}").status() == 401

    for other in [bo, admin()] {
      expect put_pipeline(other, id, 1, "mine", []).status() == 403
      expect other.delete("/pipelines/{id}").status() == 403
    }

    expect put_pipeline(ann, id, 1, "site", plain([step("fetch hg")])).int_at("version") == 2
    expect bo.get("/pipelines/{id}").text_at("entries.0.action") == "hg"
    expect ann.delete("/pipelines/{id}").status() == 204
    expect bo.get("/pipelines/{id}").status() == 404
  })
}

fn set_up_member(name: Str) -> Customer {
  member = add_member(name)
  written = plain([step("a {name}"), step("b {name}"), step("c {name}2"), step("d {name}2")])
  id = post_pipeline(member, name, written).int_at("id")
  _ = add_pipeline(member, "{name}'s other", [])
  proposals = ["a", "c", "c", "c"].map(first => {
    propose(member, Request { ..selection(id, first, first), name }).int_at("id")
  })

  _ = decline(member, proposals[1])
  _ = leave(member, proposals[2])
  template_id = agree(member, proposals[0]).int_at("template_id")
  _ = post_pipeline(member, "{name}'s user", [use(template_id, ["a"])])
  kept = ProposedStep { was: 0, name, action: name, settings: Map() }
  _ = revise(member, [json.encode(kept), scan], 1, template_id)
  Customer { people: [member], staff: [admin()], staff_only: ["/accounts/*"] }
}

// This finds each route by itself, and fails if one member can change what's another's. It only
// sees a PUT get through if it sends the other's current version, which it does with this set-up.
// So if that changes, take the owner's check out of PUT, and see that this still fails.
test "members read the whole catalog, and change only their own part" {
  set_time_limit(5m)
  access_test.run(with_server, set_up_member, [
    :shared("GET /*"),
    :shared_input("POST /proposals", "pipeline_id"),
    :shared_input("POST /proposals", "pipelines"),
    :shared_reply("POST /proposals"),
    :shared_input("POST /templates/:id/revisions", "id"),  // Anyone may propose a revision.
    :shared_input("POST /pipelines", "template_id"),
    :shared_input("PUT /pipelines/:id", "template_id"),
    :shared_input("POST /pipelines", "name"),  // Anyone may copy a step's name and action.
    :shared_input("POST /pipelines", "action"),
  ])
}

test "no generated request panics, or breaks one of the database's rules" (
  seed: request_search.Seed,
) {
  set_time_limit(5m)
  request_search.run(with_server, seed, set_up_member, requests: 150)
}
