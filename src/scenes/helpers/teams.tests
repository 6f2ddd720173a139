// Ann, Bo and Cy, and the catalogs that most scenes start them with.
import server/scenarios { TestClient }
import /src/core/samples { plain, step }
import /src/main { with_server }
import ./inputs { api_steps, build, fetch, scan, service_steps, web_steps }
import ./requests {
  add_member, add_pipeline, agree, agree_to_apply, answer, decline, leave, listed_ids,
  post_pipeline, preview, propose, proposed_pipelines, revise, selection, steps_of, version_at,
  waits_for,
}
import ./timing { overlap }

// They have the accounts 2, 3 and 4.
pub data Team { ann: TestClient, bo: TestClient, cy: TestClient }

// What the team starts with. Pipelines have their ids in the order that they're named here.
pub type Catalog =
  // Ann's web and Bo's api have nearly the same run, and Cy's docs has one that's less alike.
  | similar_runs
  // Ann's web and Bo's api, both at version 2, share her template 1. It came from the proposal 1.
  | shared_template
  // Ann's web, Bo's api and Cy's docs have just one run each, which differ only in their target.
  | three_runs
  // Cy also has blog, and Ann has made the proposal 1, which has a run in all four.
  | four_runs

pub fn with_team(catalog: Catalog, scene: fn(Team)) {
  with_server(() => {
    team = Team { ann: add_member("ann"), bo: add_member("bo"), cy: add_member("cy") }
    team.fill(catalog)
    scene(team)
  })
}

fn Team.fill(self, catalog: Catalog) {
  match catalog {
    :similar_runs => {
      _ = add_pipeline(@ann, "web", web_steps)
      _ = add_pipeline(@bo, "api", api_steps)
      _ = add_pipeline(@cy, "docs", ["fetch git depth=9", "build make site=yes"])
    }
    :shared_template => {
      _ = add_pipeline(@ann, "web", [
        "fetch git depth=1",
        "build make in=fetch>tree target=web registry=old",
        "ship push image=build>digest",
      ])

      _ = add_pipeline(@bo, "api", [
        "get git depth=1",
        "compile make in=get>tree target=api registry=old",
        "scan audit",
      ])

      _ = propose(@ann)
      agree_to_apply(1, [@ann, @bo])
    }
    :three_runs => for (owner, name) in [(@ann, "web"), (@bo, "api"), (@cy, "docs")] {
      _ = post_pipeline(owner, name, plain(service_steps(name)))
    }
    :four_runs => {
      @fill(:three_runs)
      _ = post_pipeline(@cy, "blog", plain(service_steps("blog")))
      expect proposed_pipelines(propose(@ann)) == [1, 2, 3, 4]
    }
  }
}

// ## Looking at the catalog

// The exact bytes of each pipeline's expanded steps, in order of id.
pub fn Team.expansions(self) -> List<Text> {
  listed_ids(@cy, "/pipelines").map(id => copy @cy.get("/pipelines/{id}/steps").body)
}

// Each pipeline's version, in order of id.
pub fn Team.versions(self) -> List<Int> {
  listed_ids(@cy, "/pipelines").map(id => version_at(@cy, "/pipelines/{id}"))
}

pub fn Team.template_version(self) -> Int { version_at(@cy, "/templates/1") }

// The proposal's status and its owners' answers, as in "open: ann agreed, bo waiting".
pub fn Team.standing(self, id: Int) -> Text {
  shown = @cy.get("/proposals/{id}")
  answers = List.filled_by(shown.int_at("owners.size"), i => {
    name = ["admin", "ann", "bo", "cy"][shown.int_at("owners.{i}.owner_id") - 1]
    "{name} {shown.text_at("owners.{i}.answer")}"
  })

  "{shown.text_at("status")}: {answers.join(", ")}"
}

// ## Stories that several scenes share

// In `similar_runs`, Cy proposes the template 1, which Ann and Bo then use.
pub fn Team.share_template(self) {
  _ = propose(@cy)
  agree_to_apply(1, [@ann, @bo])
}

// In `shared_template`, one of two revisions is applied as it was previewed, and the other is
// stale.
pub fn Team.move_to_a_new_registry(self) {
  first = revise(@cy, [fetch, build]).int_at("id")
  second = revise(@cy, [fetch, scan, build]).int_at("id")
  for id in [first, second] {
    expect @standing(id) == "open: ann waiting, bo waiting" and agree(@cy, id).status() == 403
  }

  previews = [1, 2].map(id => copy preview(@cy, id, first).body)
  expect preview(@cy, 2, first).text_at("steps.1.settings.registry") == "new"
  expect agree(@ann, first).text_at("status") == "open"
  expect @template_version() == 1 and @versions()[..2] == [2, 2]
  _ = agree(@ann, second)

  applied = agree(@bo, first)
  expect applied.text_at("status") == "applied" and applied.int_at("template_id") == 1
  expect @template_version() == 2 and @versions()[..2] == [3, 3]
  expect [1, 2].map(id => copy @cy.get("/pipelines/{id}/steps").body) == previews
  expect steps_of(@cy, 2)[1] == step("compile make in=get>tree target=api registry=new")

  template = @cy.get("/templates/1")
  expect template.text_at("name") == "fetch and build" and template.int_at("owner_id") == 2
  expect @standing(first) == "applied: ann agreed, bo agreed"
  expect @standing(second) == "stale: ann agreed, bo waiting"
  expect revise(@cy, [fetch, build]).text_at("code") == "old_version"
}

// In `four_runs`, once Ann has agreed, Cy leaves and Bo's agreement applies the proposal.
pub fn Team.go_on_without_cy(self) {
  before = @expansions()
  left = leave(@cy)
  expect left.status() == 200 and left.body == @cy.get("/proposals/1").body
  expect proposed_pipelines(left) == [1, 2] and @standing(1) == "open: ann agreed, bo waiting"
  expect waits_for(@cy) == [] and waits_for(@bo) == [1]
  for reply in [agree(@cy), decline(@cy, 1), leave(@cy)] { expect reply.status() == 403 }

  expect agree(@bo).text_at("status") == "applied"
  expect @cy.get("/templates/1").json_at("used_by") == "[1,2]"
  expect @expansions() == before and @versions() == [2, 2, 1, 1]
}

// Races Bo against the last agreement of one new proposal after another, starting later each time.
// Each has a run of Ann's, Bo's and Cy's. Returns how they ended, in order and without repeats.
pub fn Team.outcomes_of_racing(self, verb: Str) -> List<Text> {
  var outcomes = List<Text>()
  for n in -5..30 {
    ids = List.filled_by(3, i => add_pipeline([@ann, @bo, @cy][i], "{n}.{i}", ["s action{n}"]))
    id = propose(@ann, selection(ids[0], "s", "s")).int_at("id")
    for owner in [@bo, @cy] { _ = agree(owner, id) }

    statuses =
      overlap(() => agree(@ann, id).status(), () => answer(@bo, id, verb).status(), 5ms * n)
    status = @cy.get("/proposals/{id}").text_at("status")
    versions = ids.map(one => @cy.get("/pipelines/{one}").int_at("version"))
    outcomes.push_unique("{statuses} {status} {versions}")
  }

  outcomes
}
