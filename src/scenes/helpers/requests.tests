// The requests that the scenes send, and what they read from the replies.
import json { Json }
import server/scenarios { Reply, TestClient, as_user }
import /src/core/entries { Entry }
import /src/core/samples { plain, run, use }
import /src/core/steps { Name, Step }
import /src/drafts { Request }
import /src/main { admin_token }

pub fn listed_ids(reader: TestClient, path: Str) -> List<Int> {
  page = reader.get(path)
  List.filled_by(page.int_at("items.size"), at => page.int_at("items.{at}.id"))
}

pub fn version_at(reader: TestClient, path: Str) -> Int { reader.get(path).int_at("version") }

// ## Accounts

fn with_token(name: Str, token: Str) -> TestClient {
  as_user(name).with_header("authorization", "Bearer {token}")
}

pub fn admin() -> TestClient { with_token("admin", admin_token) }

pub fn member_with_id(name: Str, id: Int) -> TestClient {
  with_token(name, admin().post("/accounts/{id}/token", "").text_at("token"))
}

pub fn add_member(name: Str, role: Str = "member") -> TestClient {
  body = json.object().text("name", name).text("role", role).finish()
  member_with_id(name, admin().post("/accounts", body).int_at("id"))
}

// ## Pipelines

pub fn post_pipeline(owner: TestClient, name: Str, written: List<Entry>) -> Reply {
  owner.post("/pipelines", json.object().text("name", name).put("entries", written).finish())
}

pub fn add_pipeline(owner: TestClient, name: Str, lines: [Str]) -> Int {
  post_pipeline(owner, name, plain(run(lines))).int_at("id")
}

// Adds a pipeline that's just one use of the template 1.
pub fn add_user(owner: TestClient, name: Str) -> Int {
  post_pipeline(owner, name, [use(1, ["a", "b"])]).int_at("id")
}

pub fn put_pipeline(
  owner: TestClient,
  id: Int,
  version: Int,
  name: Str,
  written: List<Entry>,
) -> Reply {
  body = json.object().int("version", version).text("name", name).put("entries", written)
  owner.put("/pipelines/{id}", body.finish())
}

// Saves the pipeline just as it was read.
pub fn save_again(owner: TestClient, id: Int) -> Reply {
  shown = owner.get("/pipelines/{id}")
  put_pipeline(owner, id, shown.int_at("version"), shown.text_at("name"), entries_of(owner, id))
}

pub fn entries_of(reader: TestClient, id: Int) -> List<Entry> {
  json.decode<List<Entry>>(reader.get("/pipelines/{id}").json_at("entries"))
}

pub fn steps_of(reader: TestClient, id: Int) -> List<Step> {
  json.decode<List<Step>>(reader.get("/pipelines/{id}/steps").json_at("steps"))
}

pub fn step_names(reader: TestClient, id: Int) -> Text {
  steps_of(reader, id).map(one => copy one.name).join(" ")
}

// ## Proposing

pub fn selection(
  pipeline_id: Int = 1,
  first_step: Name = "fetch",
  last_step: Name = "build",
) -> Request {
  Request { name: "fetch and build", pipeline_id, first_step, last_step }
}

pub fn propose(engineer: TestClient, request: Request = selection()) -> Reply {
  engineer.post("/proposals", json.encode(request))
}

pub fn proposed_pipelines(proposal: Reply) -> List<Int> {
  List.filled_by(proposal.int_at("runs.size"), i => proposal.int_at("runs.{i}.pipeline_id"))
}

pub fn revise(
  engineer: TestClient,
  listed: [Str],
  version: Int = 1,
  template_id: Int = 1,
) -> Reply {
  body = json.object()
    .text("name", "revised")
    .int("version", version)
    .put(
      "steps",
      listed.map(one => json.try_decode<json.RawJson>(one) else panic("a step is JSON")),
    )
  engineer.post("/templates/{template_id}/revisions", body.finish())
}

pub fn preview(reader: TestClient, id: Int, proposal_id: Int = 2) -> Reply {
  reader.get("/pipelines/{id}/steps?proposal={proposal_id}")
}

pub fn previewed(reader: TestClient, id: Int) -> List<Step> {
  json.decode<List<Step>>(preview(reader, id).json_at("steps"))
}

// Returns where the pipeline would break.
pub fn breakage(reply: Reply) -> Text {
  expect reply.status() == 409 and reply.text_at("code") == "breaks_pipeline"
  reply.text_at("field")
}

// ## Answering

pub fn waits_for(owner: TestClient) -> List<Int> {
  listed_ids(owner, "/proposals?waiting_for_me=true")
}

pub fn answer(owner: TestClient, id: Int, verb: Str) -> Reply {
  owner.post("/proposals/{id}/{verb}", "")
}

pub fn agree(owner: TestClient, id: Int = 1) -> Reply { answer(owner, id, "agree") }

pub fn decline(owner: TestClient, id: Int = 1) -> Reply { answer(owner, id, "decline") }

pub fn leave(owner: TestClient, id: Int = 1) -> Reply { answer(owner, id, "leave") }

pub fn agree_to_apply(id: Int, owners: [TestClient]) {
  statuses = owners.map(owner => agree(owner, id).text_at("status"))
  expect statuses.count(status => status == "open") == owners.size - 1
  expect statuses.last() == "applied"
}

data ShownOwner is Json { owner_id: Int, answer: Text }

pub fn shown_answers(proposal: Reply) -> Map<Int, Text> {
  owners = json.decode<List<ShownOwner>>(proposal.json_at("owners"))
  Map.of(owners, owner => (owner.owner_id, copy owner.answer))
}

// Returns the id of the pipeline that the refusal gives.
pub fn changed_pipeline(reply: Reply) -> Int {
  expect reply.status() == 409 and reply.text_at("code") == "run_changed"
  reply.text_at("error").words().filter_map(word => word.to_int())[0]
}
