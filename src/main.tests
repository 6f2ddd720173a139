// These tests run the real server beside an empty database, on a simulated network and clock.
import json
import keys { FakeKeys }
import server/db { Schema }
import server/scenarios { Reply, TestClient, anonymous, as_user }
import server/test_db
import ./core/entries { Entry }
import ./core/samples { plain, step }

with scenarios

const admin_token: Str = "the admin's token for tests"

// The test database accepts any client, so its password is empty.
with Keys, KeyChecks =
  FakeKeys.with_keys([("DATABASE_URL", "".bytes), ("ADMIN_TOKEN", admin_token.bytes)])

fn with_server(scene: fn()) { test_db.run(main, database.Migrations.steps, scene) }

fn with_token(name: Str, token: Str) -> TestClient {
  as_user(name).with_header("authorization", "Bearer {token}")
}

fn admin() -> TestClient { with_token("admin", admin_token) }

fn add_member(name: Str) -> TestClient {
  body = json.object().text("name", name).text("role", "member").finish()
  id = admin().post("/accounts", body).int_at("id")
  with_token(name, admin().post("/accounts/{id}/token", "").text_at("token"))
}

fn post_pipeline(owner: TestClient, name: Str, written: List<Entry>) -> Reply {
  owner.post("/pipelines", json.object().text("name", name).put("entries", written).finish())
}

// ## Accounts

test "only staff hand out tokens, and a new token ends the last one" {
  with_server(() => {
    ann = add_member("ann")
    expect post_pipeline(ann, "web", []).status() == 201
    expect post_pipeline(anonymous(), "api", []).status() == 401
    expect ann.post("/accounts/2/token", "").status() == 403
    expect admin().post("/accounts/2/token", "").status() == 201
    expect post_pipeline(ann, "api", []).status() == 401
  })
}

// ## Pipelines

test "a pipeline is stored under a name of its own" {
  with_server(() => {
    ann = add_member("ann")
    written = plain([step("fetch git"), step("build make target=web source=fetch>tree")])
    added = post_pipeline(ann, "web", written)
    expect added.status() == 201 and added.int_at("owner_id") == 2
    expect added.text_at("entries.1.settings.target") == "web"
    expect added.json_at("entries.1.settings.source") == `{"step":"fetch","output":"tree"}`
    expect post_pipeline(ann, "web", []).text_at("code") == "name_taken"
    expect post_pipeline(ann, "", []).status() == 400
  })
}
