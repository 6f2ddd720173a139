// What other requests meet while hundreds of pipelines are being rewritten.
import tasks
import server/scenarios { Reply, TestClient }
import /src/core/samples { step, use }
import /src/main
import ./helpers/inputs { build, fetch }
import ./helpers/requests {
  add_member, add_user, agree, agree_to_apply, entries_of, post_pipeline, propose, put_pipeline,
  revise, selection, version_at, waits_for,
}
import ./helpers/teams { Team, with_team }
import ./helpers/timing { timed }

with main

type Rewrite = extraction | revision | dissolving

// Twenty owners have the pipelines 3 to 502 in turn, so that rewriting them takes several seconds.
// Each of those also uses the template 1, and so does the one that's `unrelated`, which is the
// second owner's and isn't rewritten. They've all agreed to that template's revision 2. `start` is
// the request by which the first owner sets off the rewrite.
data Crowd { owners: List<TestClient>, unrelated: Int, start: (Text, Text) }

fn Team.gather_crowd(self, rewrite: Rewrite) -> Crowd {
  owners = List.filled_by(20, n => add_member("member {n}"))
  written = [use(1, ["a", "b"]), :step(step("s lint"))]
  for n in 0..500 { _ = post_pipeline(owners[n % 20], "p{n}", written) }
  unrelated = add_user(owners[1], "unrelated")
  _ = revise(@cy, [fetch, build])
  var id = propose(owners[0], selection(3, "s", "s")).int_at("id")
  if rewrite != :extraction { agree_to_apply(id, owners) }
  if rewrite == :revision {
    id = revise(@cy, [`{"was": 0, "name": "s", "action": "vet", "settings": {}}`], 1, 2)
      .int_at("id")
  }

  for owner in owners { expect agree(owner, 2).status() == 200 }
  if rewrite == :dissolving {
    return Crowd { owners, unrelated, start: ("DELETE", "/templates/2") }
  }

  for owner in owners[1..] { expect agree(owner, id).status() == 200 }
  Crowd { owners, unrelated, start: ("POST", "/proposals/{id}/agree") }
}

fn Crowd.send_start(self, n: Size) -> Reply { @owners[n].call(@start.0, @start.1, "") }

fn in_time(request: fn() -> Reply) -> Reply {
  (reply, time) = timed(request)
  expect time <= 2s
  reply
}

// Runs `meanwhile` once the rewrite has reached each owner's first pipeline. Returns its status.
fn Crowd.during_rewrite(self, meanwhile: fn()) -> Int {
  (_, (reply, time)) = tasks.all(
    () => {
      _ = tasks.sleep(700ms)
      meanwhile()
    },
    () => timed(() => @send_start(0)),
  )

  expect time > 3s
  reply.status()
}

test "an edit or deletion of a pipeline that's still being rewritten gets 503, and changes nothing" {
  set_time_limit(5m)
  rewrite = each(Rewrite.all)
  with_team(:shared_template, team => {
    crowd = team.gather_crowd(rewrite)
    (version, written) = (version_at(team.cy, "/pipelines/3"), entries_of(team.cy, 3))
    status = crowd.during_rewrite(() => _ = tasks.map_index(40, i => {
      (owner, id) = (crowd.owners[i % 20], 3 + i % 20)
      if i >= 20 {
        _ = tasks.sleep(100ms)
        expect in_time(() => owner.get("/pipelines/{id}")).int_at("version") == version
      } else if i % 2 == 0 {
        expect in_time(() => put_pipeline(owner, id, version, "edited {id}", written)).status()
          == 503
      } else {
        expect in_time(() => owner.delete("/pipelines/{id}")).status() == 503
      }
    }))

    expect status < 300 and crowd.owners.all(owner => waits_for(owner) == [2])
    for n in 0..20 {
      shown = team.cy.get("/pipelines/{3 + n}")
      expect (shown.text_at("name"), shown.int_at("version")) == ("p{n}", version + 1)
    }
  })
}

// Whatever else waits for the rewrite mustn't take the connections that these need.
test "a pipeline that isn't being rewritten is read, edited and deleted meanwhile" {
  set_time_limit(5m)
  rewrite = each(Rewrite.all)
  with_team(:shared_template, team => {
    crowd = team.gather_crowd(rewrite)
    (owner, id) = (crowd.owners[1], crowd.unrelated)
    _ = crowd.during_rewrite(() => _ = tasks.map_index(21, i => {
      if i < 20 {
        expect crowd.send_start(if rewrite == :dissolving { 0 } else { i }).status() < 500
        return
      }

      _ = tasks.sleep(200ms)
      written = [use(1, ["a", "b"])]
      expect in_time(() => owner.get("/pipelines/{id}")).status() == 200
      expect in_time(() => put_pipeline(owner, id, 1, "edited", written)).status() == 200
      expect in_time(() => post_pipeline(owner, "new", written)).status() == 201
      expect in_time(() => owner.delete("/pipelines/{id}")).status() == 204
    }))

    expect version_at(owner, "/pipelines/502") == if rewrite == :extraction { 2 } else { 3 }
  })
}
