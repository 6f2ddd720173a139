// The routes for templates. One is only ever made or changed by a proposal.
import error
import json { Json }
import sql { Row }
import server/db { Page, Tx }
import server/http { MaybeStaff, SignedIn }
import server/owned
import server/verbs { Verbs }
import ./access
import ./core/templates { Template }
import ./locks
import ./pipelines
import ./revisions
import ./rewrites
import ./stored_templates { Stored }
import ./template_uses

pub fn add_routes(edit router: http.Router<Text>) {
  router.read("GET /templates", list_templates)
  router.query("GET /templates/:id", show_template)
  router.with(
    pipelines.bulk_limits,
    group => locks.change(edit group, "DELETE /templates/:id", dissolve),
  )
}

data Summary is Json, Row { id: Int, owner_id: Int, name: Text, version: Int }

fn list_templates(_: SignedIn<Text>, paging: owned.Wanted<100>) -> Page<Summary> {
  db.page<Summary>(access.templates(), "id", paging.page())
}

data Details is Json {
  id: Int,
  owner_id: Int,
  name: Text,
  version: Int,
  template: Template,
  used_by: List<Int>,
}

fn show_template(_: SignedIn<Text>, edit tx: Tx, id: Int) -> Details {
  Stored { owner_id, name, version, body, .. } = error.found(stored_templates.find(edit tx, id))
  used_by = template_uses.users_of(edit tx, id)
  Details { id, owner_id, name, version, template: body.value, used_by }
}

// Its users aren't asked, since their expanded steps stay the same.
fn dissolve(user: MaybeStaff<Text>, edit tx: Tx, id: Int) {
  _ = error.found(tx.find<Summary>(access.templates(), id))
  deletable = access.templates_to_delete(user)
  if tx.find<Summary>(deletable, id) is none {
    fail error.forbidden("Only its owner or staff delete a template.")
  }

  if not access.try_lock(edit tx, :template, id) { fail locks.busy() }
  revisions.close_as_stale(edit tx, id)
  rewrites.dissolve(edit tx, id)
  tx.must_change("delete from {deletable} where id = {id}")
}
