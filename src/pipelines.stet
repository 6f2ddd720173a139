// The routes for pipelines.
import error
import json { Json }
import sql { Row }
import server/db { Page, Tx }
import server/http { Created, SignedIn }
import server/owned
import server/row
import server/row_ids { Id }
import server/verbs { Verbs }
import ./access { Pipelines }
import ./core/entries { Entries }
import ./core/steps { Name, Step }

pub fn add_routes(edit router: http.Router<Text>) {
  router.read("GET /pipelines", list_pipelines)
  router.change("POST /pipelines", add_pipeline)
  router.query("GET /pipelines/:id", show_pipeline)
  router.query("GET /pipelines/:id/steps", show_steps)
  router.change("PUT /pipelines/:id", replace_pipeline)
  router.change("DELETE /pipelines/:id", delete_pipeline)
}

pub data Pipeline is Json, Row {
  id: Id<Pipelines>,
  owner_id: Int,
  name: Text,
  version: Int,
  entries: json.AsText<Entries>,
}

Pipeline is row_ids.Searchable { skip entries }

pub fn find(edit tx: Tx, id: Int) -> Pipeline? { tx.find<Pipeline>(access.pipelines(), id) }

// ## Reading

data Summary is Json, Row { id: Int, owner_id: Int, name: Text, version: Int }

fn list_pipelines(_: SignedIn<Text>, paging: owned.Wanted<100>) -> Page<Summary> {
  db.page<Summary>(access.pipelines(), "id", paging.page())
}

fn show_pipeline(_: SignedIn<Text>, edit tx: Tx, id: Int) -> Pipeline {
  error.found(find(edit tx, id))
}

data Expanded is Json { steps: List<Step> }

fn show_steps(_: SignedIn<Text>, edit tx: Tx, id: Int) -> Expanded {
  pipeline = error.found(find(edit tx, id))
  Expanded { steps: entries.expand(pipeline.entries.value.value) }
}

// ## Editing

data NewPipeline is Json { name: Name, entries: Entries }

fn add_pipeline(member: SignedIn<Text>, edit tx: Tx, new: NewPipeline) -> Created<Pipeline> {
  check_entries(new.entries)
  Created(
    tx.execute_one<Pipeline>("""
      insert into {access.own_pipelines(member)} (owner_id, name, entries)
      values ({access.account_id(member)}, {new.name}, {json.AsText(new.entries)})
      on conflict (name) do nothing returning *
      """)
      else fail name_taken()
  )
}

// `version` is the one that the owner last read.
data Replacement is Json { version: Int, name: Name, entries: Entries }

fn replace_pipeline(member: SignedIn<Text>, edit tx: Tx, id: Int, new: Replacement) -> Pipeline {
  if find_own(edit tx, member, id).version != new.version {
    fail error.conflict("The pipeline has changed since that version.", code: "old_version")
  }

  check_entries(new.entries)
  namesake =
    tx.one<Int>("select id from {access.pipelines()} where name = {new.name} and id <> {id}")
  if namesake is not none { fail name_taken() }

  row.required(tx.execute_one<Pipeline>("""
    update {access.own_pipelines(member)}
    set name = {new.name}, entries = {json.AsText(new.entries)}, version = version + 1
    where id = {id} returning *
    """))
}

fn delete_pipeline(member: SignedIn<Text>, edit tx: Tx, id: Int) {
  _ = find_own(edit tx, member, id)
  tx.must_change("delete from {access.own_pipelines(member)} where id = {id}")
}

fn find_own(edit tx: Tx, member: SignedIn<Text>, id: Int) -> Summary {
  found = error.found(tx.find<Summary>(access.pipelines(), id))
  if found.owner_id != access.account_id(member) {
    fail error.forbidden("Only its owner changes a pipeline.")
  }

  found
}

fn name_taken() -> error.Error {
  error.conflict("Another pipeline has that name.", code: "name_taken")
}

// ## What a pipeline may hold

const max_steps = 500
const max_bytes = 256 << 10

// The limits are on the expanded steps, so that they never stop an extraction or its undoing.
fn check_entries(written: Entries) {
  expanded = entries.expand(written.value)
  if expanded.size > max_steps or json.encode(expanded).size > max_bytes {
    fail error.bad_request(
      "A pipeline may expand to {max_steps} steps and {max_bytes} bytes of JSON.",
      code: "too_large",
    )
  }

  if steps.first_fault(expanded) is some(fault) { fail refusal(fault) }
}

fn refusal(fault: steps.Fault) -> error.Error {
  match fault {
    :repeated_name(step) =>
      error.with_field(error.bad_request("Two steps have this name.", code: "repeated_name"), step)
    :no_earlier_step(step, setting) => error.with_field(
      error.bad_request("A reference has to name an earlier step.", code: "no_earlier_step"),
      "{step}.{setting}",
    )
  }
}
