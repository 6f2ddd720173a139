// The routes for pipelines, by which anyone reads them and their owners edit them.
import error
import json { Json }
import sql { Row }
import server/db { Page, Tx }
import server/http { Created, SignedIn }
import server/owned
import server/row
import server/row_ids { Id }
import server/verbs { Verbs }
import ./access { Pipelines }
import ./core/entries { Entries, Entry }
import ./core/steps { Name, Step }
import ./locks { max_for_edits }
import ./refusals
import ./revisions
import ./stored_templates
import ./template_uses

pub fn add_routes(edit router: http.Router<Text>) {
  router.read("GET /pipelines", list_pipelines)
  router.query("GET /pipelines/:id", show_pipeline)
  locks.change(edit router, "DELETE /pipelines/:id", delete_pipeline, max_for_edits)
  router.with(expanding_limits, group => {
    locks.change(edit group, "POST /pipelines", add_pipeline, max_for_edits)
    group.query("GET /pipelines/:id/steps", show_steps)
    locks.change(edit group, "PUT /pipelines/:id", replace_pipeline, max_for_edits)
  })
}

// For a route that expands a pipeline. Each of its 500 uses may have to pass over the parameters of
// all the others, which takes about a quarter of a second.
const expanding_limits = http.Options { cpu: 2s }

// For a route that goes through hundreds of pipelines. It waits on the database for each one, so
// other requests still get their turns.
pub const bulk_limits = http.Options { cpu: 60s, time_limit: 5m }

pub data Pipeline is Json, Row {
  id: Id<Pipelines>,
  owner_id: Int,
  name: Text,
  version: Int,
  entries: json.AsText<Entries>,
}

Pipeline is row_ids.Searchable { skip entries }

pub fn Pipeline.written(self) -> [Entry] { @entries.value.value }

pub fn find(edit tx: Tx, id: Int) -> Pipeline? { tx.find<Pipeline>(access.pipelines(), id) }

// ## Reading

data Summary is Json, Row { id: Int, owner_id: Int, name: Text, version: Int }

fn list_pipelines(_: SignedIn<Text>, paging: owned.Wanted<100>) -> Page<Summary> {
  db.page<Summary>(access.pipelines(), "id", paging.page())
}

fn show_pipeline(_: SignedIn<Text>, edit tx: Tx, id: Int) -> Pipeline {
  error.found(find(edit tx, id))
}

data Expanded is Json { steps: List<Step> }

// It's text so that anything but a revision's id gets 404. That includes an empty value, which
// mustn't pass for a preview in which nothing changes.
data Preview { proposal: Text? = none }
Preview is http.Query { null_is_none = false }

fn show_steps(_: SignedIn<Text>, edit tx: Tx, id: Int, preview: Preview) -> Expanded {
  pipeline = error.found(find(edit tx, id))
  if preview.proposal is some(number) {
    proposed = revisions.stored_if_open(edit tx, error.found(number.to_int()))
    (written, known) = revisions.revised(edit tx, pipeline, proposed)
    return Expanded { steps: entries.expand(written, known) }
  }

  Expanded {
    steps: entries.expand(
      pipeline.written(),
      stored_templates.parts_for(edit tx, pipeline.written()),
    ),
  }
}

// ## Editing

data NewPipeline is Json { name: Name, entries: Entries }

fn add_pipeline(member: SignedIn<Text>, edit tx: Tx, new: NewPipeline) -> Created<Pipeline> {
  check_entries(edit tx, new.entries.value)
  Created(save_new(edit tx, member, new.name, new.entries))
}

fn save_new(edit tx: Tx, member: SignedIn<Text>, name: Name, written: Entries) -> Pipeline {
  added = tx.execute_one<Pipeline>("""
    insert into {access.own_pipelines(member)} (owner_id, name, entries)
    values ({access.account_id(member)}, {name}, {json.AsText(written)})
    on conflict (name) do nothing returning *
    """)
    else fail refusals.name_taken()

  template_uses.record_edit(edit tx, added.id.value, added.owner_id, written.value)
  added
}

// `version` is the one that the owner last read.
data Replacement is Json { version: Int, name: Name, entries: Entries }

fn replace_pipeline(member: SignedIn<Text>, edit tx: Tx, id: Int, new: Replacement) -> Pipeline {
  if lock_own(edit tx, member, id).version != new.version {
    fail error.conflict("The pipeline has changed since that version.", code: "old_version")
  }

  check_entries(edit tx, new.entries.value)
  namesake =
    tx.one<Int>("select id from {access.pipelines()} where name = {new.name} and id <> {id}")
  if namesake is not none { fail refusals.name_taken() }

  save_edited(edit tx, member, id, new.name, new.entries)
}

fn save_edited(
  edit tx: Tx,
  member: SignedIn<Text>,
  id: Int,
  name: Name,
  written: Entries,
) -> Pipeline {
  template_uses.record_edit(edit tx, id, access.account_id(member), written.value)
  row.required(tx.execute_one<Pipeline>("""
    update {access.own_pipelines(member)}
    set name = {name}, entries = {json.AsText(written)},
      version = version + 1, edited_version = version + 1,
      rewrite_template_id = null, rewrite_proposal_id = null, rewrite_revision_id = null
    where id = {id} returning *
    """))
}

fn delete_pipeline(member: SignedIn<Text>, edit tx: Tx, id: Int) {
  owner_id = lock_own(edit tx, member, id).owner_id
  template_uses.record_edit(edit tx, id, owner_id, [])
  tx.must_change("delete from {access.own_pipelines(member)} where id = {id}")
}

fn check_entries(edit tx: Tx, written: [Entry]) {
  known = stored_templates.parts_for(edit tx, written)
  entries.check(written, known) catch refusal { fail refusals.bad_entries(refusal) }
}

// It's busy if the pipeline is being rewritten.
fn lock_own(edit tx: Tx, member: SignedIn<Text>, id: Int) -> Summary {
  found = error.found(tx.find<Summary>(access.pipelines(), id))
  if found.owner_id != access.account_id(member) {
    fail error.forbidden("Only its owner changes a pipeline.")
  }

  if not access.try_lock(edit tx, :pipeline, id) { fail locks.busy() }
  found
}
