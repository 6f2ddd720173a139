// The routes for pipelines.
import error
import json { Json }
import sql { Row }
import server/db { Page, Tx }
import server/http { Created, SignedIn }
import server/owned
import server/row
import server/row_ids { Id }
import server/verbs { Verbs }
import ./access { Pipelines }
import ./core/entries { Entries, Entry, Use }
import ./core/rewriting
import ./core/steps { Name, Step }
import ./locks { max_for_edits }
import ./refusals
import ./revisions
import ./stored_templates

pub fn add_routes(edit router: http.Router<Text>) {
  router.read("GET /pipelines", list_pipelines)
  router.query("GET /pipelines/:id", show_pipeline)
  locks.change(edit router, "DELETE /pipelines/:id", delete_pipeline, max_for_edits)
  router.with(expanding_limits, group => {
    locks.change(edit group, "POST /pipelines", add_pipeline, max_for_edits)
    group.query("GET /pipelines/:id/steps", show_steps)
    locks.change(edit group, "PUT /pipelines/:id", replace_pipeline, max_for_edits)
  })
}

// For a route that expands a pipeline. Each of its 500 uses may have to pass over the parameters of
// all the others, which takes about a quarter of a second.
const expanding_limits = http.Options { cpu: 2s }

// For a route that goes through hundreds of pipelines. It waits on the database for each one, so
// other requests still get their turns.
pub const bulk_limits = http.Options { cpu: 60s, time_limit: 5m }

pub data Pipeline is Json, Row {
  id: Id<Pipelines>,
  owner_id: Int,
  name: Text,
  version: Int,
  entries: json.AsText<Entries>,
}

Pipeline is row_ids.Searchable { skip entries }

pub fn Pipeline.written(self) -> [Entry] { @entries.value.value }

pub fn find(edit tx: Tx, id: Int) -> Pipeline? { tx.find<Pipeline>(access.pipelines(), id) }

// ## Reading

data Summary is Json, Row { id: Int, owner_id: Int, name: Text, version: Int }

fn list_pipelines(_: SignedIn<Text>, paging: owned.Wanted<100>) -> Page<Summary> {
  db.page<Summary>(access.pipelines(), "id", paging.page())
}

fn show_pipeline(_: SignedIn<Text>, edit tx: Tx, id: Int) -> Pipeline {
  error.found(find(edit tx, id))
}

data Expanded is Json { steps: List<Step> }

// It's text so that anything but a revision's id gets 404. That includes an empty value, which
// mustn't pass for a preview in which nothing changes.
data Preview { proposal: Text? = none }
Preview is http.Query { null_is_none = false }

fn show_steps(_: SignedIn<Text>, edit tx: Tx, id: Int, preview: Preview) -> Expanded {
  pipeline = error.found(find(edit tx, id))
  if preview.proposal is some(number) {
    proposed = revisions.stored_if_open(edit tx, error.found(number.to_int()))
    (written, known) = revised(edit tx, pipeline, proposed)
    return Expanded { steps: entries.expand(written, known) }
  }

  Expanded {
    steps: entries.expand(
      pipeline.written(),
      stored_templates.parts_for(edit tx, pipeline.written()),
    ),
  }
}

// ## Editing

data NewPipeline is Json { name: Name, entries: Entries }

fn add_pipeline(member: SignedIn<Text>, edit tx: Tx, new: NewPipeline) -> Created<Pipeline> {
  check_entries(edit tx, new.entries.value)
  Created(save_new(edit tx, member, new.name, new.entries))
}

fn save_new(edit tx: Tx, member: SignedIn<Text>, name: Name, written: Entries) -> Pipeline {
  added = tx.execute_one<Pipeline>("""
    insert into {access.own_pipelines(member)} (owner_id, name, entries)
    values ({access.account_id(member)}, {name}, {json.AsText(written)})
    on conflict (name) do nothing returning *
    """)
    else fail refusals.name_taken()

  record_edit(edit tx, added.id.value, added.owner_id, written.value)
  added
}

// `version` is the one that the owner last read.
data Replacement is Json { version: Int, name: Name, entries: Entries }

fn replace_pipeline(member: SignedIn<Text>, edit tx: Tx, id: Int, new: Replacement) -> Pipeline {
  if lock_own(edit tx, member, id).version != new.version {
    fail error.conflict("The pipeline has changed since that version.", code: "old_version")
  }

  check_entries(edit tx, new.entries.value)
  namesake =
    tx.one<Int>("select id from {access.pipelines()} where name = {new.name} and id <> {id}")
  if namesake is not none { fail refusals.name_taken() }

  save_edited(edit tx, member, id, new.name, new.entries)
}

fn save_edited(
  edit tx: Tx,
  member: SignedIn<Text>,
  id: Int,
  name: Name,
  written: Entries,
) -> Pipeline {
  record_edit(edit tx, id, access.account_id(member), written.value)
  row.required(tx.execute_one<Pipeline>("""
    update {access.own_pipelines(member)}
    set name = {name}, entries = {json.AsText(written)},
      version = version + 1, edited_version = version + 1,
      rewrite_template_id = null, rewrite_proposal_id = null, rewrite_revision_id = null
    where id = {id} returning *
    """))
}

fn delete_pipeline(member: SignedIn<Text>, edit tx: Tx, id: Int) {
  owner_id = lock_own(edit tx, member, id).owner_id
  record_edit(edit tx, id, owner_id, [])
  tx.must_change("delete from {access.own_pipelines(member)} where id = {id}")
}

fn check_entries(edit tx: Tx, written: [Entry]) {
  known = stored_templates.parts_for(edit tx, written)
  entries.check(written, known) catch refusal { fail refusals.bad_entries(refusal) }
}

// It's busy if the pipeline is being rewritten.
fn lock_own(edit tx: Tx, member: SignedIn<Text>, id: Int) -> Summary {
  found = error.found(tx.find<Summary>(access.pipelines(), id))
  if found.owner_id != access.account_id(member) {
    fail error.forbidden("Only its owner changes a pipeline.")
  }

  if not access.try_lock(edit tx, :pipeline, id) { fail locks.busy() }
  found
}

// ## Rewriting
// These change a pipeline for someone other than its owner, and leave its expanded steps as they
// are.

// Puts each use in place of its run. An owner may have edited the rest of their pipeline.
pub fn extract(
  edit tx: Tx,
  proposal_id: Int,
  template_id: Int,
  uses_by_pipeline: Map<Int, List<Use>>,
) {
  template = stored_templates.whole(edit tx, template_id)
  var rewritten = revisions.Rewritten {}
  for id, uses in uses_by_pipeline {
    pipeline = find(edit tx, id) else fail refusals.run_changed(id)
    written = rewriting.extract_all(pipeline.written(), uses, template_id, template)
      else fail refusals.run_changed(id)

    rewritten.add(pipeline.owner_id, written)
    save_rewritten(edit tx, id, pipeline.owner_id, written, template_id, proposal_id)
  }

  rewritten.ask_again(edit tx)
}

// Writes the template's steps back into every pipeline that uses it.
pub fn dissolve(edit tx: Tx, template_id: Int) {
  template = stored_templates.whole(edit tx, template_id)
  var rewritten = revisions.Rewritten {}
  for id in users_of(edit tx, template_id) {
    pipeline = find(edit tx, id) else panic("a use has a foreign key to its pipeline")
    written = rewriting.dissolve(pipeline.written(), template_id, template)
    rewritten.add(pipeline.owner_id, written)
    save_rewritten(edit tx, id, pipeline.owner_id, written, template_id, none)
  }

  rewritten.ask_again(edit tx)
}

// The new version keeps an edit that began before the rewrite from undoing it. The database
// checks the reason, which is a proposal's template, or else a template that's being deleted.
fn save_rewritten(
  edit tx: Tx,
  id: Int,
  owner_id: Int,
  take written: List<Entry>,
  template_id: Int,
  proposal_id: Int?,
) {
  record_uses(edit tx, id, owner_id, written)
  tx.must_change("""
    update {access.pipelines_to_rewrite()}
    set entries = {json.AsText(Entries(written))}, version = version + 1,
      rewrite_template_id = {template_id}, rewrite_proposal_id = {proposal_id},
      rewrite_revision_id = null
    where id = {id}
    """)
}

// ## Revising
// A preview, an agreement and the change itself all go by `revised`, so they can't differ.

// Fails if the revision would break any of these pipelines.
pub fn check_revision(edit tx: Tx, proposed: revisions.Stored, ids: [Int]) {
  var cache = stored_templates.Cache(proposed.template_id)
  for id in ids {
    pipeline = find(edit tx, id) else panic("this transaction has just seen it")
    given = cache.other_parts(edit tx, pipeline.written())
    _ = revised(edit tx, pipeline, proposed, given)
  }
}

// Changes every pipeline that uses the template, or fails if one would break.
pub fn revise(edit tx: Tx, proposed: revisions.Stored) {
  var cache = stored_templates.Cache(proposed.template_id)
  var rewritten = revisions.Rewritten {}
  for id in users_of(edit tx, proposed.template_id) {
    pipeline = find(edit tx, id) else panic("a use has a foreign key to its pipeline")
    given = cache.other_parts(edit tx, pipeline.written())
    (written, _) = revised(edit tx, pipeline, proposed, given)
    rewritten.add(pipeline.owner_id, written)
    save_revised(edit tx, id, written, proposed)
  }

  rewritten.ask_again(edit tx)
}

// The pipeline's entries as the revision would leave them, and the templates that expand those. It
// reads any of its other templates that aren't `given`.
fn revised(
  edit tx: Tx,
  pipeline: Pipeline,
  proposed: revisions.Stored,
  take given: entries.TemplatesById = Map(),
) -> (List<Entry>, entries.TemplatesById) {
  claim if succeeds {
    proposed.revision.leads_to(pipeline.written(), proposed.template_id, result.0)
  }

  claim if succeeds { entries.is_sound(result.0, result.1) }
  claim if succeeds {
    result.1.get(proposed.template_id) is some(part)
      and entries.stands_for(part, proposed.revision.template, proposed.template_id, result.0)
  }

  (id, revision) = (proposed.template_id, proposed.revision)
  written = revision.applied_to(pipeline.written(), id) catch refusal {
    fail refusals.breaks_pipeline(pipeline.id.value, pipeline.name, refusal)
  }

  given[id] = entries.needed_part(revision.template, id, written)
  known = stored_templates.parts_for(edit tx, written, given)
  entries.check(written, known) catch refusal {
    fail refusals.breaks_pipeline(pipeline.id.value, pipeline.name, refusal)
  }

  (written, known)
}

// The pipeline goes on using the same templates. The database checks that its owner agreed to the
// revision at this version.
fn save_revised(edit tx: Tx, id: Int, take written: List<Entry>, proposed: revisions.Stored) {
  tx.must_change("""
    update {access.pipelines_to_rewrite()}
    set entries = {json.AsText(Entries(written))}, version = version + 1,
      rewrite_template_id = {proposed.template_id}, rewrite_proposal_id = null,
      rewrite_revision_id = {proposed.id}
    where id = {id}
    """)
}

// ## Uses of templates

pub fn users_of(edit tx: Tx, template_id: Int) -> List<Int> {
  tx.all<Int>("""
    select pipeline_id from {access.template_uses()} where template_id = {template_id}
    order by pipeline_id
    """)
}

fn record_edit(edit tx: Tx, id: Int, owner_id: Int, written: [Entry]) {
  record_uses(edit tx, id, owner_id, written)
  revisions.ask_again(edit tx, owner_id, entries.used_template_ids(written))
}

// The database refuses to commit a pipeline that uses a template without such a row. The templates'
// open revisions go by these rows to know whom to ask.
fn record_uses(edit tx: Tx, id: Int, owner_id: Int, written: [Entry]) {
  (uses, template_ids) = (access.template_uses(), entries.used_template_ids(written))
  ended = tx.execute_all<Int>("""
    delete from {uses} where pipeline_id = {id} and template_id <> all({template_ids})
    returning template_id
    """)

  for template_id in ended {
    revisions.drop_if_no_use_is_left(edit tx, owner_id, template_id)
  }

  for template_id in template_ids {
    tx.execute("""
      insert into {uses} (pipeline_id, template_id) values ({id}, {template_id})
      on conflict do nothing
      """)
  }
}
