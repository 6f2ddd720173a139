// A revision is a proposal to change a template. This module stores one, keeps track of whom it has
// to ask, and has what its owners' answers do to it.
import error
import json { Json }
import sql { Row }
import server/db { Tx }
import server/http { SignedIn }
import server/row
import ./access
import ./core/entries { Entry }
import ./core/revising { ProposedStep, Revision }
import ./core/steps { Name }
import ./core/templates { Template }
import ./pipelines { Pipeline }
import ./refusals
import ./rewrites
import ./stored_templates

// ## Proposing

// `version` is the template's, as it was last read.
pub data Request is Json { name: Name, version: Int, steps: List<ProposedStep> }

// Returns the new proposal's id.
pub fn add(edit tx: Tx, member: SignedIn<Text>, template_id: Int, request: Request) -> Int {
  current = error.found(stored_templates.find(edit tx, template_id))
  if current.version != request.version {
    fail error.conflict("The template has changed since that version.", code: "old_version")
  }

  revision = revising.draft(current.body.value, request.steps) catch flaw {
    fail refusals.bad_revision(flaw)
  }

  if json.encode(revision.template).size > templates.max_bytes {
    fail refusals.invalid("steps", "A template is at most 1 MiB of JSON.", code: "too_large")
  }

  id = row.required(tx.execute_one<Int>("""
    insert into {access.own_proposals(member)}
      (kind, proposer_id, name, is_partial, template_id, template_version, body, was)
    values ('revision', {access.account_id(member)}, {request.name}, false, {template_id},
      {current.version}, {json.AsText(revision.template)}, {revision.was}::bigint[])
    returning id
    """))

  tx.execute("""
    insert into {access.proposal_owners()} (proposal_id, owner_id)
    select {id}, owner_id from (
      select owner_id from {access.users_of(template_id)} union select {current.owner_id}) owners
    """)

  id
}

// ## Reading

data Columns is Row { id: Int, template_id: Int?, body: json.AsText<Template>, was: List<Int?>? }

// `id` is the proposal's.
pub data Stored { id: Int, template_id: Int, revision: Revision }

// Fails with 404 unless the proposal is a revision.
pub fn stored(edit tx: Tx, id: Int) -> Stored {
  Columns { template_id, body, was, .. } = error.found(tx.find<Columns>(access.revisions(), id))
  revision = Revision { template: body.value, was: row.required(was) }
  Stored { id, template_id: row.required(template_id), revision }
}

// Only an open revision is sure to be for the template as it now is.
pub fn stored_if_open(edit tx: Tx, id: Int) -> Stored {
  found = stored(edit tx, id)
  if tx.one<Int>("select id from {access.open_revisions()} where id = {id}") is none {
    fail error.conflict("The revision is closed.", code: "closed")
  }

  found
}

// ## Following the template's users
// Every write of a pipeline calls these, so an open revision's owners are always up to date, and a
// closed one's are left as they were.

// One of the owner's pipelines is new, or has a new version, and uses these templates.
pub fn ask_again(edit tx: Tx, owner_id: Int, template_ids: [Int]) {
  if template_ids.is_empty() { return }
  tx.execute("""
    insert into {access.proposal_owners()} (proposal_id, owner_id)
    select id, {owner_id} from {access.open_revisions()} where template_id = any({template_ids})
    on conflict (proposal_id, owner_id) do update set answer = 'waiting'
    where proposal_owner.answer <> 'waiting'
    """)
}

// One of the owner's pipelines has stopped using this template.
pub fn drop_if_no_use_is_left(edit tx: Tx, owner_id: Int, template_id: Int) {
  tx.execute("""
    delete from {access.proposal_owners()}
    where owner_id = {owner_id}
      and proposal_id in (select id from {access.open_revisions()} where template_id = {template_id})
      and not exists (
        select 1 from {access.templates()} where id = {template_id} and template.owner_id = {owner_id})
      and not exists (select 1 from {access.users_of(template_id)} where pipeline.owner_id = {owner_id})
    """)
}

// ## What it does to a pipeline
// A preview, an agreement and the rewrite itself all go by `revised`, so they can't differ.

// The pipeline's entries as the revision would leave them, and the templates that expand those. It
// reads any of its other templates that aren't `given`.
pub fn revised(
  edit tx: Tx,
  pipeline: Pipeline,
  proposed: Stored,
  take given: entries.TemplatesById = Map(),
) -> (List<Entry>, entries.TemplatesById) {
  claim if succeeds {
    proposed.revision.leads_to(pipeline.written(), proposed.template_id, result.0)
  }

  claim if succeeds { entries.is_sound(result.0, result.1) }
  claim if succeeds {
    result.1.get(proposed.template_id) is some(part)
      and entries.stands_for(part, proposed.revision.template, proposed.template_id, result.0)
  }

  (id, revision) = (proposed.template_id, proposed.revision)
  written = revision.applied_to(pipeline.written(), id) catch refusal {
    fail refusals.breaks_pipeline(pipeline.id.value, pipeline.name, refusal)
  }

  given[id] = entries.needed_part(revision.template, id, written)
  known = stored_templates.parts_for(edit tx, written, given)
  entries.check(written, known) catch refusal {
    fail refusals.breaks_pipeline(pipeline.id.value, pipeline.name, refusal)
  }

  (written, known)
}

// ## Agreeing

// For any agreement but the last. Fails if one of the member's pipelines would break.
pub fn accept_agreement(edit tx: Tx, member: SignedIn<Text>, proposed: Stored) {
  var cache = stored_templates.Cache(proposed.template_id)
  for id in cover_pipelines(edit tx, member, proposed) {
    pipeline = pipelines.find(edit tx, id) else panic("this transaction has just seen it")
    given = cache.other_parts(edit tx, pipeline.written())
    _ = revised(edit tx, pipeline, proposed, given)
  }
}

// Changes the template and all its users, or fails if one would break. `member` gave the last
// agreement. Close the proposal first, or it would go stale with the template's other revisions.
pub fn apply(edit tx: Tx, member: SignedIn<Text>, proposed: Stored) {
  _ = cover_pipelines(edit tx, member, proposed)
  close_as_stale(edit tx, proposed.template_id)
  tx.must_change("""
    update {access.templates_to_revise()}
    set body = {json.AsText(proposed.revision.template)}, version = version + 1,
      revision_id = {proposed.id}
    where id = {proposed.template_id}
    """)

  rewrites.revise(edit tx, proposed)
}

// Returns the ids of the member's pipelines that use the template. The database will only let the
// revision change those, and only at the versions that they have now.
fn cover_pipelines(edit tx: Tx, member: SignedIn<Text>, proposed: Stored) -> List<Int> {
  covered = access.users_of(proposed.template_id).where("owner_id = {access.account_id(member)}")
  tx.must_change("""
    update {access.own_answers(member)}
    set agreed_versions = (select jsonb_object_agg(id, version) from {covered})
    where proposal_id = {proposed.id}
    """)

  tx.all<Int>("select id from {covered} order by id")
}

// ## Closing

// Call this before the template's users are rewritten, so that each revision keeps the owners and
// answers that it has now.
pub fn close_as_stale(edit tx: Tx, template_id: Int) {
  tx.execute(
    "update {access.open_revisions()} set status = 'stale' where template_id = {template_id}"
  )
}
