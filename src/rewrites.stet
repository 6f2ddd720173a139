// A rewrite changes pipelines for someone other than their owners. It's an extraction, a dissolving
// or a revision, and main.stet has what's proved of each.
import error
import json
import server/db { Tx }
import ./access
import ./core/entries { Entries, Entry, Use }
import ./core/extracting
import ./pipelines { Pipeline }
import ./refusals
import ./revisions
import ./stored_templates
import ./template_uses

// Why a pipeline is rewritten. It's saved with the pipeline, and the database checks it.
pub type Reason =
  | extraction(template_id: Int, proposal_id: Int)
  | dissolving(template_id: Int)
  | revision(revisions.Stored)

// Puts each use in place of its run. An owner may have edited the rest of their pipeline.
pub fn extract(
  edit tx: Tx,
  proposal_id: Int,
  template_id: Int,
  uses_by_pipeline: Map<Int, List<Use>>,
) {
  template = stored_templates.whole(edit tx, template_id)
  ids = uses_by_pipeline.keys()
  rewrite_each(edit tx, ids, :extraction(template_id, proposal_id), (_, pipeline) => {
    id = pipeline.id.value
    extracting.extract_all(pipeline.written(), uses_by_pipeline[id], template_id, template)
      else fail refusals.run_changed(id)
  })
}

// Writes the template's steps back into every pipeline that uses it.
pub fn dissolve(edit tx: Tx, template_id: Int) {
  template = stored_templates.whole(edit tx, template_id)
  ids = template_uses.users_of(edit tx, template_id)
  rewrite_each(edit tx, ids, :dissolving(template_id), (_, pipeline) => {
    extracting.dissolve(pipeline.written(), template_id, template)
  })
}

// Changes every pipeline that uses the template, or fails if one would break.
pub fn revise(edit tx: Tx, proposed: revisions.Stored) {
  var cache = stored_templates.Cache(proposed.template_id)
  ids = template_uses.users_of(edit tx, proposed.template_id)
  rewrite_each(edit tx, ids, :revision(proposed), (same_tx, pipeline) => {
    given = cache.other_parts(edit same_tx, pipeline.written())
    (written, _) = revisions.revised(edit same_tx, pipeline, proposed, given)
    written
  })
}

// Saves what `entries_for` makes of each pipeline, and has open revisions ask the owners again.
// It's inline so that the proofs can see into `entries_for`.
inline fn rewrite_each(
  edit tx: Tx,
  ids: [Int],
  reason: Reason,
  entries_for: fn(edit Tx, Pipeline) -> List<Entry> fails error.Error,
) {
  var templates_by_owner = Map<Int, Set<Int>>()
  for id in ids {
    pipeline = pipelines.find(edit tx, id) else {
      if reason is :extraction(_, _) { fail refusals.run_changed(id) }
      panic("a use has a foreign key to its pipeline")
    }

    written = entries_for(edit tx, pipeline)
    templates_by_owner.get_or_insert(pipeline.owner_id, Set())
      .extend(entries.used_template_ids(written))
    save(edit tx, id, pipeline.owner_id, written, reason)
  }

  // This comes last, since it locks the owners' answers, which edits of their other pipelines need.
  for owner_id, used in templates_by_owner { revisions.ask_again(edit tx, owner_id, used.keys()) }
}

// The new version keeps an edit that began before the rewrite from undoing it.
fn save(edit tx: Tx, id: Int, owner_id: Int, take written: List<Entry>, reason: Reason) {
  // A revised pipeline goes on using the same templates.
  if reason is not :revision(_) { template_uses.record(edit tx, id, owner_id, written) }

  (template_id, proposal_id, revision_id) = reason.columns()
  tx.must_change("""
    update {access.pipelines_to_rewrite()}
    set entries = {json.AsText(Entries(written))}, version = version + 1,
      rewrite_template_id = {template_id}, rewrite_proposal_id = {proposal_id},
      rewrite_revision_id = {revision_id}
    where id = {id}
    """)
}

// The database's rules tell the reasons apart by which of these ids a pipeline has: the template's,
// an extraction's and a revision's.
fn Reason.columns(self) -> (Int, Int?, Int?) {
  match self {
    :extraction(template_id, proposal_id) => (template_id, proposal_id, none)
    :dissolving(template_id) => (template_id, none, none)
    :revision(proposed) => (proposed.template_id, none, proposed.id)
  }
}
