// An extraction is a proposal to replace runs with a template. This module stores one, and has what
// its owners' answers do to it.
import json { Json }
import sql { Row }
import server/db { Tx }
import server/http { SignedIn }
import server/row
import ./access
import ./core/entries { Use }
import ./core/extracting
import ./core/merging
import ./core/templates { Binding, Template }
import ./drafts { Draft }
import ./pipelines
import ./refusals
import ./rewrites

type Bindings = distinct List<Binding>
Bindings is Json { is_saved = true }

// ## Proposing

// Returns the new proposal's id.
pub fn add(edit tx: Tx, member: SignedIn<Text>, draft: Draft) -> Int {
  id = row.required(tx.execute_one<Int>("""
    insert into {access.own_proposals(member)} (proposer_id, name, is_partial, body)
    values ({access.account_id(member)}, {draft.name}, {draft.is_partial}, {json.AsText(draft.template)})
    returning id
    """))

  for position, run in draft.runs {
    tx.execute("""
      insert into {access.proposal_runs()} (proposal_id, position, pipeline_id, steps)
      values ({id}, {position}, {run.pipeline_id}, {json.AsText(Bindings(run.bindings))})
      """)
  }

  // The proposer is asked like any other owner, since they haven't seen the draft yet either.
  for owner_id in Set.of(draft.runs.map(run => run.owner_id)) {
    tx.execute(
      "insert into {access.proposal_owners()} (proposal_id, owner_id) values ({id}, {owner_id})"
    )
  }

  id
}

// ## Reading

data Columns is Row { id: Int, proposer_id: Int, name: Text, body: json.AsText<Template> }
data RunColumns is Row { pipeline_id: Int, steps: json.AsText<Bindings> }

// `steps` is what the pipeline's use of the template will have.
pub data ProposedRun { pipeline_id: Int, steps: List<Binding> }
pub ProposedRun is Json

// `id` is the proposal's.
pub data Stored {
  id: Int,
  proposer_id: Int,
  name: Text,
  template: Template,
  runs: List<ProposedRun>,
}

// The proposal has to be an extraction. Its runs may take hundreds of megabytes, so take care that
// they're moved and not copied.
pub fn stored(edit tx: Tx, id: Int) -> Stored {
  Columns { proposer_id, name, body, .. } = row.required(tx.find<Columns>(access.extractions(), id))
  rows = tx.all<RunColumns>(
    "select * from {access.proposal_runs()} where proposal_id = {id} order by position"
  )

  var runs = List<ProposedRun>()
  for run in take rows {
    runs.push(ProposedRun { pipeline_id: run.pipeline_id, steps: take run.steps.value.value })
  }

  Stored { id, proposer_id, name, template: body.value, runs }
}

// ## Agreeing

// For any agreement but the last. Fails if one of the member's runs has changed. A deleted pipeline
// is nobody's, so only `apply` finds that its runs have gone.
pub fn accept_agreement(edit tx: Tx, member: SignedIn<Text>, proposed: Stored) {
  own = tx.all<Int>("""
    select id from {access.pipelines()}
    where id = any({proposed.runs.map(run => run.pipeline_id)}) and owner_id = {access.account_id(member)}
    order by id
    """)

  for id in own {
    pipeline = pipelines.find(edit tx, id) else panic("this transaction has just seen it")
    for run in proposed.runs {
      if run.pipeline_id != id { continue }
      expanded = proposed.template.expand(run.steps)
      if not extracting.includes(pipeline.written(), expanded) { fail refusals.run_changed(id) }
    }
  }
}

// Replaces every run, or fails if one has changed. Returns the new template's id. It belongs to
// whoever proposed it.
pub fn apply(edit tx: Tx, proposed: Stored) -> Int {
  template_id = row.required(tx.execute_one<Int>("""
    insert into {access.templates_to_add()} (owner_id, name, body)
    values ({proposed.proposer_id}, {proposed.name}, {json.AsText(proposed.template)}) returning id
    """))

  var uses = Map<Int, List<Use>>()
  for run in proposed.runs {
    uses.get_or_insert(run.pipeline_id, []).push(Use { template_id, steps: run.steps })
  }

  rewrites.extract(edit tx, proposed.id, template_id, uses)
  template_id
}

// ## Leaving

data KeptRun is Row { position: Int, pipeline_id: Int }

// Takes out the member's runs. Returns false, and changes nothing, if fewer than two would be left.
pub fn try_leave(edit tx: Tx, member: SignedIn<Text>, id: Int) -> Bool {
  // A deleted pipeline is nobody's, so its runs go too.
  others = access.pipelines().where("owner_id <> {access.account_id(member)}")
  kept = tx.all<KeptRun>("""
    select position, pipeline_id from {access.proposal_runs()}
    where proposal_id = {id} and pipeline_id in (select id from {others}) order by position
    """)

  if kept.size < 2 { return false }
  keep_only(edit tx, id, kept)
  true
}

fn keep_only(edit tx: Tx, id: Int, kept: [KeptRun]) {
  (positions, pipeline_ids) = (kept.map(run => run.position), kept.map(run => run.pipeline_id))
  tx.execute("""
    delete from {access.proposal_runs()} where proposal_id = {id} and position <> all({positions})
    """)

  tx.execute("""
    delete from {access.proposal_owners()}
    where proposal_id = {id} and owner_id not in (
      select pipeline.owner_id from {access.pipelines()} where pipeline.id = any({pipeline_ids}))
    """)

  merged = merge_what_is_left(edit tx, id)
  tx.must_change(
    "update {access.open_extractions()} set body = {json.AsText(merged.template)} where id = {id}"
  )

  for at, bindings in merged.bindings {
    tx.must_change("""
      update {access.proposal_runs()} set steps = {json.AsText(Bindings(bindings))}
      where proposal_id = {id} and position = {positions[at]}
      """)
  }
}

// A setting may only have differed in a run that has gone. This goes by the proposal's own copies
// of the runs, which are what the owners agreed to, and not by their pipelines as they are now.
fn merge_what_is_left(edit tx: Tx, id: Int) -> merging.Merged {
  Stored { template, runs, .. } = stored(edit tx, id)
  var uses = List<List<Binding>>()
  for run in take runs { uses.push(take run.steps) }
  merging.merge_again(template, uses)
}
