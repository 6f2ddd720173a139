// A proposal waits for each of its owners to agree. An extraction is a drafted template and the
// runs that it would replace, and a revision is a change to a template that's already there.
import error
import format
import json { Json }
import sql { Row }
import server/db { Page, Tx }
import server/http { Created, MaybeStaff, SignedIn }
import server/owned
import server/row
import server/row_ids { Id }
import server/verbs { Verbs }
import ./access { Proposals }
import ./core/entries { Use }
import ./core/extracting
import ./core/merging
import ./core/revising { ProposedStep }
import ./core/templates { Binding, Template }
import ./drafts
import ./locks
import ./pipelines
import ./refusals
import ./revisions
import ./rewrites

pub fn add_routes(edit router: http.Router<Text>) {
  router.read("GET /proposals", list_proposals)
  locks.change(edit router, "DELETE /proposals/:id", withdraw)
  router.with(whole_proposal_limits, group => {
    group.change_after("POST /proposals", search, propose)
    group.query("GET /proposals/:id", show_proposal)
    locks.change(edit group, "POST /proposals/:id/agree", agree)
    locks.change(edit group, "POST /proposals/:id/decline", decline)
    locks.change(edit group, "POST /proposals/:id/leave", leave)
  })

  router.with(
    revision_limits,
    group => group.change("POST /templates/:id/revisions", propose_revision),
  )
}

// For a route that holds all of a proposal's runs. Their 8 MiB of JSON may be a million settings,
// which take up to 600 MB to merge.
const whole_proposal_limits = http.Options { ..pipelines.bulk_limits, memory: 1 << 30 }

// A template of 1 MiB is several times as long if it's sent with indents, or with its text escaped.
const revision_limits = http.Options { ..whole_proposal_limits, max_body: 8 << 20 }

type Kind = extraction | revision
Kind is Json, Row

// Only an open proposal ever changes. A revision is stale if its template has been revised or
// dissolved. Only older builds closed an extraction as stale.
type Status = open | applied | declined | stale
Status is Json, Row

type Answer = waiting | agreed | declined
Answer is Json, Row

data Owner is Json, Row { owner_id: Int, answer: Answer }

type Bindings = distinct List<Binding>
Bindings is Json { is_saved = true }

// `steps` is what the pipeline's use of the template will have.
data ProposedRun is Json, Row { pipeline_id: Int, steps: json.AsText<Bindings> }

// `template_id` is the template that it became, or that it revises. That may since have been
// deleted.
data Summary is Json, Row {
  id: Id<Proposals>,
  kind: Kind,
  proposer_id: Int,
  name: Text,
  status: Status,
  is_partial: Bool,
  template_id: Int?,
}

// An extraction has a `template` and `runs`, and a revision has `steps`.
data Proposal is Json {
  summary: format.Flat<Summary>,
  owners: List<Owner>,
  template: Template? = none,
  steps: List<ProposedStep>? = none,
  runs: List<ProposedRun> = [],
}

Proposal is row_ids.Searchable {
  skip template
  skip steps
  skip runs
}

fn load(edit tx: Tx, id: Int) -> Proposal {
  summary = error.found(tx.find<Summary>(access.proposals(), id))
  owners = tx.all<Owner>(
    "select * from {access.proposal_owners()} where proposal_id = {id} order by owner_id"
  )

  if summary.kind == :revision {
    steps = revisions.stored(edit tx, id).revision.as_proposed()
    return Proposal { summary: format.Flat(summary), owners, steps }
  }

  template = row.required(
    tx.one<json.AsText<Template>>("select body from {access.proposals()} where id = {id}")
  )

  runs = tx.all<ProposedRun>(
    "select * from {access.proposal_runs()} where proposal_id = {id} order by position"
  )

  Proposal { summary: format.Flat(summary), owners, template: template.value, runs }
}

fn show_proposal(_: SignedIn<Text>, edit tx: Tx, id: Int) -> Proposal { load(edit tx, id) }

data Filter is http.Query { waiting_for_me: Bool = false }

fn list_proposals(
  member: SignedIn<Text>,
  filter: Filter,
  paging: owned.Wanted<100>,
) -> Page<Summary> {
  var rows = access.proposals()
  if filter.waiting_for_me {
    rows = rows.where("""
      status = 'open' and id in (
        select proposal_id from {access.own_answers(member).read_only()} where answer = 'waiting')
      """)
  }

  db.page<Summary>(rows, "id", paging.page())
}

// ## Proposing

// The search comes before the change, which would otherwise conflict with any edit of what it had
// read. A run that's edited in between is like one that's edited just after it's proposed.
fn search(_: SignedIn<Text>, take _key: http.CallKey, request: drafts.Request) -> drafts.Draft {
  drafts.draft(request)
}

fn propose(member: SignedIn<Text>, edit tx: Tx, draft: drafts.Draft) -> Created<Proposal> {
  id = row.required(tx.execute_one<Int>("""
    insert into {access.own_proposals(member)} (proposer_id, name, is_partial, body)
    values ({access.account_id(member)}, {draft.name}, {draft.is_partial}, {json.AsText(draft.template)})
    returning id
    """))

  for position, run in draft.runs {
    tx.execute("""
      insert into {access.proposal_runs()} (proposal_id, position, pipeline_id, steps)
      values ({id}, {position}, {run.pipeline_id}, {json.AsText(Bindings(run.bindings))})
      """)
  }

  // The proposer is asked like any other owner, since they haven't seen the draft yet either.
  for owner_id in Set.of(draft.runs.map(run => run.owner_id)) {
    tx.execute(
      "insert into {access.proposal_owners()} (proposal_id, owner_id) values ({id}, {owner_id})"
    )
  }

  Created(load(edit tx, id))
}

fn propose_revision(
  member: SignedIn<Text>,
  edit tx: Tx,
  id: Int,
  request: revisions.Request,
) -> Created<Proposal> {
  proposal_id = revisions.add(edit tx, member, id, request)
  Created(load(edit tx, proposal_id))
}

// Deleting a proposal that was applied leaves its template as it is.
fn withdraw(user: MaybeStaff<Text>, edit tx: Tx, id: Int) {
  claim never uses access.own_pipelines
  claim never uses access.pipelines_to_rewrite
  claim never uses access.templates_to_add
  claim never uses access.templates_to_revise
  claim never uses access.templates_to_delete

  _ = error.found(tx.find<Summary>(access.proposals(), id))
  deleted = tx.execute_and_count("delete from {access.proposals_to_delete(user)} where id = {id}")
  if deleted == 0 {
    fail error.forbidden("Only its proposer or staff delete a proposal.")
  }
}

// ## Answering

fn agree(member: SignedIn<Text>, edit tx: Tx, id: Int) -> Proposal {
  // The only way that an agreement ends a proposal is by applying it.
  claim before close(_, _, status, _) { status == :applied }

  record_answer(edit tx, member, id, :agreed)
  proposal = load(edit tx, id)
  match proposal.summary.value.kind {
    :extraction => agree_to_extract(edit tx, member, id, proposal)
    :revision => agree_to_revise(edit tx, member, id, proposal)
  }
}

fn Proposal.is_waiting(self) -> Bool { @owners.any(owner => owner.answer != :agreed) }

// The last agreement changes the template and all its users. If one of this owner's pipelines would
// break, it fails, which undoes their answer too.
fn agree_to_revise(
  edit tx: Tx,
  member: SignedIn<Text>,
  id: Int,
  take proposal: Proposal,
) -> Proposal {
  proposed = revisions.stored(edit tx, id)
  covered = revisions.cover_pipelines(edit tx, member, proposed)
  if proposal.is_waiting() {
    revisions.check_pipelines(edit tx, proposed, covered)
    return proposal
  }

  close(edit tx, id, :applied)
  revisions.close_as_stale(edit tx, proposed.template_id)
  revisions.replace_template(edit tx, proposed)
  rewrites.revise(edit tx, proposed)
  load(edit tx, id)
}

// The last agreement replaces every run, and an earlier one checks this owner's. If one of those
// has changed, it fails, which undoes their answer too.
fn agree_to_extract(
  edit tx: Tx,
  member: SignedIn<Text>,
  id: Int,
  take proposal: Proposal,
) -> Proposal {
  if proposal.is_waiting() {
    check_own_runs(edit tx, member, proposal)
    return proposal
  }

  template_id = apply(edit tx, proposal)
  close(edit tx, id, :applied, template_id)
  load(edit tx, id)
}

// A deleted pipeline is nobody's, so only the last agreement finds that its runs have gone.
fn check_own_runs(edit tx: Tx, member: SignedIn<Text>, proposal: Proposal) {
  template = proposal.template else panic("an extraction has a template")
  own = tx.all<Int>("""
    select id from {access.pipelines()}
    where id = any({proposal.runs.map(run => run.pipeline_id)}) and owner_id = {access.account_id(member)}
    order by id
    """)

  for id in own {
    pipeline = pipelines.find(edit tx, id) else panic("this transaction has just seen it")
    for run in proposal.runs {
      if run.pipeline_id != id { continue }
      proposed = template.expand(run.steps.value.value)
      if not extracting.includes(pipeline.written(), proposed) { fail refusals.run_changed(id) }
    }
  }
}

// An owner who has agreed may still decline, for as long as the proposal is open.
fn decline(member: SignedIn<Text>, edit tx: Tx, id: Int) -> Proposal {
  record_answer(edit tx, member, id, :declined)
  close(edit tx, id, :declined)
  load(edit tx, id)
}

// A proposal's answers take turns. Each goes on to read or write the rows of the others, so any
// that overlapped would deadlock or have to be done again.
fn record_answer(edit tx: Tx, member: SignedIn<Text>, id: Int, answer: Answer) {
  summary = error.found(tx.find<Summary>(access.proposals(), id))
  own = access.own_answers(member).where("proposal_id = {id}")
  if tx.one<Int>("select owner_id from {own}") is none {
    fail error.forbidden("Only its owners answer a proposal.")
  }

  if summary.status != :open {
    fail error.conflict("The proposal is {summary.status}.", code: "closed")
  }

  if not access.try_lock(edit tx, :proposal, id) { fail locks.busy() }
  tx.must_change("update {own} set answer = {answer}")
}

fn close(edit tx: Tx, id: Int, status: Status, template_id: Int? = none) {
  tx.must_change("""
    update {access.proposals_to_close()}
    set status = {status}, template_id = coalesce(template_id, {template_id})
    where id = {id}
    """)
}

// Returns the new template's id. It belongs to whoever proposed it.
fn apply(edit tx: Tx, proposal: Proposal) -> Int {
  summary = proposal.summary.value
  template = proposal.template else panic("an extraction has a template")
  template_id = row.required(tx.execute_one<Int>("""
    insert into {access.templates_to_add()} (owner_id, name, body)
    values ({summary.proposer_id}, {summary.name}, {json.AsText(template)}) returning id
    """))

  var uses = Map<Int, List<Use>>()
  for run in proposal.runs {
    uses.get_or_insert(run.pipeline_id, []).push(Use { template_id, steps: run.steps.value.value })
  }

  rewrites.extract(edit tx, summary.id.value, template_id, uses)
  template_id
}

// ## Leaving

data KeptRun is Row { position: Int, pipeline_id: Int }

// It starts as a decline, and stays one unless there are enough runs to go on with.
fn leave(member: SignedIn<Text>, edit tx: Tx, id: Int) -> Proposal {
  // It never applies the proposal or rewrites a pipeline, and only answers for the caller.
  claim before close(_, _, status, _) { status == :declined }
  claim never uses access.pipelines_to_rewrite
  claim before access.own_answers(answerer) { answerer.id == member.id }

  record_answer(edit tx, member, id, :declined)
  if tx.find<Summary>(access.revisions(), id) is not none {
    fail error.conflict("A revision changes every user of its template.", code: "is_revision")
  }

  // A deleted pipeline is nobody's, so its runs go too.
  others = access.pipelines().where("owner_id <> {access.account_id(member)}")
  kept = tx.all<KeptRun>("""
    select position, pipeline_id from {access.proposal_runs()}
    where proposal_id = {id} and pipeline_id in (select id from {others}) order by position
    """)

  if kept.size < 2 { close(edit tx, id, :declined) } else { keep_only(edit tx, id, kept) }
  load(edit tx, id)
}

fn keep_only(edit tx: Tx, id: Int, kept: [KeptRun]) {
  (positions, pipeline_ids) = (kept.map(run => run.position), kept.map(run => run.pipeline_id))
  tx.execute("""
    delete from {access.proposal_runs()} where proposal_id = {id} and position <> all({positions})
    """)

  tx.execute("""
    delete from {access.proposal_owners()}
    where proposal_id = {id} and owner_id not in (
      select pipeline.owner_id from {access.pipelines()} where pipeline.id = any({pipeline_ids}))
    """)

  merged = merge_what_is_left(edit tx, id)
  tx.must_change(
    "update {access.open_extractions()} set body = {json.AsText(merged.template)} where id = {id}"
  )

  for at, bindings in merged.bindings {
    tx.must_change("""
      update {access.proposal_runs()} set steps = {json.AsText(Bindings(bindings))}
      where proposal_id = {id} and position = {positions[at]}
      """)
  }
}

// A setting may only have differed in a run that has gone. This goes by the proposal's own copies
// of the runs, which are what the owners agreed to, and not by their pipelines as they are now.
fn merge_what_is_left(edit tx: Tx, id: Int) -> merging.Merged {
  Proposal { template, runs, .. } = load(edit tx, id)
  var uses = List<List<Binding>>()
  for run in take runs { uses.push(take run.steps.value.value) }  // They're too large to copy.
  merging.merge_again(template else panic("an extraction has a template"), uses)
}
