// The routes for proposals, and what their two kinds share: each waits for all of its owners to
// agree. What differs is in extractions.stet and revisions.stet.
import error
import format
import json { Json }
import sql { Row }
import server/db { Page, Tx }
import server/http { Created, MaybeStaff, SignedIn }
import server/owned
import server/row_ids { Id }
import server/verbs { Verbs }
import ./access { Proposals }
import ./core/revising { ProposedStep }
import ./core/templates { Template }
import ./drafts
import ./extractions { ProposedRun }
import ./locks
import ./pipelines
import ./revisions

pub fn add_routes(edit router: http.Router<Text>) {
  router.read("GET /proposals", list_proposals)
  locks.change(edit router, "DELETE /proposals/:id", delete_proposal)
  router.with(whole_proposal_limits, group => {
    group.change_after("POST /proposals", search, propose_extraction)
    group.query("GET /proposals/:id", show_proposal)
    locks.change(edit group, "POST /proposals/:id/agree", agree)
    locks.change(edit group, "POST /proposals/:id/decline", decline)
    locks.change(edit group, "POST /proposals/:id/leave", leave)
  })

  router.with(
    revision_limits,
    group => group.change("POST /templates/:id/revisions", propose_revision),
  )
}

// For a route that holds all of a proposal's runs. Their 8 MiB of JSON may be a million settings,
// which take up to 600 MB to merge.
const whole_proposal_limits = http.Options { ..pipelines.bulk_limits, memory: 1 << 30 }

// A template of 1 MiB is several times as long if it's sent with indents, or with its text escaped.
const revision_limits = http.Options { ..whole_proposal_limits, max_body: 8 << 20 }

type Kind = extraction | revision
Kind is Json, Row

// Only an open proposal ever changes. A revision is stale if its template has been revised or
// dissolved. Only older builds closed an extraction as stale.
type Status = open | applied | declined | stale
Status is Json, Row

type Answer = waiting | agreed | declined
Answer is Json, Row

data Owner is Json, Row { owner_id: Int, answer: Answer }

// `template_id` is the template that it became, or that it revises. That may since have been
// deleted.
data Summary is Json, Row {
  id: Id<Proposals>,
  kind: Kind,
  proposer_id: Int,
  name: Text,
  status: Status,
  is_partial: Bool,
  template_id: Int?,
}

type Change = extraction(extractions.Stored) | revision(revisions.Stored)

data Proposal { summary: Summary, owners: List<Owner>, change: Change }

fn load(edit tx: Tx, id: Int) -> Proposal {
  summary = error.found(tx.find<Summary>(access.proposals(), id))
  owners = tx.all<Owner>(
    "select * from {access.proposal_owners()} where proposal_id = {id} order by owner_id"
  )

  change: Change = match summary.kind {
    :extraction => :extraction(extractions.stored(edit tx, id))
    :revision => :revision(revisions.stored(edit tx, id))
  }

  Proposal { summary, owners, change }
}

// ## Showing

// A proposal as it's sent. An extraction has a `template` and `runs`, and a revision has `steps`.
data Details is Json {
  summary: format.Flat<Summary>,
  owners: List<Owner>,
  template: Template? = none,
  steps: List<ProposedStep>? = none,
  runs: List<ProposedRun> = [],
}

Details is row_ids.Searchable {
  skip template
  skip steps
  skip runs
}

fn Proposal.details(take self) -> Details {
  Proposal { summary, owners, change } = take self
  shared = Details { summary: format.Flat(summary), owners }
  match take change {
    :extraction(proposed) => Details {
      ..shared,
      template: take proposed.template,
      runs: take proposed.runs,
    }
    :revision(proposed) => Details { ..shared, steps: proposed.revision.as_proposed() }
  }
}

fn show_proposal(_: SignedIn<Text>, edit tx: Tx, id: Int) -> Details { load(edit tx, id).details() }

data Filter is http.Query { waiting_for_me: Bool = false }

fn list_proposals(
  member: SignedIn<Text>,
  filter: Filter,
  paging: owned.Wanted<100>,
) -> Page<Summary> {
  var rows = access.proposals()
  if filter.waiting_for_me {
    rows = rows.where("""
      status = 'open' and id in (
        select proposal_id from {access.own_answers(member).read_only()} where answer = 'waiting')
      """)
  }

  db.page<Summary>(rows, "id", paging.page())
}

// ## Proposing

// The search comes before the change, which would otherwise conflict with any edit of what it had
// read. A run that's edited in between is like one that's edited just after it's proposed.
fn search(_: SignedIn<Text>, take _key: http.CallKey, request: drafts.Request) -> drafts.Draft {
  drafts.draft(request)
}

fn propose_extraction(
  member: SignedIn<Text>,
  edit tx: Tx,
  draft: drafts.Draft,
) -> Created<Details> {
  proposal_id = extractions.add(edit tx, member, draft)
  Created(load(edit tx, proposal_id).details())
}

fn propose_revision(
  member: SignedIn<Text>,
  edit tx: Tx,
  id: Int,
  request: revisions.Request,
) -> Created<Details> {
  proposal_id = revisions.add(edit tx, member, id, request)
  Created(load(edit tx, proposal_id).details())
}

// ## Deleting

// It may be open or closed. Deleting one that was applied leaves its template as it is.
fn delete_proposal(user: MaybeStaff<Text>, edit tx: Tx, id: Int) {
  claim never uses access.own_pipelines
  claim never uses access.pipelines_to_rewrite
  claim never uses access.templates_to_add
  claim never uses access.templates_to_revise
  claim never uses access.templates_to_delete

  _ = error.found(tx.find<Summary>(access.proposals(), id))
  deleted = tx.execute_and_count("delete from {access.proposals_to_delete(user)} where id = {id}")
  if deleted == 0 {
    fail error.forbidden("Only its proposer or staff delete a proposal.")
  }
}

// ## Answering

// If this owner's pipelines don't allow it, or anybody's when it's the last, the agreement fails,
// which undoes their answer too.
fn agree(member: SignedIn<Text>, edit tx: Tx, id: Int) -> Details {
  // The only way that an agreement ends a proposal is by applying it.
  claim before close(_, _, status, _) { status == :applied }

  _ = take_turn(edit tx, member, id)
  record_answer(edit tx, member, id, :agreed)
  proposal = load(edit tx, id)
  if proposal.owners.all(owner => owner.answer == :agreed) {
    apply(edit tx, member, proposal.change)
    return load(edit tx, id).details()
  }

  match proposal.change {
    :extraction(proposed) => extractions.accept_agreement(edit tx, member, proposed)
    :revision(proposed) => revisions.accept_agreement(edit tx, member, proposed)
  }

  proposal.details()
}

fn apply(edit tx: Tx, member: SignedIn<Text>, change: Change) {
  match change {
    :extraction(proposed) => {
      template_id = extractions.apply(edit tx, proposed)
      close(edit tx, proposed.id, :applied, template_id)
    }
    :revision(proposed) => {
      close(edit tx, proposed.id, :applied)
      revisions.apply(edit tx, member, proposed)
    }
  }
}

// An owner who has agreed may still decline, for as long as the proposal is open.
fn decline(member: SignedIn<Text>, edit tx: Tx, id: Int) -> Details {
  _ = take_turn(edit tx, member, id)
  close_as_declined(edit tx, member, id)
  load(edit tx, id).details()
}

// It counts as declining if there wouldn't be enough runs to go on with.
fn leave(member: SignedIn<Text>, edit tx: Tx, id: Int) -> Details {
  // It never applies the proposal or rewrites a pipeline, and only answers for the caller.
  claim before close(_, _, status, _) { status == :declined }
  claim never uses access.pipelines_to_rewrite
  claim before access.own_answers(answerer) { answerer.id == member.id }

  if take_turn(edit tx, member, id).kind == :revision {
    fail error.conflict("A revision changes every user of its template.", code: "is_revision")
  }

  if not extractions.try_leave(edit tx, member, id) { close_as_declined(edit tx, member, id) }
  load(edit tx, id).details()
}

// Checks that the member may answer, and locks the proposal. Its answers take turns, since each
// goes on to read or write the rows of the others, so any that overlapped would deadlock or have to
// be done again.
fn take_turn(edit tx: Tx, member: SignedIn<Text>, id: Int) -> Summary {
  summary = error.found(tx.find<Summary>(access.proposals(), id))
  own = tx.one<Int>("select owner_id from {access.own_answers(member)} where proposal_id = {id}")
  if own is none { fail error.forbidden("Only its owners answer a proposal.") }
  if summary.status != :open {
    fail error.conflict("The proposal is {summary.status}.", code: "closed")
  }

  if not access.try_lock(edit tx, :proposal, id) { fail locks.busy() }
  summary
}

fn record_answer(edit tx: Tx, member: SignedIn<Text>, id: Int, answer: Answer) {
  tx.must_change(
    "update {access.own_answers(member)} set answer = {answer} where proposal_id = {id}"
  )
}

fn close_as_declined(edit tx: Tx, member: SignedIn<Text>, id: Int) {
  record_answer(edit tx, member, id, :declined)
  close(edit tx, id, :declined)
}

// An extraction gets its `template_id` here, as it's applied. A revision has had one from the
// start, which the `coalesce` keeps.
fn close(edit tx: Tx, id: Int, status: Status, template_id: Int? = none) {
  tx.must_change("""
    update {access.proposals_to_close()}
    set status = {status}, template_id = coalesce(template_id, {template_id})
    where id = {id}
    """)
}
