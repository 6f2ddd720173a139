// A proposal is a drafted template, which waits for the owner of each of its runs to agree.
import error
import format
import json { Json }
import sql { Row }
import server/db { Tx }
import server/http { Created, SignedIn }
import server/row
import server/row_ids { Id }
import server/verbs { Verbs }
import ./access { Proposals }
import ./core/templates { Binding, Template }
import ./drafts

pub fn add_routes(edit router: http.Router<Text>) {
  router.change("POST /proposals", propose)
  router.query("GET /proposals/:id", show_proposal)
}

// Only an open proposal ever changes. A stale one was agreed after one of its runs had changed.
type Status = open | applied | declined | stale
Status is Json, Row

type Answer = waiting | agreed | declined
Answer is Json, Row

data Owner is Json, Row { owner_id: Int, answer: Answer }

type Bindings = distinct List<Binding>
Bindings is Json { is_saved = true }

// `steps` is what the pipeline's use of the template will have.
data ProposedRun is Json, Row { pipeline_id: Int, steps: json.AsText<Bindings> }

// `template_id` is the template that it became, which may since have been deleted.
data Summary is Json, Row {
  id: Id<Proposals>,
  proposer_id: Int,
  name: Text,
  status: Status,
  is_partial: Bool,
  template_id: Int?,
}

data Proposal is Json {
  summary: format.Flat<Summary>,
  owners: List<Owner>,
  template: Template,
  runs: List<ProposedRun>,
}

Proposal is row_ids.Searchable {
  skip template
  skip runs
}

fn load(edit tx: Tx, id: Int) -> Proposal {
  summary = error.found(tx.find<Summary>(access.proposals(), id))
  template = row.required(
    tx.one<json.AsText<Template>>("select body from {access.proposals()} where id = {id}")
  )

  owners = tx.all<Owner>(
    "select * from {access.proposal_owners()} where proposal_id = {id} order by owner_id"
  )

  runs = tx.all<ProposedRun>(
    "select * from {access.proposal_runs()} where proposal_id = {id} order by position"
  )

  Proposal { summary: format.Flat(summary), owners, template: template.value, runs }
}

fn show_proposal(_: SignedIn<Text>, edit tx: Tx, id: Int) -> Proposal { load(edit tx, id) }

// ## Proposing

fn propose(member: SignedIn<Text>, edit tx: Tx, request: drafts.Request) -> Created<Proposal> {
  draft = drafts.draft(edit tx, request)
  id = row.required(tx.execute_one<Int>("""
    insert into {access.own_proposals(member)} (proposer_id, name, is_partial, body)
    values ({access.account_id(member)}, {request.name}, {draft.is_partial}, {json.AsText(draft.template)})
    returning id
    """))

  for position, run in draft.runs {
    tx.execute("""
      insert into {access.proposal_runs()} (proposal_id, position, pipeline_id, steps)
      values ({id}, {position}, {run.pipeline_id}, {json.AsText(Bindings(run.bindings))})
      """)
  }

  // The proposer is asked like any other owner, since they haven't seen the draft yet either.
  for owner_id in Set.of(draft.runs.map(run => run.owner_id)) {
    tx.execute(
      "insert into {access.proposal_owners()} (proposal_id, owner_id) values ({id}, {owner_id})"
    )
  }

  Created(load(edit tx, id))
}
