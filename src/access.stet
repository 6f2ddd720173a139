// Who is calling, and which rows they may reach. A statement takes each table from one of these
// functions, so a handler can't forget the owner's condition.

import json { Json }
import keys
import sql { Row }
import server/auth
import server/db { Tx }
import server/http { MaybeStaff, SignedIn, Staff }
import server/row_ids { Id }
import server/tables

// ## Callers

// In order of rank, since the library knows a role by its number.
pub type Role = member | staff
pub Role is Json
pub Role is Row

// The first migration adds this account, which is staff.
const admin_id: Str = "1"

data TokenOwner is Row { id: Int, role: Role }

// The admin's token is a setting. Every other is stored, as its hash.
pub fn sign_in(request: http.SignInRequest, admin_token: keys.Key) -> auth.SignIn<Text> {
  proof = auth.verify_key("ADMIN_TOKEN", request.bearer(), admin_token) catch e {
    return auth.key_unavailable(e)
  }

  if proof is not none {
    return auth.by_proof_lookup(proof, _ => :found(copy admin_id, Int(Role.staff)))
  }

  auth.by_hash(request.bearer(), hash => {
    owner = Accounts.whole().find_by_token<TokenOwner>("token_hash", hash) else return :unknown
    :found("{owner.id}", Int(owner.role))
  })
}

pub fn account_id(member: SignedIn<Text>) -> Int {
  member.id.to_int() else panic("sign_in only returns an account's number")
}

// ## Accounts

pub type Accounts {}

Accounts is tables.OfMember {
  name = "account"
  member_column = "id"
}

pub fn accounts_for_staff(staff: Staff<Text>) -> sql.Writable<Accounts, sql.Everyone> {
  Accounts.whole().for_staff(staff)
}

// ## Pipelines

pub type Pipelines {}

Pipelines is tables.Shared {
  name = "pipeline"
  fixed = ["owner_id"]
}

pub Pipelines is row_ids.Table {
  Key = Int
  fn column() -> row_ids.Column { Pipelines.whole().ids_in("id") }
}

// The whole team reads the whole catalog.
pub fn pipelines() -> sql.Rows<Pipelines> { Pipelines.rows().read_only() }

pub fn own_pipelines(member: SignedIn<Text>) -> sql.Writable<Pipelines, sql.Everyone> {
  Pipelines.rows().restrict_to("owner_id = {account_id(member)}")
}

// Everyone's, for extracting, revising and dissolving templates. A rewrite can't pass as the
// owner's edit, so the database checks that it was agreed.
pub fn pipelines_to_rewrite() -> sql.Writable<Pipelines, sql.Everyone> {
  Pipelines.rows().restrict_to("true", after_write: "edited_version is distinct from version")
}

// ## Templates

pub type Templates {}

Templates is tables.Shared {
  name = "template"
  fixed = ["owner_id", "name"]
}

pub fn templates() -> sql.Rows<Templates> { Templates.rows().read_only() }

pub fn templates_to_add() -> sql.Writable<Templates, sql.Everyone> { Templates.rows() }

pub fn templates_to_revise() -> sql.Writable<Templates, sql.Everyone> { Templates.rows() }

pub fn templates_to_delete(user: MaybeStaff<Text>) -> sql.Writable<Templates, sql.Everyone> {
  if user.staff is not none { return Templates.rows() }
  Templates.rows().where("owner_id = {account_id(user.caller)}")
}

pub type TemplateUses {}
TemplateUses is tables.Shared { name = "template_use" }

pub fn template_uses() -> sql.Writable<TemplateUses, sql.Everyone> { TemplateUses.rows() }

pub fn users_of(template_id: Int) -> sql.Rows<Pipelines> {
  pipelines().where("""
    id in (select pipeline_id from {TemplateUses.rows()} where template_id = {template_id})
    """)
}

// ## Proposals

pub type Proposals {}

Proposals is tables.Shared {
  name = "proposal"
  fixed = ["kind", "proposer_id", "name", "is_partial", "template_version", "was"]
}

pub Proposals is row_ids.Table {
  Key = Int
  fn column() -> row_ids.Column { Proposals.whole().ids_in("id") }
}

pub fn proposals() -> sql.Rows<Proposals> { Proposals.rows().read_only() }

pub fn own_proposals(member: SignedIn<Text>) -> sql.Writable<Proposals, sql.Everyone> {
  Proposals.rows().restrict_to("proposer_id = {account_id(member)}")
}

pub fn proposals_to_delete(user: MaybeStaff<Text>) -> sql.Writable<Proposals, sql.Everyone> {
  if user.staff is not none { return Proposals.rows() }
  own_proposals(user.caller)
}

// Any owner's answer may close a proposal.
pub fn proposals_to_close() -> sql.Writable<Proposals, sql.Everyone> { Proposals.rows() }

pub fn extractions() -> sql.Rows<Proposals> { proposals().where("kind = 'extraction'") }

// An extraction's template is worked out again when an owner leaves.
pub fn open_extractions() -> sql.Writable<Proposals, sql.Everyone> {
  Proposals.rows().where("kind = 'extraction' and status = 'open'")
}

pub fn revisions() -> sql.Rows<Proposals> { proposals().where("kind = 'revision'") }

pub fn open_revisions() -> sql.Writable<Proposals, sql.Everyone> {
  Proposals.rows().where("kind = 'revision' and status = 'open'")
}

pub type ProposalRuns {}

ProposalRuns is tables.Shared {
  name = "proposal_run"
  fixed = ["proposal_id", "position", "pipeline_id"]
}

pub fn proposal_runs() -> sql.Writable<ProposalRuns, sql.Everyone> { ProposalRuns.rows() }

pub type ProposalOwners {}

ProposalOwners is tables.Shared {
  name = "proposal_owner"
  fixed = ["owner_id"]
}

pub fn proposal_owners() -> sql.Writable<ProposalOwners, sql.Everyone> { ProposalOwners.rows() }

pub fn own_answers(member: SignedIn<Text>) -> sql.Writable<ProposalOwners, sql.Everyone> {
  ProposalOwners.rows().restrict_to("owner_id = {account_id(member)}")
}

// ## Locks

pub type Lockable = pipeline | template | proposal

// Locks a row that the transaction has seen, until it commits. Returns false at once if another
// change has it.
pub fn try_lock(edit tx: Tx, kind: Lockable, id: Int) -> Bool {
  match kind {
    :pipeline => try_lock_in<Pipelines>(edit tx, id)
    :template => try_lock_in<Templates>(edit tx, id)
    :proposal => try_lock_in<Proposals>(edit tx, id)
  }
}

fn try_lock_in<T: tables.Shared>(edit tx: Tx, id: Int) -> Bool {
  tx.one<Int>("select id from {T.rows()} where id = {id} for no key update skip locked") is not none
}
