// The rules that the database itself keeps today, and checks at every commit. migrations.stet has
// the tables, the order in which all of it was added, and the rules that have since been dropped.
//
// Each rule is a migration that has run, so never edit one. To change it, add one under a new name,
// drop the old one, and move that to the end of migrations.stet.
//
// Two habits keep a rule cheap. If it reads other tables, it ties them all to one id, or else every
// edit in the catalog would conflict with a long rewrite. And if it has a subquery, it avoids
// naming its own row's large columns, since those would be copied as text for it at each write.
import server/db
import server/db_rules
import server/idempotency_sql

part migrations

pub type Migrations {}
pub Migrations is db.Schema { steps = history }

// ## Any write of a pipeline
// Each update says why it's made. An owner's edit sets edited_version to the new version, which
// only `access.own_pipelines` can do. A rewrite sets rewrite_template_id. With that, an extraction
// sets rewrite_proposal_id, a revision sets rewrite_revision_id, and a dissolving sets neither.

// An edit is only accepted for the current version, so no change may leave that as it was.
const version_rises =
  db_rules.on_update("version_rises", "pipeline", "new.version = old.version + 1")

// A pipeline is never given to someone else.
const owner_stays = db_rules.on_update("owner_stays", "pipeline", "new.owner_id = old.owner_id")

// A pipeline has a row in template_use for each template that it uses. With that table's foreign
// key, this keeps a template for as long as any pipeline uses it.
const each_use_is_recorded = db_rules.always(
  "each_use_is_recorded",
  "pipeline",
  """
    (select jsonb_path_query_array(stored.entries, '$[*].template_id') from pipeline stored
      where stored.id = pipeline.id)
    <@ (select coalesce(jsonb_agg(template_id), '[]') from template_use
      where pipeline_id = pipeline.id)
    """,
)

// An update that names no template is its owner's edit. An extraction brings in the template that
// it names, a dissolving or a revision names one that the pipeline was using, and none of them adds
// another.
const update_has_a_reason = db_rules.on_update(
  "update_has_a_reason",
  "pipeline",
  """
    case when new.rewrite_template_id is null then new.edited_version = new.version
    when new.rewrite_proposal_id is null then
      jsonb_path_query_array(old.entries, '$[*].template_id') @> to_jsonb(new.rewrite_template_id)
      and jsonb_path_query_array(new.entries, '$[*].template_id')
        <@ jsonb_path_query_array(old.entries, '$[*].template_id')
    else
      not jsonb_path_query_array(old.entries, '$[*].template_id') @> to_jsonb(new.rewrite_template_id)
      and jsonb_path_query_array(new.entries, '$[*].template_id')
        <@ (jsonb_path_query_array(old.entries, '$[*].template_id') || to_jsonb(new.rewrite_template_id))
      and jsonb_path_query_array(new.entries, '$[*].template_id') @> to_jsonb(new.rewrite_template_id)
    end
    """,
)

// ## Proposals

// The rules about agreement only look at updates, so a proposal can't be added already applied.
const proposal_starts_open =
  db_rules.on_insert("proposal_starts_open", "proposal", "new.status = 'open'")

// Nor can an owner be added who has already agreed.
const answer_starts_waiting =
  db_rules.on_insert("answer_starts_waiting", "proposal_owner", "new.answer = 'waiting'")

// A proposal can't be reopened, or changed in any other way once it's closed.
const closed_proposal_is_final =
  db_rules.on_update("closed_proposal_is_final", "proposal", "old.status = 'open'")

// A leaving works an open extraction's template out again. No other proposal's template changes.
const body_changes_in_open_extraction = db_rules.on_update(
  "body_changes_in_open_extraction",
  "proposal",
  "(new.kind = 'extraction' and new.status = 'open') or new.body = old.body",
)

// The same goes for the arguments of its runs.
const run_changes_while_open = db_rules.on_update(
  "run_changes_while_open",
  "proposal_run",
  "exists (select 1 from proposal where proposal.id = new.proposal_id and proposal.status = 'open')",
)

// When a proposal of either kind is applied, its template is the one that the owners were shown.
const template_is_as_agreed = db_rules.on_update(
  "template_is_as_agreed",
  "proposal",
  """
    new.status <> 'applied' or exists (
      select 1 from template where template.id = new.template_id and template.body = new.body)
    """,
)

// ## Extractions

// An extraction only rewrites a pipeline that has one of its runs, and whose owner has agreed. It
// has to be the one that made the template, which means that it's applied, since an extraction has
// no template_id until then.
const extraction_is_agreed = db_rules.on_update(
  "extraction_is_agreed",
  "pipeline",
  """
    new.rewrite_proposal_id is null or (
      exists (
        select 1 from proposal
        where proposal.id = new.rewrite_proposal_id and proposal.template_id = new.rewrite_template_id)
      and exists (
        select 1 from proposal_run
        where proposal_run.proposal_id = new.rewrite_proposal_id and proposal_run.pipeline_id = new.id)
      and exists (
        select 1 from proposal_owner
        where proposal_owner.proposal_id = new.rewrite_proposal_id
          and proposal_owner.owner_id = new.owner_id and proposal_owner.answer = 'agreed'))
    """,
)

// When an extraction is applied, each run's pipeline names it, and has a use of the template that
// starts with the same step as the run.
const every_run_is_replaced = db_rules.on_update(
  "every_run_is_replaced",
  "proposal",
  """
    new.status <> 'applied' or not exists (
      select proposal_run.pipeline_id, proposal_run.steps -> 0 -> 'name' from proposal_run
      where proposal_run.proposal_id = new.id
      except
      select pipeline.id, jsonb_path_query(
        pipeline.entries,
        '$[*] ? (@.template_id == $id).steps[0].name',
        jsonb_build_object('id', new.template_id))
      from pipeline where pipeline.rewrite_proposal_id = new.id)
    """,
)

// When an extraction is applied, the owner of each pipeline that names it has agreed. By the rule
// above, that covers every run. It goes by who owns the pipelines, and not by whom the proposal
// asked.
const each_owner_has_agreed = db_rules.on_update(
  "each_owner_has_agreed",
  "proposal",
  """
    new.status <> 'applied' or not exists (
      select owner_id from pipeline where pipeline.rewrite_proposal_id = new.id
      except
      select owner_id from proposal_owner
      where proposal_owner.proposal_id = new.id and proposal_owner.answer = 'agreed')
    """,
)

// ## Revisions

// An open revision is for a template that exists, at the version that it has now.
const open_revision_is_current = db_rules.always(
  "open_revision_is_current",
  "proposal",
  """
    status <> 'open' or kind <> 'revision' or exists (
      select 1 from template
      where template.id = proposal.template_id and template.version = proposal.template_version)
    """,
)

// A revision only rewrites a pipeline as it's applied, and only at the version that the owner
// agreed to. So this doesn't rely on an edit having undone the agreement.
const revision_is_agreed = db_rules.on_update(
  "revision_is_agreed",
  "pipeline",
  """
    new.rewrite_revision_id is null or (
      exists (
        select 1 from proposal
        where proposal.id = new.rewrite_revision_id and proposal.status = 'applied'
          and proposal.template_id = new.rewrite_template_id)
      and exists (
        select 1 from proposal_owner
        where proposal_owner.proposal_id = new.rewrite_revision_id
          and proposal_owner.owner_id = new.owner_id and proposal_owner.answer = 'agreed'
          and proposal_owner.agreed_versions -> new.id::text = to_jsonb(old.version)))
    """,
)

// When a revision is applied, all of its owners have agreed. That includes the template's owner,
// who may have no pipeline for the rule above to check.
const nobody_is_waiting = db_rules.on_update(
  "nobody_is_waiting",
  "proposal",
  """
    new.kind <> 'revision' or new.status <> 'applied' or not exists (
      select 1 from proposal_owner
      where proposal_owner.proposal_id = new.id and proposal_owner.answer <> 'agreed')
    """,
)

// When a revision is applied, its template names it, and so does every pipeline that uses that.
const every_user_is_revised = db_rules.on_update(
  "every_user_is_revised",
  "proposal",
  """
    new.kind <> 'revision' or new.status <> 'applied' or (
      exists (
        select 1 from template where template.id = new.template_id and template.revision_id = new.id)
      and not exists (
        select pipeline_id from template_use where template_use.template_id = new.template_id
        except
        select id from pipeline
        where pipeline.rewrite_template_id = new.template_id and pipeline.rewrite_revision_id = new.id))
    """,
)

// A template only changes as a revision of its current version is applied. It keeps its id, owner
// and name, and its version rises by one. `template_is_as_agreed` checks its body.
const template_changes_by_revision = db_rules.on_update(
  "template_changes_by_revision",
  "template",
  """
    (new.id, new.owner_id, new.name, new.version) = (old.id, old.owner_id, old.name, old.version + 1)
    and exists (
      select 1 from proposal
      where proposal.id = new.revision_id and proposal.status = 'applied'
        and proposal.template_id = new.id and proposal.template_version = old.version)
    """,
)

// ## Dissolving

// A dissolving needs nobody's agreement, so it's only allowed if its template is then gone.
const dissolving_ends_template = db_rules.on_update(
  "dissolving_ends_template",
  "pipeline",
  """
    new.rewrite_proposal_id is not null or new.rewrite_revision_id is not null
      or not exists (select 1 from template where template.id = new.rewrite_template_id)
    """,
)

// ## Quotas

// A template is revised or dissolved in one transaction, so its users are limited.
const template_user_quota = db_rules.on_insert(
  "template_user_quota",
  "template_use",
  "(select count(*) from template_use where template_id = new.template_id) <= 1000",
  message: "A template may be used by 1,000 pipelines.",
)

const pipeline_quota = db_rules.on_insert(
  "pipeline_quota",
  "pipeline",
  "(select count(*) from pipeline where owner_id = new.owner_id) <= 10000",
  message: "An account may own 10,000 pipelines.",
)

const template_quota = db_rules.on_insert(
  "template_quota",
  "template",
  "(select count(*) from template where owner_id = new.owner_id) <= 10000",
  message: "The proposer already owns 10,000 templates.",
)

const proposal_quota = db_rules.on_insert(
  "proposal_quota",
  "proposal",
  "(select count(*) from proposal where proposer_id = new.proposer_id) <= 1000",
  message: "An account may keep 1,000 proposals, so delete an old one.",
)
