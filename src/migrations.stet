// The tables, and every step that has made the database what it is. A rule that's in force is only
// named here, and database.stet says what it's for.
part of database

// At startup the server runs any of these that it hasn't run before. To change a table, add a step
// at the end, and never edit one that has run.
const history: List<db.Step> = [
  // Another app has another id, so neither starts on the other's database. Only change it if you
  // copy this project to begin a new app.
  db.app_id("15d6ceccc08a25c7"),
  idempotency_sql.create_table,
  db.step(
    "create_account",
    """
      create table account (
        id bigserial primary key,
        name text not null,
        role text not null,
        token_hash bytea unique);
      insert into account (name, role) values ('admin', 'staff')
      """,
  ),
  db.step(
    "create_pipeline",
    """
      create table pipeline (
        id bigserial primary key,
        owner_id bigint not null references account,
        name text not null unique,
        version bigint not null default 1,
        entries jsonb not null);
      create index pipeline_by_owner on pipeline (owner_id, id)
      """,
  ),
  create_template,
  dropped_uses_are_recorded,
  dropped_template_never_changes,
  db.step(
    "list_pipeline_actions",
    """
      alter table pipeline add column actions jsonb not null
        generated always as (jsonb_path_query_array(entries, '$[*].action')) stored
      """,
  ),
  create_proposal,
  closed_proposal_is_final,
  dropped_every_owner_has_agreed,
  template_user_quota,
  pipeline_quota,
  template_quota,
  proposal_quota,

  // database.stet says how these give the reason for an update. An older build sets none of them,
  // so its updates would be refused.
  db.step(
    "add_update_reasons",
    """
      alter table pipeline
        add column edited_version bigint,
        add column rewrite_template_id bigint,
        add column rewrite_proposal_id bigint
      """,
  ).block_rollback(),
  db.step(
    "index_pipeline_by_proposal",
    """
      create index concurrently if not exists pipeline_by_proposal on pipeline (rewrite_proposal_id)
      where rewrite_proposal_id is not null
      """,
  ),
  update_has_a_reason,
  extraction_is_agreed,
  dropped_dissolved_template_is_gone,
  proposal_starts_open,
  answer_starts_waiting,
  dropped_template_is_as_proposed,
  every_run_is_replaced,
  version_rises,
  owner_stays,
  db.step(
    "add_template_version",
    "alter table template add column version bigint not null default 1",
  ),
  db.step(
    "add_proposal_kind",
    "alter table proposal add column kind text not null default 'extraction'",
  ),

  // A revision names its template from the start, and the version that it's for. Its body is the
  // template that it would leave, and `was` has each step's old position, or null for a new one. An
  // older build would take it for an extraction.
  db.step(
    "add_revisions",
    """
      alter table proposal
        add column template_version bigint,
        add column was bigint[],
        drop constraint proposal_check,
        add constraint proposal_check check (case kind
          when 'extraction' then (status = 'applied') = (template_id is not null)
          else kind = 'revision' and (template_id, template_version, was) is not null end)
      """,
  ).block_rollback(),
  db.step(
    "index_open_proposal_by_template",
    """
      create index concurrently if not exists open_proposal_by_template on proposal (template_id)
      where status = 'open'
      """,
  ),
  template_is_as_agreed,
  db_rules.drop("template_is_as_proposed"),
  open_revision_is_current,

  // A revised template names its revision, and so does each pipeline that this rewrote. An owner's
  // agreement has the version of each pipeline that it covers, by id.
  db.step("add_template_revision", "alter table template add column revision_id bigint"),
  db.step("add_rewrite_revision", "alter table pipeline add column rewrite_revision_id bigint"),
  db.step(
    "index_pipeline_by_revision",
    """
      create index concurrently if not exists pipeline_by_revision on pipeline (rewrite_revision_id)
      where rewrite_revision_id is not null
      """,
  ),
  db.step("add_agreed_versions", "alter table proposal_owner add column agreed_versions jsonb"),
  revision_is_agreed,
  dissolving_ends_template,
  db_rules.drop("dissolved_template_is_gone"),
  template_changes_by_revision,
  db_rules.drop("template_never_changes"),
  dropped_revision_is_whole,
  nobody_is_waiting,
  body_changes_in_open_extraction,
  run_changes_while_open,
  each_owner_has_agreed,
  db_rules.drop("every_owner_has_agreed"),
  every_user_is_revised,
  db_rules.drop("revision_is_whole"),
  each_use_is_recorded,
  db_rules.drop("uses_are_recorded"),
]

// ## Steps that tests stop at, to add rows as an older build would have

pub const create_template = db.step(
  "create_template",
  """
    create table template (
      id bigserial primary key,
      owner_id bigint not null references account,
      name text not null,
      body jsonb not null);
    create index template_by_owner on template (owner_id);
    create table template_use (
      pipeline_id bigint not null references pipeline on delete cascade,
      template_id bigint not null references template,
      primary key (pipeline_id, template_id));
    create index use_by_template on template_use (template_id, pipeline_id)
    """,
)

// A proposal outlives its pipelines and its template, so those ids have no foreign keys.
pub const create_proposal = db.step(
  "create_proposal",
  """
    create table proposal (
      id bigserial primary key,
      proposer_id bigint not null references account,
      name text not null,
      status text not null default 'open',
      is_partial boolean not null,
      body jsonb not null,
      template_id bigint,
      check ((status = 'applied') = (template_id is not null)));
    create index proposal_by_proposer on proposal (proposer_id);
    create table proposal_run (
      proposal_id bigint not null references proposal on delete cascade,
      position bigint not null,
      pipeline_id bigint not null,
      steps jsonb not null,
      primary key (proposal_id, position));
    create table proposal_owner (
      proposal_id bigint not null references proposal on delete cascade,
      owner_id bigint not null references account,
      answer text not null default 'waiting',
      primary key (proposal_id, owner_id));
    create index proposal_by_owner on proposal_owner (owner_id, proposal_id)
    """,
)

// ## Rules that are no longer in force
// They stay because a database may have run them.

// `each_use_is_recorded` replaced this, which had each pipeline's entries copied as text.
const dropped_uses_are_recorded = db_rules.always(
  "uses_are_recorded",
  "pipeline",
  """
    jsonb_path_query_array(entries, '$[*].template_id') <@ (
      select coalesce(jsonb_agg(template_id), '[]') from template_use
      where pipeline_id = pipeline.id)
    """,
)

// `template_changes_by_revision` replaced this when revisions came.
const dropped_template_never_changes =
  db_rules.on_update("template_never_changes", "template", "false")

// `each_owner_has_agreed` replaced this, which made unrelated writes conflict.
const dropped_every_owner_has_agreed = db_rules.on_update(
  "every_owner_has_agreed",
  "proposal",
  """
    new.status <> 'applied' or not exists (
      select 1 from proposal_run join pipeline on pipeline.id = proposal_run.pipeline_id
      where proposal_run.proposal_id = new.id and not exists (
        select 1 from proposal_owner
        where proposal_owner.proposal_id = new.id
          and proposal_owner.owner_id = pipeline.owner_id and answer = 'agreed'))
    """,
)

// `dissolving_ends_template` replaced this, which would take a revision for a dissolving.
const dropped_dissolved_template_is_gone = db_rules.on_update(
  "dissolved_template_is_gone",
  "pipeline",
  """
    new.rewrite_proposal_id is not null
      or not exists (select 1 from template where template.id = new.rewrite_template_id)
    """,
)

// `template_is_as_agreed` replaced this, which would take an open revision to be applied.
const dropped_template_is_as_proposed = db_rules.on_update(
  "template_is_as_proposed",
  "proposal",
  """
    new.template_id is null or exists (
      select 1 from template where template.id = new.template_id and template.body = new.body)
    """,
)

// `every_user_is_revised` replaced this, which made unrelated writes conflict.
const dropped_revision_is_whole = db_rules.on_update(
  "revision_is_whole",
  "proposal",
  """
    new.kind <> 'revision' or new.status <> 'applied' or (
      exists (
        select 1 from template where template.id = new.template_id and template.revision_id = new.id)
      and not exists (
        select pipeline_id from template_use where template_use.template_id = new.template_id
        except
        select id from pipeline where pipeline.rewrite_revision_id = new.id))
    """,
)
