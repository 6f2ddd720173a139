// The tables, and the rules that the database itself keeps.
import server/db
import server/db_rules
import server/idempotency_sql

pub type Migrations {}

// At startup the server runs any of these that it hasn't run before. To change a table, add a step
// at the end, and never edit one that has run.
pub Migrations is db.Schema {
  steps = [
    // Another app has another id, so neither starts on the other's database. Only change it if you
    // copy this project to begin a new app.
    db.app_id("15d6ceccc08a25c7"),
    idempotency_sql.create_table,
    db.step(
      "create_account",
      """
        create table account (
          id bigserial primary key,
          name text not null,
          role text not null,
          token_hash bytea unique);
        insert into account (name, role) values ('admin', 'staff')
        """,
    ),
    db.step(
      "create_pipeline",
      """
        create table pipeline (
          id bigserial primary key,
          owner_id bigint not null references account,
          name text not null unique,
          version bigint not null default 1,
          entries jsonb not null);
        create index pipeline_by_owner on pipeline (owner_id, id)
        """,
    ),
    create_template,

    // With template_use's foreign key, this keeps a template for as long as any pipeline uses it.
    db_rules.always(
      "uses_are_recorded",
      "pipeline",
      """
        jsonb_path_query_array(entries, '$[*].template_id') <@ (
          select coalesce(jsonb_agg(template_id), '[]') from template_use
          where pipeline_id = pipeline.id)
        """,
    ),
    db_rules.on_update("template_never_changes", "template", "false"),
    db.step(
      "list_pipeline_actions",
      """
        alter table pipeline add column actions jsonb not null
          generated always as (jsonb_path_query_array(entries, '$[*].action')) stored
        """,
    ),

    create_proposal,
    db_rules.on_update("closed_proposal_is_final", "proposal", "old.status = 'open'"),

    // This goes by who owns the pipelines, and not by whom the proposal asked.
    db_rules.on_update(
      "every_owner_has_agreed",
      "proposal",
      """
        new.status <> 'applied' or not exists (
          select 1 from proposal_run join pipeline on pipeline.id = proposal_run.pipeline_id
          where proposal_run.proposal_id = new.id and not exists (
            select 1 from proposal_owner
            where proposal_owner.proposal_id = new.id
              and proposal_owner.owner_id = pipeline.owner_id and answer = 'agreed'))
        """,
    ),

    // A template is dissolved in one transaction, so its users are limited.
    db_rules.on_insert(
      "template_user_quota",
      "template_use",
      "(select count(*) from template_use where template_id = new.template_id) <= 1000",
      message: "A template may be used by 1,000 pipelines.",
    ),
    db_rules.on_insert(
      "pipeline_quota",
      "pipeline",
      "(select count(*) from pipeline where owner_id = new.owner_id) <= 10000",
      message: "An account may own 10,000 pipelines.",
    ),
    db_rules.on_insert(
      "template_quota",
      "template",
      "(select count(*) from template where owner_id = new.owner_id) <= 10000",
      message: "The proposer already owns 10,000 templates.",
    ),
    db_rules.on_insert(
      "proposal_quota",
      "proposal",
      "(select count(*) from proposal where proposer_id = new.proposer_id) <= 1000",
      message: "An account may keep 1,000 proposals, so delete an old one.",
    ),

    // Each update of a pipeline says why it's made. An owner's edit sets edited_version to the new
    // version, which only `own_pipelines` can do. A rewrite names its template, and an extraction
    // its proposal too. An older build sets none of them, so its updates would be refused.
    //
    // A rule below that reads other tables ties them all to one id. Otherwise every edit in the
    // catalog would conflict with a long rewrite. Nor does it read its own row's entries, since
    // those would be copied as text for it.
    db.step(
      "add_update_reasons",
      """
        alter table pipeline
          add column edited_version bigint,
          add column rewrite_template_id bigint,
          add column rewrite_proposal_id bigint
        """,
    ).block_rollback(),
    db.step(
      "index_pipeline_by_proposal",
      """
        create index concurrently if not exists pipeline_by_proposal on pipeline (rewrite_proposal_id)
        where rewrite_proposal_id is not null
        """,
    ),

    // An extraction brings its template in, a dissolving takes it out, and neither adds another.
    db_rules.on_update(
      "update_has_a_reason",
      "pipeline",
      """
        case when new.rewrite_template_id is null then new.edited_version = new.version
        when new.rewrite_proposal_id is null then
          jsonb_path_query_array(old.entries, '$[*].template_id') @> to_jsonb(new.rewrite_template_id)
          and jsonb_path_query_array(new.entries, '$[*].template_id')
            <@ jsonb_path_query_array(old.entries, '$[*].template_id')
        else
          not jsonb_path_query_array(old.entries, '$[*].template_id') @> to_jsonb(new.rewrite_template_id)
          and jsonb_path_query_array(new.entries, '$[*].template_id')
            <@ (jsonb_path_query_array(old.entries, '$[*].template_id') || to_jsonb(new.rewrite_template_id))
          and jsonb_path_query_array(new.entries, '$[*].template_id') @> to_jsonb(new.rewrite_template_id)
        end
        """,
    ),

    // Only an applied proposal has a template_id.
    db_rules.on_update(
      "extraction_is_agreed",
      "pipeline",
      """
        new.rewrite_proposal_id is null or (
          exists (
            select 1 from proposal
            where proposal.id = new.rewrite_proposal_id and proposal.template_id = new.rewrite_template_id)
          and exists (
            select 1 from proposal_run
            where proposal_run.proposal_id = new.rewrite_proposal_id and proposal_run.pipeline_id = new.id)
          and exists (
            select 1 from proposal_owner
            where proposal_owner.proposal_id = new.rewrite_proposal_id
              and proposal_owner.owner_id = new.owner_id and proposal_owner.answer = 'agreed'))
        """,
    ),
    db_rules.on_update(
      "dissolved_template_is_gone",
      "pipeline",
      """
        new.rewrite_proposal_id is not null
          or not exists (select 1 from template where template.id = new.rewrite_template_id)
        """,
    ),

    // The rules about agreement only look at updates, so nothing may be added ready-made.
    db_rules.on_insert("proposal_starts_open", "proposal", "new.status = 'open'"),
    db_rules.on_insert("answer_starts_waiting", "proposal_owner", "new.answer = 'waiting'"),

    db_rules.on_update(
      "template_is_as_proposed",
      "proposal",
      """
        new.template_id is null or exists (
          select 1 from template where template.id = new.template_id and template.body = new.body)
        """,
    ),

    // Each run has a use of the template, which starts with the same step.
    db_rules.on_update(
      "every_run_is_replaced",
      "proposal",
      """
        new.status <> 'applied' or not exists (
          select proposal_run.pipeline_id, proposal_run.steps -> 0 -> 'name' from proposal_run
          where proposal_run.proposal_id = new.id
          except
          select pipeline.id, jsonb_path_query(
            pipeline.entries,
            '$[*] ? (@.template_id == $id).steps[0].name',
            jsonb_build_object('id', new.template_id))
          from pipeline where pipeline.rewrite_proposal_id = new.id)
        """,
    ),

    // An edit is only accepted for the current version, so no change may leave that as it was.
    db_rules.on_update("version_rises", "pipeline", "new.version = old.version + 1"),
    db_rules.on_update("owner_stays", "pipeline", "new.owner_id = old.owner_id"),

    db.step(
      "add_template_version",
      "alter table template add column version bigint not null default 1",
    ),
    db.step(
      "add_proposal_kind",
      "alter table proposal add column kind text not null default 'extraction'",
    ),

    // A revision names its template from the start, and the version that it's for. Its body is the
    // template that it would leave, and `was` has each step's old position, or null for a new one.
    // An older build would take it for an extraction.
    db.step(
      "add_revisions",
      """
        alter table proposal
          add column template_version bigint,
          add column was bigint[],
          drop constraint proposal_check,
          add constraint proposal_check check (case kind
            when 'extraction' then (status = 'applied') = (template_id is not null)
            else kind = 'revision' and (template_id, template_version, was) is not null end)
        """,
    ).block_rollback(),
    db.step(
      "index_open_proposal_by_template",
      """
        create index concurrently if not exists open_proposal_by_template on proposal (template_id)
        where status = 'open'
        """,
    ),
    db_rules.on_update(
      "template_is_as_agreed",
      "proposal",
      """
        new.status <> 'applied' or exists (
          select 1 from template where template.id = new.template_id and template.body = new.body)
        """,
    ),
    db_rules.drop("template_is_as_proposed"),
    db_rules.always(
      "open_revision_is_current",
      "proposal",
      """
        status <> 'open' or kind <> 'revision' or exists (
          select 1 from template
          where template.id = proposal.template_id and template.version = proposal.template_version)
        """,
    ),

    // A revised template names its revision, and so does each pipeline that this rewrote. An
    // owner's agreement has the version of each pipeline that it covers, by id.
    db.step("add_template_revision", "alter table template add column revision_id bigint"),
    db.step("add_rewrite_revision", "alter table pipeline add column rewrite_revision_id bigint"),
    db.step(
      "index_pipeline_by_revision",
      """
        create index concurrently if not exists pipeline_by_revision on pipeline (rewrite_revision_id)
        where rewrite_revision_id is not null
        """,
    ),
    db.step("add_agreed_versions", "alter table proposal_owner add column agreed_versions jsonb"),

    // This goes by the pipeline's own version, and so doesn't rely on an edit having undone the
    // agreement.
    db_rules.on_update(
      "revision_is_agreed",
      "pipeline",
      """
        new.rewrite_revision_id is null or (
          exists (
            select 1 from proposal
            where proposal.id = new.rewrite_revision_id and proposal.status = 'applied'
              and proposal.template_id = new.rewrite_template_id)
          and exists (
            select 1 from proposal_owner
            where proposal_owner.proposal_id = new.rewrite_revision_id
              and proposal_owner.owner_id = new.owner_id and proposal_owner.answer = 'agreed'
              and proposal_owner.agreed_versions -> new.id::text = to_jsonb(old.version)))
        """,
    ),
    db_rules.on_update(
      "dissolving_ends_template",
      "pipeline",
      """
        new.rewrite_proposal_id is not null or new.rewrite_revision_id is not null
          or not exists (select 1 from template where template.id = new.rewrite_template_id)
        """,
    ),
    db_rules.drop("dissolved_template_is_gone"),

    // `template_is_as_agreed` checks its body, as the revision is applied.
    db_rules.on_update(
      "template_changes_by_revision",
      "template",
      """
        (new.id, new.owner_id, new.name, new.version) = (old.id, old.owner_id, old.name, old.version + 1)
        and exists (
          select 1 from proposal
          where proposal.id = new.revision_id and proposal.status = 'applied'
            and proposal.template_id = new.id and proposal.template_version = old.version)
        """,
    ),
    db_rules.drop("template_never_changes"),
    db_rules.on_update(
      "revision_is_whole",
      "proposal",
      """
        new.kind <> 'revision' or new.status <> 'applied' or (
          exists (
            select 1 from template where template.id = new.template_id and template.revision_id = new.id)
          and not exists (
            select pipeline_id from template_use where template_use.template_id = new.template_id
            except
            select id from pipeline where pipeline.rewrite_revision_id = new.id))
        """,
    ),
    db_rules.on_update(
      "nobody_is_waiting",
      "proposal",
      """
        new.kind <> 'revision' or new.status <> 'applied' or not exists (
          select 1 from proposal_owner
          where proposal_owner.proposal_id = new.id and proposal_owner.answer <> 'agreed')
        """,
    ),

    // Leaving rewrites an open extraction's template and its runs' arguments. The first rule has no
    // subquery, since both bodies would be copied as text for it at each update.
    db_rules.on_update(
      "body_changes_in_open_extraction",
      "proposal",
      "(new.kind = 'extraction' and new.status = 'open') or new.body = old.body",
    ),
    db_rules.on_update(
      "run_changes_while_open",
      "proposal_run",
      "exists (select 1 from proposal where proposal.id = new.proposal_id and proposal.status = 'open')",
    ),

    // These say what `every_owner_has_agreed` and `revision_is_whole` did, with every table tied to
    // one id. `every_run_is_replaced` has each run's pipeline name the proposal, and
    // `revision_is_agreed` has a revised pipeline name the template.
    db_rules.on_update(
      "each_owner_has_agreed",
      "proposal",
      """
        new.status <> 'applied' or not exists (
          select owner_id from pipeline where pipeline.rewrite_proposal_id = new.id
          except
          select owner_id from proposal_owner
          where proposal_owner.proposal_id = new.id and proposal_owner.answer = 'agreed')
        """,
    ),
    db_rules.drop("every_owner_has_agreed"),
    db_rules.on_update(
      "every_user_is_revised",
      "proposal",
      """
        new.kind <> 'revision' or new.status <> 'applied' or (
          exists (
            select 1 from template where template.id = new.template_id and template.revision_id = new.id)
          and not exists (
            select pipeline_id from template_use where template_use.template_id = new.template_id
            except
            select id from pipeline
            where pipeline.rewrite_template_id = new.template_id and pipeline.rewrite_revision_id = new.id))
        """,
    ),
    db_rules.drop("revision_is_whole"),

    // This is `uses_are_recorded`, with the entries read in a subquery so that they aren't copied.
    // Some edits of other pipelines have to wait while a rewrite's rules are checked.
    db_rules.always(
      "each_use_is_recorded",
      "pipeline",
      """
        (select jsonb_path_query_array(stored.entries, '$[*].template_id') from pipeline stored
          where stored.id = pipeline.id)
        <@ (select coalesce(jsonb_agg(template_id), '[]') from template_use
          where pipeline_id = pipeline.id)
        """,
    ),
    db_rules.drop("uses_are_recorded"),
  ]
}

pub const create_template = db.step(
  "create_template",
  """
    create table template (
      id bigserial primary key,
      owner_id bigint not null references account,
      name text not null,
      body jsonb not null);
    create index template_by_owner on template (owner_id);
    create table template_use (
      pipeline_id bigint not null references pipeline on delete cascade,
      template_id bigint not null references template,
      primary key (pipeline_id, template_id));
    create index use_by_template on template_use (template_id, pipeline_id)
    """,
)

// A proposal outlives its pipelines and its template, so those ids have no foreign keys.
pub const create_proposal = db.step(
  "create_proposal",
  """
    create table proposal (
      id bigserial primary key,
      proposer_id bigint not null references account,
      name text not null,
      status text not null default 'open',
      is_partial boolean not null,
      body jsonb not null,
      template_id bigint,
      check ((status = 'applied') = (template_id is not null)));
    create index proposal_by_proposer on proposal (proposer_id);
    create table proposal_run (
      proposal_id bigint not null references proposal on delete cascade,
      position bigint not null,
      pipeline_id bigint not null,
      steps jsonb not null,
      primary key (proposal_id, position));
    create table proposal_owner (
      proposal_id bigint not null references proposal on delete cascade,
      owner_id bigint not null references account,
      answer text not null default 'waiting',
      primary key (proposal_id, owner_id));
    create index proposal_by_owner on proposal_owner (owner_id, proposal_id)
    """,
)
