// The tables, and the rules that the database itself keeps.
import server/db
import server/db_rules
import server/idempotency_sql

pub type Migrations {}

// At startup the server runs any of these that it hasn't run before. To change a table, add a step
// at the end, and never edit one that has run.
pub Migrations is db.Schema {
  steps = [
    // Another app has another id, so neither starts on the other's database. Only change it if you
    // copy this project to begin a new app.
    db.app_id("15d6ceccc08a25c7"),
    idempotency_sql.create_table,
    db.step(
      "create_account",
      """
        create table account (
          id bigserial primary key,
          name text not null,
          role text not null,
          token_hash bytea unique);
        insert into account (name, role) values ('admin', 'staff')
        """,
    ),
    db.step(
      "create_pipeline",
      """
        create table pipeline (
          id bigserial primary key,
          owner_id bigint not null references account,
          name text not null unique,
          version bigint not null default 1,
          entries jsonb not null);
        create index pipeline_by_owner on pipeline (owner_id, id)
        """,
    ),
    db.step(
      "create_template",
      """
        create table template (
          id bigserial primary key,
          owner_id bigint not null references account,
          name text not null,
          body jsonb not null);
        create index template_by_owner on template (owner_id);
        create table template_use (
          pipeline_id bigint not null references pipeline on delete cascade,
          template_id bigint not null references template,
          primary key (pipeline_id, template_id));
        create index use_by_template on template_use (template_id, pipeline_id)
        """,
    ),

    // With template_use's foreign key, this keeps a template for as long as any pipeline uses it.
    db_rules.always(
      "uses_are_recorded",
      "pipeline",
      """
        jsonb_path_query_array(entries, '$[*].template_id') <@ (
          select coalesce(jsonb_agg(template_id), '[]') from template_use
          where pipeline_id = pipeline.id)
        """,
    ),
    db_rules.on_update("template_never_changes", "template", "false"),
    db.step(
      "list_pipeline_actions",
      """
        alter table pipeline add column actions jsonb not null
          generated always as (jsonb_path_query_array(entries, '$[*].action')) stored
        """,
    ),

    // A proposal outlives its pipelines and its template, so those ids have no foreign keys.
    db.step(
      "create_proposal",
      """
        create table proposal (
          id bigserial primary key,
          proposer_id bigint not null references account,
          name text not null,
          status text not null default 'open',
          is_partial boolean not null,
          body jsonb not null,
          template_id bigint,
          check ((status = 'applied') = (template_id is not null)));
        create index proposal_by_proposer on proposal (proposer_id);
        create table proposal_run (
          proposal_id bigint not null references proposal on delete cascade,
          position bigint not null,
          pipeline_id bigint not null,
          steps jsonb not null,
          primary key (proposal_id, position));
        create table proposal_owner (
          proposal_id bigint not null references proposal on delete cascade,
          owner_id bigint not null references account,
          answer text not null default 'waiting',
          primary key (proposal_id, owner_id));
        create index proposal_by_owner on proposal_owner (owner_id, proposal_id)
        """,
    ),
    db_rules.on_update("closed_proposal_is_final", "proposal", "old.status = 'open'"),

    // This goes by who owns the pipelines, and not by whom the proposal asked.
    db_rules.on_update(
      "every_owner_has_agreed",
      "proposal",
      """
        new.status <> 'applied' or not exists (
          select 1 from proposal_run join pipeline on pipeline.id = proposal_run.pipeline_id
          where proposal_run.proposal_id = new.id and not exists (
            select 1 from proposal_owner
            where proposal_owner.proposal_id = new.id
              and proposal_owner.owner_id = pipeline.owner_id and answer = 'agreed'))
        """,
    ),

    // A template is dissolved in one transaction, so its users are limited.
    db_rules.on_insert(
      "template_user_quota",
      "template_use",
      "(select count(*) from template_use where template_id = new.template_id) <= 1000",
      message: "A template may be used by 1,000 pipelines.",
    ),
    db_rules.on_insert(
      "pipeline_quota",
      "pipeline",
      "(select count(*) from pipeline where owner_id = new.owner_id) <= 10000",
      message: "An account may own 10,000 pipelines.",
    ),
    db_rules.on_insert(
      "template_quota",
      "template",
      "(select count(*) from template where owner_id = new.owner_id) <= 10000",
      message: "The proposer already owns 10,000 templates.",
    ),
    db_rules.on_insert(
      "proposal_quota",
      "proposal",
      "(select count(*) from proposal where proposer_id = new.proposer_id) <= 1000",
      message: "An account may keep 1,000 proposals, so delete an old one.",
    ),

    // An update is the owner's own if it sets this to the new version, which only `own_pipelines`
    // can do. Any other is a rewrite. An older build doesn't set it, so its edits would be refused.
    db.step("add_edited_version", "alter table pipeline add column edited_version bigint")
      .block_rollback(),
    db.step(
      "index_proposal_by_template",
      "create index concurrently if not exists proposal_by_template on proposal (template_id)",
    ),

    // Each template that a rewrite brings in is from an applied proposal, which has a run in this
    // pipeline and its owner's agreement. If it brings in none, it has to be dissolving one.
    db_rules.on_update(
      "rewrite_is_agreed",
      "pipeline",
      """
        new.edited_version is not distinct from new.version or coalesce(
          (select bool_and(exists (
              select 1 from proposal
                join proposal_run on proposal_run.proposal_id = proposal.id
                join proposal_owner on proposal_owner.proposal_id = proposal.id
              where proposal.template_id = gained.id::bigint and proposal_run.pipeline_id = old.id
                and proposal_owner.owner_id = old.owner_id and proposal_owner.answer = 'agreed'))
            from (
              select jsonb_path_query(new.entries, '$[*].template_id') as id
              except select jsonb_path_query(old.entries, '$[*].template_id')) gained),
          exists (
            select 1 from jsonb_path_query(old.entries, '$[*].template_id') used (id)
            where not exists (select 1 from template where template.id = used.id::bigint)))
        """,
    ),

    // `every_owner_has_agreed` only looks at updates, so nothing may be added ready-made.
    db_rules.on_insert("proposal_starts_open", "proposal", "new.status = 'open'"),
    db_rules.on_insert("answer_starts_waiting", "proposal_owner", "new.answer = 'waiting'"),

    // The template is the one that was agreed, and each run has a use of it, which starts with the
    // same step.
    db_rules.on_update(
      "every_run_is_replaced",
      "proposal",
      """
        new.status <> 'applied' or (
          exists (select 1 from template where template.id = new.template_id and template.body = new.body)
          and not exists (
            select proposal_run.pipeline_id, proposal_run.steps -> 0 -> 'name' from proposal_run
            where proposal_run.proposal_id = new.id
            except
            select pipeline.id, jsonb_path_query(
              pipeline.entries,
              '$[*] ? (@.template_id == $id).steps[0].name',
              jsonb_build_object('id', new.template_id))
            from template_use join pipeline on pipeline.id = template_use.pipeline_id
            where template_use.template_id = new.template_id))
        """,
    ),

    // An edit is only accepted for the current version, so no change may leave that as it was.
    db_rules.on_update("version_rises", "pipeline", "new.version = old.version + 1"),
    db_rules.on_update("owner_stays", "pipeline", "new.owner_id = old.owner_id"),
  ]
}
