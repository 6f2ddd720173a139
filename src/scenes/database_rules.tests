// The rules in src/database.stet, each tried with statements that no route would send.
import error
import json
import sql
import server/db { Db }
import server/test_db
import /src/access
import /src/core/entries { Entries, Entry }
import /src/core/samples { fetch_and_build, use }
import /src/core/templates { Template }
import /src/main { with_server }
import ./helpers/inputs { build, fetch, web_steps }
import ./helpers/requests {
  add_member, add_pipeline, add_user, agree, leave, post_pipeline, propose, put_pipeline, revise,
  save_again, selection,
}
import ./helpers/statements { add_sample_template, broken_rule }
import ./helpers/teams { with_team }

with main

// ## Any write of a pipeline

test "the database refuses an edit that keeps its version, or gives the pipeline away" {
  with_server(() => {
    _ = add_pipeline(add_member("ann"), "web", [])
    expect broken_rule(["update pipeline set edited_version = 1, name = 'site'"]) == "version_rises"
    expect broken_rule(["update pipeline set edited_version = 2, version = 2, owner_id = 1"])
      == "owner_stays"
  })
}

test "the database keeps a template for as long as it's used, and only lets a revision change it" {
  with_server(() => {
    ann = add_member("ann")
    add_sample_template()
    id = post_pipeline(ann, "web", [use(1, ["a", "b"])]).int_at("id")
    expect broken_rule(["update template set body = '[]'"]) == "template_changes_by_revision"
    expect broken_rule(["delete from template"]) == "foreign_key"
    expect broken_rule(["delete from template_use"]) == "each_use_is_recorded"
    other = json.AsText(Entries([use(2, ["a"])]))
    expect broken_rule(["update pipeline set entries = {other}, version = 2, edited_version = 2"])
      == "each_use_is_recorded"
    expect broken_rule(["insert into pipeline (owner_id, name, entries) values (1, 'b', {other})"])
      == "each_use_is_recorded"

    expect put_pipeline(ann, id, 1, "web", []).status() == 200
    expect broken_rule(["delete from template"]) is none
  })
}

// Makes these the pipeline's entries, as a rewrite would, and not as its owner's edit.
fn rule_against_rewrite(
  id: Int,
  written: List<Entry>,
  template_id: Int?,
  proposal_id: Int?,
) -> Text? {
  used = entries.used_template_ids(written)
  broken_rule([
    """
      update pipeline set entries = {json.AsText(Entries(written))}, version = version + 1,
        rewrite_template_id = {template_id}, rewrite_proposal_id = {proposal_id}
      where id = {id}
      """,
    "insert into template_use select {id}, unnest({used}::bigint[]) on conflict do nothing",
  ])
}

test "the database refuses a rewrite that isn't what its reason says" {
  with_team(:similar_runs, team => {
    team.share_template()
    shared = [use(1, ["a", "b"])]
    expect rule_against_rewrite(3, shared, none, none) == "update_has_a_reason"
    expect rule_against_rewrite(1, [], none, 1) == "update_has_a_reason"
    expect rule_against_rewrite(1, shared, 1, 1) == "update_has_a_reason"
    expect rule_against_rewrite(1, [], 9, none) == "update_has_a_reason"
    expect rule_against_rewrite(1, [], 1, none) == "dissolving_ends_template"

    // An owner's earlier edit is no reason either.
    expect put_pipeline(team.cy, 3, 1, "docs", []).status() == 200
    expect rule_against_rewrite(3, shared, none, none) == "update_has_a_reason"
  })
}

test "a rewrite can't pass as the owner's edit" {
  with_team(:similar_runs, _ => {
    with db.Pool = db.new_pool(), Db = test_db.of_scene() {
      expect db.transaction(tx => tx.must_change("""
        update {access.pipelines_to_rewrite()}
        set entries = '[]', version = 2, edited_version = 2 where id = 1
        """)) fails error.Error { status: 403, .. }
    }
  })
}

// ## Any proposal

test "the database refuses a proposal or an answer that's added ready-made" {
  with_team(:similar_runs, team => {
    _ = propose(team.ann)
    expect broken_rule(["insert into proposal_owner values (1, 4, 'agreed')"])
      == "answer_starts_waiting"
    expect broken_rule([
      """
        insert into proposal (proposer_id, name, status, is_partial, body, template_id)
        values (2, 'done', 'applied', false, '[]', 1)
        """,
    ]) == "proposal_starts_open"
  })
}

test "the database only lets an open extraction's template and runs change" {
  with_team(:shared_template, team => {
    _ = revise(team.cy, [fetch, build])
    expect broken_rule(["update proposal set body = '[]' where id = 1"])
      == "closed_proposal_is_final"
    expect broken_rule(["update proposal set body = '[]' where id = 2"])
      == "body_changes_in_open_extraction"
    expect broken_rule(["update proposal_run set steps = '[]'"]) == "run_changes_while_open"

    _ = add_pipeline(team.cy, "docs", ["scan audit"])
    expect propose(team.cy, selection(2, "scan", "scan")).int_at("id") == 3
    expect broken_rule(["update proposal set body = '[]', status = 'declined' where id = 3"])
      == "body_changes_in_open_extraction"
  })
}

// ## Extractions

test "the database refuses to apply a proposal that lacks an agreement, or to reopen one" {
  with_team(:similar_runs, team => {
    _ = propose(team.ann)
    _ = agree(team.ann)
    expect broken_rule(["update proposal set status = 'applied', template_id = 1"])
      == "every_run_is_replaced"

    // It's refused even if both runs are replaced, whether by updates or by new rows.
    add_sample_template()
    written = ["fetch", "get"].map(first => json.encode([use(1, [first, "b"])]))
    replacing: List<sql.Statement> = [
      "insert into template_use values (1, 1), (2, 1)",
      "update proposal set status = 'applied', template_id = 1",
    ]

    updating: List<sql.Statement> = [
      """
        update pipeline set version = 2, entries = ({written}::text[]::jsonb[])[id],
          rewrite_template_id = 1, rewrite_proposal_id = 1
        where id < 3
        """,
    ]

    adding: List<sql.Statement> = [
      "delete from pipeline",
      """
        insert into pipeline (id, owner_id, name, entries, rewrite_proposal_id)
        select n, n + 1, n, ({written}::text[]::jsonb[])[n], 1 from generate_series(1, 2) n
        """,
    ]

    expect broken_rule(updating + replacing) == "extraction_is_agreed"
    expect broken_rule(adding + replacing) == "each_owner_has_agreed"

    expect broken_rule(["update proposal set status = 'declined'"]) is none
    expect broken_rule(["update proposal set status = 'open'"]) == "closed_proposal_is_final"
  })
}

test "the database refuses to rewrite a pipeline for a proposal that's still open" {
  with_team(:similar_runs, team => {
    add_sample_template()
    _ = propose(team.cy)
    _ = agree(team.ann)
    for id in [1, 2, 3] {
      expect rule_against_rewrite(id, [use(1, ["a", "b"])], 1, 1) == "extraction_is_agreed"
    }
  })
}

test "an agreement lets nobody rewrite a pipeline that had no run in the proposal" {
  with_team(:similar_runs, team => {
    team.share_template()
    for id in [3, add_pipeline(team.ann, "other", web_steps)] {
      expect rule_against_rewrite(id, [use(1, ["a", "b"])], 1, 1) == "extraction_is_agreed"
    }
  })
}

test "the database refuses to rewrite the pipeline of someone who agreed and then left" {
  with_team(:four_runs, team => {
    _ = agree(team.cy)
    _ = leave(team.cy)
    _ = agree(team.ann)
    expect agree(team.bo).text_at("status") == "applied"
    expect rule_against_rewrite(3, [use(1, ["a", "b"])], 1, 1) == "extraction_is_agreed"
  })
}

// Applies the proposal 1 past the routes, once both owners have agreed. Only these pipelines are
// rewritten, to a use whose first step has this name.
fn rule_against_applying(template: Template, rewritten: [(Int, Str)]) -> Text? {
  ids = rewritten.map(((id, _)) => id)
  written = rewritten.map(((_, first)) => json.encode([use(1, [first, "b"])]))
  broken_rule([
    "update proposal_owner set answer = 'agreed'",
    "insert into template values (1, 4, 'make', {json.AsText(template)})",
    "insert into template_use select unnest({ids}::bigint[]), 1",
    """
      update pipeline set version = 2, entries = change.entries::jsonb,
        rewrite_template_id = 1, rewrite_proposal_id = 1
      from unnest({ids}::bigint[], {written}::text[]) change (id, entries)
      where pipeline.id = change.id
      """,
    "update proposal set status = 'applied', template_id = 1",
  ])
}

test "the database refuses to apply a proposal in part, or with another template" {
  with_team(:similar_runs, team => {
    _ = propose(team.cy)
    (agreed, other) = (fetch_and_build(), Template { steps: fetch_and_build().steps.reversed() })
    expect rule_against_applying(agreed, [(1, "fetch")]) == "every_run_is_replaced"
    expect rule_against_applying(agreed, [(1, "fetch"), (2, "pick")]) == "every_run_is_replaced"
    expect rule_against_applying(other, [(1, "fetch"), (2, "get")]) == "template_is_as_agreed"
    expect rule_against_applying(agreed, [(1, "fetch"), (2, "get")]) is none
  })
}

// ## Revisions

// What it takes to apply the revision 2 past the routes, once Bo has agreed.
type Part = agreement | status | template | web | api

fn statement_for(part: Part) -> sql.Statement {
  match part {
    :agreement => """
      update proposal_owner set answer = 'agreed', agreed_versions = jsonb_build_object('1', 2)
      where proposal_id = 2 and owner_id = 2
      """
    :status => "update proposal set status = 'applied' where id = 2"
    :template => """
      update template set version = 2, revision_id = 2, body = (select body from proposal where id = 2)
      """
    :web | :api => """
      update pipeline set version = version + 1,
        rewrite_template_id = 1, rewrite_proposal_id = null, rewrite_revision_id = 2
      where name = {part.name}
      """
  }
}

fn rule_against(parts: [Part]) -> Text? { broken_rule(parts.map(part => statement_for(part))) }

test "the database refuses to apply a revision in part" {
  with_team(:shared_template, team => {
    _ = revise(team.cy, [fetch, build])
    _ = agree(team.bo, 2)
    expect rule_against([:status, :template, :web, :api]) == "revision_is_agreed"
    expect rule_against([:agreement, :status, :template, :web]) == "every_user_is_revised"
    expect rule_against([:agreement, :status, :web, :api]) == "template_is_as_agreed"
    expect rule_against([:agreement, :web, :api]) == "revision_is_agreed"
    expect rule_against(Part.all) is none

    // Nor can it be applied again.
    expect rule_against([:api]) == "revision_is_agreed"
    expect broken_rule(["update template set version = 3, body = '[]'"])
      == "template_changes_by_revision"
  })
}

test "the database refuses to revise a template without its owner, though they don't use it" {
  with_team(:shared_template, team => {
    _ = revise(team.cy, [fetch, build])
    _ = agree(team.bo, 2)
    _ = team.ann.delete("/pipelines/1")
    expect rule_against([:status, :template, :api]) == "nobody_is_waiting"
  })
}

test "the database refuses to revise a pipeline that has changed since its owner agreed" {
  change = each("edited", "added")
  with_team(:shared_template, team => {
    _ = revise(team.cy, [fetch, build])
    _ = agree(team.bo, 2)
    if change == "added" {
      _ = team.bo.delete("/pipelines/2")
      _ = add_user(team.bo, "api")
    } else {
      _ = save_again(team.bo, 2)
    }

    // This is how a write that forgot to ask again would leave it.
    expect broken_rule(["update proposal_owner set answer = 'agreed' where owner_id = 3"]) is none
    expect rule_against(Part.all) == "revision_is_agreed"
  })
}
