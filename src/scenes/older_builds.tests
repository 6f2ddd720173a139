// The server on rows that an older build stored.
import sql
import /src/core/samples { use }
import /src/database
import /src/main { with_old_rows }
import ./helpers/requests { agree, decline, entries_of, leave, member_with_id }
import ./helpers/statements { broken_rule }
import ./helpers/teams { Team }

with main

// The rows go in once their tables exist, and before the rules that refuse a ready-made proposal.
fn with_older_catalog(rows: Sql, scene: fn(Team)) {
  with_old_rows(database.create_proposal, rows, () => scene(Team {
    ann: member_with_id("ann", 2),
    bo: member_with_id("bo", 3),
    cy: member_with_id("cy", 4),
  }))
}

// ## Before revisions

// These are the rows of the build before revisions. Ann's web and Bo's api share the template 1,
// and the proposal 2 is open, over Cy's two pipelines.
const older_rows: Sql = `
  insert into account (name, role) values ('ann', 'member'), ('bo', 'member'), ('cy', 'member');
  insert into template (owner_id, name, body) values (2, 'fetch and build', '{"steps": [
    {"name": "fetch", "action": "git", "settings": {"depth": {"fixed": "1"}}},
    {"name": "build", "action": "make", "settings": {"target": "parameter",
      "in": {"inner": {"position": 0, "output": "tree"}}, "registry": {"fixed": "old"}}}]}');
  with uses as (insert into template_use values (1, 1), (2, 1))
  insert into pipeline (owner_id, name, version, entries) values
    (2, 'web', 2, '[{"type": "use", "template_id": 1, "steps": [
        {"name": "fetch", "arguments": {}}, {"name": "build", "arguments": {"target": "web"}}]},
      {"type": "step", "name": "ship", "action": "push",
        "settings": {"image": {"step": "build", "output": "digest"}}}]'),
    (3, 'api', 2, '[{"type": "use", "template_id": 1, "steps": [
        {"name": "get", "arguments": {}}, {"name": "compile", "arguments": {"target": "api"}}]},
      {"type": "step", "name": "scan", "action": "audit", "settings": {}}]'),
    (4, 'docs', 1, '[{"type": "step", "name": "a", "action": "lint", "settings": {}}]'),
    (4, 'blog', 1, '[{"type": "step", "name": "b", "action": "lint", "settings": {}}]');
  insert into proposal (proposer_id, name, status, is_partial, body, template_id)
    select 2, name, 'applied', false, body, id from template;
  insert into proposal_run select 1, id - 1, id, entries -> 0 -> 'steps' from pipeline where id < 3;
  insert into proposal (proposer_id, name, is_partial, body)
    values (4, 'lint', false, '{"steps": [{"name": "a", "action": "lint", "settings": {}}]}');
  insert into proposal_run values
    (2, 0, 3, '[{"name": "a", "arguments": {}}]'), (2, 1, 4, '[{"name": "b", "arguments": {}}]');
  insert into proposal_owner values (1, 2, 'agreed'), (1, 3, 'agreed'), (2, 4, 'waiting')
  `

test "an older build's template is at version 1, and its proposals are extractions" {
  with_older_catalog(older_rows, team => {
    expect team.cy.get("/templates/1").int_at("version") == 1
    expect team.cy.get("/templates").int_at("items.0.version") == 1
    expect team.cy.get("/proposals").text_at("items.0.kind") == "extraction"
    expect team.cy.get("/proposals/2").text_at("kind") == "extraction"
    expect agree(team.cy, 2).text_at("status") == "applied"
    expect entries_of(team.cy, 4) == [use(2, ["b"])]
    expect team.cy.get("/templates/2").int_at("version") == 1
  })
}

test "an older build's template can be revised, beside its open proposal" {
  with_older_catalog(older_rows, team => {
    team.move_to_a_new_registry()
    expect agree(team.cy, 2).text_at("status") == "applied"
  })
}

// ## Before leaving

// What the catalog `four_runs` and Ann's agreement left, in the build before leaving.
const rows_before_leaving: Sql = `
  insert into account (name, role) values ('ann', 'member'), ('bo', 'member'), ('cy', 'member');
  insert into pipeline (owner_id, name, entries)
    select owner_id, name, replace('[
      {"type": "step", "name": "fetch", "action": "git", "settings": {"depth": "1"}},
      {"type": "step", "name": "build", "action": "make",
        "settings": {"in": {"step": "fetch", "output": "tree"}, "target": "NAME"}}]', 'NAME', name)::jsonb
    from (values (2, 'web'), (3, 'api'), (4, 'docs'), (4, 'blog')) added (owner_id, name);
  insert into proposal (proposer_id, name, is_partial, body) values (2, 'fetch and build', false,
    '{"steps": [{"name": "fetch", "action": "git", "settings": {"depth": {"fixed": "1"}}},
      {"name": "build", "action": "make", "settings": {"target": "parameter",
        "in": {"inner": {"position": 0, "output": "tree"}}}}]}');
  insert into proposal_run
    select 1, id - 1, id, replace('[{"name": "fetch", "arguments": {}},
      {"name": "build", "arguments": {"target": "NAME"}}]', 'NAME', name)::jsonb
    from pipeline;
  insert into proposal_owner values (1, 2, 'agreed'), (1, 3, 'waiting'), (1, 4, 'waiting')
  `

test "an owner can leave a proposal that an older build stored" {
  with_older_catalog(rows_before_leaving, team => team.go_on_without_cy())
}

test "an extraction that an older build closed as stale stays closed" {
  with_older_catalog(rows_before_leaving, team => {
    expect broken_rule(["update proposal set status = 'stale'"]) is none
    for reply in [agree(team.bo), leave(team.bo), decline(team.bo, 1)] {
      expect reply.text_at("code") == "closed"
    }

    expect team.standing(1) == "stale: ann agreed, bo waiting, cy waiting"
  })
}
