// Deleting a proposal, as its proposer or as staff.
import server/test_db
import /src/main
import ./helpers/inputs { build, fetch }
import ./helpers/requests {
  add_member, admin, agree, agree_to_apply, decline, leave, listed_ids, propose, revise, waits_for,
}
import ./helpers/teams { with_team }

with main

test "of the members, only its proposer withdraws a proposal" {
  with_team(:similar_runs, team => {
    _ = propose(team.cy)
    _ = agree(team.ann)
    expect team.ann.delete("/proposals/1").status() == 403
    expect team.cy.delete("/proposals/1").status() == 204
    expect agree(team.bo).status() == 404 and team.versions() == [1, 1, 1]
  })
}

test "staff delete an open extraction, and its agreements go with it" {
  with_team(:three_runs, team => {
    _ = propose(team.ann)
    for owner in [team.ann, team.bo] { _ = agree(owner) }
    expect waits_for(team.cy) == [1]

    expect admin().delete("/proposals/1").status() == 204 and waits_for(team.cy) == []
    for reply in [agree(team.cy), decline(team.cy), leave(team.cy)] { expect reply.status() == 404 }
    expect listed_ids(team.cy, "/templates") == [] and team.versions() == [1, 1, 1]
    expect team.standing(propose(team.ann).int_at("id"))
      == "open: ann waiting, bo waiting, cy waiting"
  })
}

test "staff delete a closed proposal, and its copy of a setting goes with it" {
  with_team(:four_runs, team => {
    _ = decline(team.bo, 1)
    for member in [team.cy, add_member("di")] {
      expect member.delete("/proposals/1").status() == 403
    }

    expect team.cy.get("/proposals/1").contains("docs")

    expect admin().delete("/proposals/1").status() == 204
    expect team.cy.get("/proposals/1").status() == 404
    expect test_db.rows("select position from proposal_run").is_empty()
  })
}

test "staff delete an applied extraction and an open revision, and the template stays as it is" {
  with_team(:four_runs, team => {
    agree_to_apply(1, [team.ann, team.bo, team.cy])
    expect revise(add_member("di"), [fetch.replace(`"1"`, `"9"`), build]).int_at("id") == 2
    before = team.cy.get("/templates/1")
    expect before.int_at("version") == 1 and before.json_at("used_by") == "[1,2,3,4]"

    staff = add_member("eve", role: "staff")
    for id in [1, 2] { expect staff.delete("/proposals/{id}").status() == 204 }
    expect team.cy.get("/templates/1").body == before.body and team.versions() == [2, 2, 2, 2]
    expect staff.delete("/proposals/999").status() == 404
  })
}
