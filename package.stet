stet 55 sha384:26ddffcae810c9e652173bd82c143449b901fbec22662ef3d37be99e9c436ea6b13803723d2f2c6d0cbd96cded67af8a

// All that this program may access. It may run no other program, so no step is ever executed.
limits src/main.stet
  may listen on ($HOST or 127.0.0.1):($PORT or 8080)
  may connect to $DATABASE_URL

  // One file says which rows a statement can reach. Plain SQL can reach any.
  only src/access may use server/tables
  nobody may use db.unchecked

  // These reach rows that aren't the caller's.
  only src/proposals may use src/access.proposals_to_close
  only src/proposals may use src/extractions.apply, src/extractions.try_leave, src/revisions.apply
  only src/extractions may use src/access.open_extractions, src/access.proposal_runs
  only src/extractions may use src/access.templates_to_add, src/rewrites.extract
  only src/revisions may use src/access.open_revisions
  only src/revisions may use src/access.templates_to_revise, src/rewrites.revise
  only src/proposals, src/extractions, src/revisions may use src/access.proposal_owners
  only src/rewrites may use src/access.pipelines_to_rewrite, src/template_uses.record
  only src/pipelines may use src/template_uses.record_edit
  only src/template_uses may use src/access.template_uses
