stet 55 sha384:26ddffcae810c9e652173bd82c143449b901fbec22662ef3d37be99e9c436ea6b13803723d2f2c6d0cbd96cded67af8a

// All that this program may access. It may run no other program, so no step is ever executed.
limits src/main.stet
  may listen on ($HOST or 127.0.0.1):($PORT or 8080)
  may connect to $DATABASE_URL

  // One file says which rows a statement can reach. Plain SQL can reach any.
  only src/access may use server/tables
  nobody may use db.unchecked

  // These reach rows that aren't the caller's.
  only src/rewrites may use src/access.pipelines_to_rewrite, src/template_uses.record
  only src/template_uses may use src/access.template_uses
  only src/pipelines may use src/template_uses.record_edit
  only src/proposals may use src/rewrites.extract, src/rewrites.revise, src/revisions.replace_template
  only src/proposals may use src/access.templates_to_add, src/access.proposals_to_close
  only src/proposals may use src/access.proposal_runs, src/access.open_extractions
  only src/proposals, src/revisions may use src/access.proposal_owners
  only src/revisions may use src/access.open_revisions, src/access.templates_to_revise
