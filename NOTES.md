# Notes

## Open questions
None. The owner has settled those so far, and the answers are among the rules below.

## Rules that must always hold
1. Extracting or dissolving a template leaves my pipeline's fully expanded steps exactly the same.
2. A setting becomes a parameter only if it differs among the template's users.
3. Every output reference points to an earlier step in the same pipeline.
4. My steps aren't replaced by a template until I, and every other owner, have agreed. Then all the
   runs are replaced together, or none is.
5. My pipeline never uses a template that's gone.
6. Nobody else edits or deletes my pipeline, and no edit of mine is overwritten unseen.
7. Nothing in a pipeline is ever executed.
8. A revision changes my pipeline only if I agreed to it with that pipeline as it stands, and leaves
   exactly the steps that I could preview.
9. A revision changes the template and all its users together, or changes nothing.
10. Once my runs have been taken out of a proposal, it never changes my pipelines.
11. My leaving never changes the answer of an owner who stays.
12. Answers sent at the same time end as they would have in some order, one after another.
13. A refused agreement to an extraction changes nothing, and costs nobody their answer.
14. Only its proposer or staff delete a proposal, and that changes no pipeline or template.

## Other rules
- Pipelines' names are unique in the catalog, and steps' names in their pipeline, counting the steps
  inside uses. A template's name is only a label. Any name has 1 to 100 characters.
- A step's settings have no order. They come back in one fixed order, however they were written.
- A reference may name any output, since the catalog doesn't know what an action makes.
- A run is consecutive plain steps, so templates don't nest. One pipeline may have several
  counterparts. Where two overlap, the closer wins, and then the earlier.
- A counterpart has the same actions in the same order, and differs from the selected run in at most
  half as many settings as that run has, rounded up, unless the engineer passes another limit. Step
  names needn't match. A setting that only one side has is a difference.
- A reference to the same output of each run's own nth step isn't a difference.
- Each differing setting is a parameter of its own. With no argument, the step lacks that setting.
  Rule 2 holds when the template is made, and a parameter needn't go on differing.
- Anyone may propose from any pipeline, and a proposal needs at least one counterpart. The proposer
  has to agree too, if they own one of the runs.
- A proposal's runs are those of the catalog at one moment during the request. Edits that are made
  meanwhile don't hold it up, and count as made just after it.
- One owner's refusal ends a proposal. One who has agreed may still decline while it's open.
- Answers that are sent together take about as long as they would one after another.
- An edit outside a proposed run doesn't affect the proposal. An agreement gets 409 `run_changed` if
  a run in a pipeline that the caller still has was changed or extracted, or if it would apply the
  proposal and anybody's run was changed, deleted or extracted. The error's message has the id of
  one such pipeline. The proposal stays open, and that owner can leave, decline or put the run back.
- An extraction never closes as `stale`. Those that an older build closed so stay closed.
- Extracting, revising and dissolving raise the `version` of each pipeline that they rewrite. Its
  owner can save it again as it then stands.
- A template's users aren't asked before it's deleted, since their expanded steps stay the same.
- A template stays when its last user leaves.
- A pipeline expands to at most 500 steps, whose JSON totals at most 256 KiB.
- A proposal holds at most 500 runs and 8 MiB of them, taken in order of pipeline id after the
  selected one. If there were more, it says `is_partial`. Its template is at most 1 MiB when it's
  proposed.
- A template has at most 1,000 users. An account has at most 10,000 pipelines, 10,000 templates and
  1,000 proposals. If the proposer has no room for its template, the last agreement gets 409 and
  isn't recorded, and the proposal stays open.
- An edit, deletion or read of a pipeline waits about 2 seconds at most for an extraction, revision
  or dissolving. An edit or deletion of one that's still being rewritten then gets 503, changes
  nothing, and can be sent again. So does a write that needs something else of the rewrite's, such
  as a new pipeline with the name of one of those.
- A rewrite that takes over 1.5 seconds, as with a hundred full-size pipelines, can lose to a steady
  stream of edits, even of other pipelines. It then gets 503, changes nothing, and can be sent again.
- Staff hand out every token, so they can take one for any account, and edit or agree with it. One
  for the admin's account outlasts a change of `ADMIN_TOKEN`.
- Members are trusted, and have the quotas above but no rate limit.

### Leaving
- An owner may leave an open extraction, whether or not they've agreed, and can't come back. As with
  declining, anyone else gets 403, and an owner gets 409 `closed` if it's closed. An owner of an
  open revision gets 409 `is_revision`.
- Every run in their pipelines is taken out, even the selected run or one that has been edited. So
  are the runs of any deleted pipelines, whoever owned them. The rest keep their order, and none is
  added. The owners are then those of the runs that are left.
- The template and the arguments are worked out again from the runs that are left, as they were
  proposed. The labels of its steps are then the first run's names. A setting that only differed for
  the leaver stops being a parameter, and the others' answers still stand.
- That may take the template over 1 MiB, by up to one run's size, as when a long argument becomes a
  fixed value. The owner still leaves. A revision of the template has to fit in 1 MiB.
- The proposal keeps its id, name, proposer and `is_partial`. A proposer who leaves can still
  withdraw it, and will own its template.
- If fewer than two runs would be left, nothing is taken out, and it's as if the owner had declined.
- Leaving never applies a proposal. Any agreement that leaves nobody waiting does, even a repeated
  one.

### Revisions
- A template only changes by a revision. It keeps its id, name and owner, and its `version`, which
  starts at 1, goes up by one. Anyone may propose one, for the current version (else 409
  `old_version`). It counts among their proposals.
- A revision is refused with 400 if a `was` is repeated or out of range (`bad_was`), an `inner` isn't
  an earlier step's (`no_earlier_step`), or a step has a parameter that it didn't have before
  (`new_parameter`). It has at least one step (`no_steps`), and at most 500 steps and 1 MiB of
  template (`too_large`). It isn't refused for what it would do to a pipeline.
- A kept step keeps the pipeline's own name for it, and its arguments for settings that are still
  parameters. Other arguments go. A new step takes the first of its label, label-2, label-3 and so on
  that the pipeline didn't have before the revision and hasn't yet been given, in the pipeline's
  order. If that's over 100 characters, it breaks the pipeline. Nothing outside the uses changes.
- A preview gets 409 `breaks_pipeline` if the steps would break any rule or limit on pipelines, 409
  `closed` if the revision is closed, and 404 for anything but a revision's id. A pipeline that
  doesn't use the template is shown unchanged.
- An open revision's owners are the template's owner and the owners of the pipelines that use it at
  the moment. An owner with no use left drops out, unless they own the template.
- Edits never make a revision stale. But an owner is `waiting` again if one of their pipelines gets
  a new version for any reason and still uses the template, or another of theirs starts to use it.
  Undoing that doesn't bring their agreement back.
- An owner with a pipeline that would break gets 409 `breaks_pipeline` on agreeing, and nothing is
  recorded.
- Only an agreement applies a revision: any, even a repeated one, that leaves nobody waiting. So it
  stays open if the last owner who's waiting drops out.
- When a template is revised or dissolved, its other open revisions close as `stale`. A closed
  proposal keeps the owners and answers that it closed with.
