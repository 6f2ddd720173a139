# Notes

## Rules that must always hold
1. Extracting or dissolving a template leaves my pipeline's fully expanded steps exactly the same.
2. A setting becomes a parameter only if it differs among the template's users.
3. Every output reference points to an earlier step in the same pipeline.
4. My steps aren't replaced by a template until I, and every other owner, have agreed. Then all the
   runs are replaced together, or none is.
5. My pipeline never uses a template that's gone.
6. Nobody else edits or deletes my pipeline, and no edit of mine is overwritten unseen.
7. Nothing in a pipeline is ever executed.
8. A revision changes my pipeline only if I agreed to it with that pipeline as it stands, and leaves
   exactly the steps that I could preview.
9. A revision changes the template and all its users together, or changes nothing.
10. Once my runs have been taken out of a proposal, it never changes my pipelines.
11. My leaving never changes the answer of an owner who stays.
12. Answers sent at the same time end as they would have one after another, in some order, and take
    about as long.
13. A refused agreement changes nothing, and costs nobody their answer.
14. Only its proposer or staff delete a proposal, and that changes no pipeline or template.

## Other rules

### Pipelines and templates
- Pipelines' names are unique in the catalog, and steps' names in their pipeline, counting the steps
  inside uses. A template's name is only a label. Any name has 1 to 100 characters.
- A step's settings have no order. They come back in one fixed order, however they were written.
- A reference may name any output, since the catalog doesn't know what an action makes.
- If a use has no argument for a parameter, its step lacks that setting.
- A template stays when its last user leaves.
- A rewrite, which is an extraction, a revision or a dissolving, raises the `version` of each
  pipeline that it changes. The owner can save the pipeline again as it then stands.

### Answers
- A proposer who is one of the owners has to agree too. An owner who has agreed may still decline or
  leave while the proposal is open.
- Only an agreement applies a proposal: any, even a repeated one, that leaves nobody waiting. So it
  stays open if the last owner who's waiting leaves or drops out.
- An answer from anyone but an owner gets 403. An owner gets 409 `closed` once the proposal is
  closed, and it keeps the owners and answers that it closed with.

### Extractions
- A run is consecutive plain steps, so templates don't nest. Anyone may propose one from any
  pipeline, and it needs at least one counterpart.
- A counterpart has the same actions in the same order, and differs from the selected run in at most
  half as many settings as that run has, rounded up, unless the engineer passes another limit. Step
  names needn't match. A setting that only one side has is a difference, and a reference to the same
  output of each run's own nth step isn't.
- One pipeline may have several counterparts. Where two overlap, the closer wins, and then the
  earlier.
- Each differing setting is a parameter of its own. Rule 2 holds when the template is made, and a
  parameter needn't go on differing.
- A proposal's runs are those of the catalog at one moment during the request. Edits that are made
  meanwhile don't hold it up, and count as made just after it.
- For `run_changed`, a run has changed if it was edited or extracted, or its pipeline was deleted. An
  edit outside the run doesn't count, and a deleted pipeline only stops the last agreement. The
  error's message has the id of one such pipeline. The proposal stays open, and that owner can leave,
  decline or put the run back.

### Leaving
- A leaving takes out every run in the owner's pipelines, even the selected run or one that has been
  edited. The rest keep their order, and none is added. The owners are then those of the runs that
  are left.
- The template is worked out again from those runs as they were proposed, and the labels of its steps
  are then the first run's names.
- A proposer who leaves can still delete the proposal, and will own its template.
- An owner of an open revision gets 409 `is_revision` for leaving it.

### Revisions
- Anyone may propose a revision, for the template's current version (else 409 `old_version`). That
  starts at 1, and each revision raises it by one.
- A revision is refused with 400 if a `was` is repeated or out of range (`bad_was`), an `inner` isn't
  an earlier step's (`no_earlier_step`), a step has a parameter that it didn't have before
  (`new_parameter`), or it has no steps (`no_steps`). It isn't refused for what it would do to a
  pipeline.
- A new step takes the first of its label, label-2, label-3 and so on that the pipeline didn't have
  before the revision and hasn't yet been given, in the pipeline's order.
- A revision breaks a pipeline if it would break any rule or limit on pipelines, including that on a
  new step's name. That pipeline's preview then gets 409 `breaks_pipeline`, and so does its owner's
  agreement.
- A preview gets 409 `closed` if the revision is closed, and 404 for anything but a revision's id. A
  pipeline that doesn't use the template is shown unchanged.
- An open revision's owners are the template's owner and the owners of the pipelines that use it at
  the moment. An owner is `waiting` again if one of their pipelines gets a new version for any reason
  and still uses the template, or another of theirs starts to use it. Undoing that doesn't bring
  their agreement back.
- When a template is revised or dissolved, its other open revisions close as `stale`. Nothing else
  makes a proposal stale, though an older build closed some extractions that way.

### Limits
- A pipeline expands to at most 500 steps, whose JSON totals at most 256 KiB.
- A template has at most 500 steps and 1 MiB of JSON when it's proposed or revised (else
  `too_large`). A leaving may take it over by up to one run's size, as when a long argument becomes a
  fixed value, and the owner still leaves.
- A proposal holds at most 500 runs and 8 MiB of them, taken in order of pipeline id after the
  selected one. If there were more when it was made, it says `is_partial`.
- A template has at most 1,000 users. An account has at most 10,000 pipelines, 10,000 templates and
  1,000 proposals, counting revisions. If the proposer has no room for an extraction's template, the
  last agreement gets 409, and the proposal stays open.
- Members are trusted, so they have no rate limit.

### Long rewrites
- An edit, deletion or read of a pipeline waits about 2 seconds at most for a rewrite. A write that
  still needs something of the rewrite's then gets 503, changes nothing, and can be sent again. That
  may be one of its pipelines, or just the name of one.
- A rewrite that takes over 1.5 seconds, as with a hundred full-size pipelines, can lose to a steady
  stream of edits, even of other pipelines. It then gets 503, changes nothing, and can be sent again.

### Staff
- Staff hand out every token, so they can take one for any account, and edit or agree with it. One
  for the admin's account outlasts a change of `ADMIN_TOKEN`.
