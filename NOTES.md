# Notes

## Open questions
SPEC.md is a brief. Where it's silent, this is what was decided.

- **How alike is "nearly identical"?** A counterpart has the same actions in the same order, and
  differs from the selected run in at most half as many settings as that run has, rounded up. The
  engineer can pass another limit. Step names needn't match. A setting that only one side has is a
  difference.
- **What if one owner says no?** The whole proposal ends, since the others agreed to a template that
  was worked out with that owner's run in it. The engineer can propose again without that pipeline.
- **Does a parameter have to go on differing?** No. Rule 2 holds when the template is made. Owners
  may edit their arguments or stop using it later, and a template never changes under its users.
- **Who may delete a template?** Whoever proposed it, or staff. Its users aren't asked, since their
  expanded steps stay the same.
- **Should everyone's edits wait for a very large rewrite?** For now they wait 2 seconds at most. An
  extraction or a dissolving that takes longer, as one of a hundred full-size pipelines does, can
  lose to a steady stream of edits, even of other pipelines. It then gets 503, changes nothing, and
  can be sent again. One of 500 full-size pipelines got through one edit a second, and lost to ten.
  Raising the database's `max_write_pause` in main.stet would favor the rewrite.
- **May staff act as an owner?** For now they can. They hand out every token, so they can take a new
  one for any account, and edit or agree with it. The owner only sees that their own has stopped
  working. That includes the admin's account, where such a token outlasts a change of `ADMIN_TOKEN`.
  The alternative is that people sign in by something that staff never see.
- **Should one member's share of the server be limited?** For now members are trusted, and only have
  the quotas below. Twenty very large searches at once make others' writes wait for seconds. An
  account's proposals can fill about 9 GB, and each reply to a write with an `idempotency-key` is
  kept for a day. The alternative is a rate limit for each account.

## Rules that must always hold
1. Extracting or dissolving a template leaves my pipeline's fully expanded steps exactly the same.
2. A setting becomes a parameter only if it differs among the template's users.
3. Every output reference points to an earlier step in the same pipeline.
4. My steps aren't replaced by a template until I, and every other owner, have agreed. Then all the
   runs are replaced together, or none is.
5. My pipeline never uses a template that's gone.
6. Nobody else edits or deletes my pipeline, and no edit of mine is overwritten unseen.
7. Nothing in a pipeline is ever executed.

## Other rules
- Pipelines' names are unique in the catalog, and steps' names in their pipeline, counting the steps
  inside uses. A template's name is only a label. Any name has 1 to 100 characters.
- A step's settings have no order. They come back in one fixed order, however they were written.
- A reference may name any output, since the catalog doesn't know what an action makes.
- A run is consecutive plain steps, so templates don't nest. One pipeline may have several
  counterparts. Where two overlap, the closer wins, and then the earlier.
- A reference to the same output of each run's own nth step isn't a difference.
- Each differing setting is a parameter of its own. With no argument, the step lacks that setting.
- Anyone may propose from any pipeline, and a proposal needs at least one counterpart. The proposer
  has to agree too, if they own one of the runs.
- An owner who has agreed may still decline while the proposal is open.
- An edit outside a proposed run doesn't affect the proposal. If a run itself has been changed,
  deleted or extracted by the time of the last agreement, that gets 409 `stale`, the proposal closes
  as `stale`, and no pipeline changes.
- Extracting and dissolving raise the `version` of each pipeline that they rewrite. Its owner can
  save it again as it then stands.
- A template stays when its last user leaves. A proposal keeps its copy of the runs until its
  proposer deletes it, even if their pipelines are deleted.
- A pipeline expands to at most 500 steps, whose JSON totals at most 256 KiB.
- A proposal holds at most 500 runs and 8 MiB of them, taken in order of pipeline id after the
  selected one. If there were more, it says `is_partial`. Its template is at most 1 MiB.
- A template has at most 1,000 users. An account has at most 10,000 pipelines, 10,000 templates and
  1,000 proposals. If the proposer has no room for its template, the last agreement gets 409 and
  isn't recorded, and the proposal stays open.
