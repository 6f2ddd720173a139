# Notes

## Open questions
SPEC.md is a brief. Where it's silent, this is what was decided.

- **How alike is "nearly identical"?** A counterpart has the same actions in the same order, and
  differs from the selected run in at most half as many settings as that run has, rounded up. The
  engineer can pass another limit. Step names needn't match. A setting that only one side has is a
  difference.
- **What if one owner says no?** The whole proposal ends, since the others agreed to a template that
  was worked out with that owner's run in it. The engineer can propose again without that pipeline.
- **Does a parameter have to go on differing?** No. Rule 2 holds when the template is made. Owners
  may edit their arguments or stop using it later, and a template never changes under its users.
- **Who may delete a template?** Whoever proposed it, or staff. Its users aren't asked, since their
  expanded steps stay the same.

## Rules that must always hold
1. Extracting or dissolving a template leaves my pipeline's fully expanded steps exactly the same.
2. A setting becomes a parameter only if it differs among the template's users.
3. Every output reference points to an earlier step in the same pipeline.
4. My steps aren't replaced by a template until I, and every other owner, have agreed. Then all the
   runs are replaced together, or none is.
5. My pipeline never uses a template that's gone.
6. Nobody else edits or deletes my pipeline, and no edit of mine is overwritten unseen.
7. Nothing in a pipeline is ever executed.
