# Reviews

## 2027-01-09, at 9c1b58d

I found one bug, which costs time and refuses fair requests. I saw no lost data, wrong answer or
panic.

### Bug: owners who leave at the same time wait for many seconds, and some get 503
- **Input.** 42 members each own one pipeline with the ticket's `fetch` and `build`, and one proposes
  that run. Twenty of them send `POST /proposals/:id/leave` at once. Meanwhile another member saves
  an unrelated pipeline ten times a second.
- **Right answer.** Each gets 200 promptly, and 22 runs are left. Each is an owner of an open
  extraction, and the proposal is tiny: sent one after another, all twenty take 0.14 s, and 42
  agreements at once take 0.09 s. NOTES.md only allows for a 503 in a large rewrite.
- **What it did.** In six tries, the last reply came after 8 to 47 s. In two of them, five or six
  owners got 503 "it can't be done now", and were still in the proposal. The unrelated edits waited
  up to 8 s. The server logged database deadlocks (40P01) throughout.
- **Other sizes.** Two leavings at once, as Ann's and Bo's in the ticket's own catalog, usually take
  1 s where one takes 0.01 s. Three took up to 8 s. With 500 runs, ten of twenty got 503, on both
  tries. Each proposal was left consistent with the replies.

### For the owner to decide
NOTES.md names each of these, so I don't count them as bugs. I saw each one.
- **A leaving can take away a parameter that I agreed to, and it can't be put back.** Ann and Bo have
  `depth` "1", and Cy has "9". Ann agrees, Cy leaves, and Bo's agreement applies a template whose
  `depth` is fixed. Ann's own `depth` then gets 400 `misfit`, and a revision that makes it a parameter
  gets 400 `new_parameter`. She has to write her steps out again to change it.
- **A template that a leaving takes over 1 MiB can't be revised without shrinking it.** One went from
  990,078 to 1,140,579 bytes, and a revision with its own steps got 400 `too_large`. It could still be
  dissolved.
- **A large rewrite loses to unrelated edits** (already settled). Beside ten edits a second, extracting
  from 300 full-size pipelines got 503 after 34 s, and dissolving did after 17 s. Each took under 9 s
  once the edits stopped. With 500 pipelines of 30 steps, both got through 50 edits a second.
- **Staff can act as anyone** (already settled). One took a token for a member and deleted their
  pipeline, and also took one for the admin's account.

### What I tried
All of it was on the built server, with Postgres.
- 160 random histories of 260 turns, against a model that I wrote from the spec, tickets and notes.
  They had about 600 extractions, 1,000 revisions, 470 leavings and 100 dissolvings, and none differed.
- Odd text in names, actions and settings, malformed bodies and queries, strangers, other members'
  things, and reused idempotency keys.
- Agreements, leavings and edits racing on two copies of the server, through 75 kills and restarts.
- A catalog of 10,000 pipelines, where a search takes about a second, and proposals at the limits of
  500 runs and 8 MiB.
- The README's example, and leaving a proposal that the build before leaving had stored.

### What README.md calls proved
One sentence said more than its claims, which was that a new step gets the first free name for its
label. In a copy, I named new steps after their action instead, and the claims in
src/core/revising.stet were still proved. README.md now says which part is only tested.

## 2027-01-09, a second review, at e2714e2

I found two more bugs, both of which refuse or hold up fair requests in a large catalog. I saw no
lost data, wrong answer or panic. The code hasn't changed since the review above, so I didn't try its
bug again.

### Bug 1: in a large catalog, nobody can propose while someone edits an unrelated pipeline
- **Input.** Twenty members own 10,000 pipelines of 62 steps, about 13 KB each. All have the ticket's
  `fetch` and `build`, and in 40 of them those are side by side. One member proposes that run.
  Meanwhile another saves a two-step pipeline once a second. It's just one use of a template, and has
  no counterpart of the run.
- **Right answer.** 201 with 40 runs, which takes 2 to 3 s when nobody is editing. NOTES.md only
  allows for a 503 in a large rewrite, and proposing changes no pipeline.
- **What it did.** In seven tries of seven, it got 503 "it can't be done now" after 21 to 26 s. With
  one edit every two seconds, three tries of four did. A refused request left no proposal behind.
- **What got through.** It succeeded beside ten edits a second of a pipeline that uses no template,
  beside one edit every five seconds, and when `pipelines` limited the search to 3,000 ids.

### Bug 2: an edit waits for the whole of a large rewrite, and 13 of them hold up reads too
- **Input.** 300 pipelines of 452 steps, about 215 KB each, use a template, and it's deleted. A second
  or two later, the owner of the pipeline with the lowest id saves it with the version that they had.
- **Right answer.** A reply within about 2 s, since NOTES.md says "Edits wait 2 seconds at most for a
  large rewrite". Reading an unrelated pipeline shouldn't wait at all.
- **What it did.** The edit waited 8.5 s in one try and 12.7 s in another, until the dissolving
  ended, and then got 409 `old_version`. During a revision it waited 3.3 s. With 1,000 users, an edit
  and a `DELETE /pipelines/:id` each waited 27 s.
- **With several owners.** When the owners of the first 13 pipelines each saved theirs, another
  member's `GET /pipelines/:id` of an unrelated pipeline waited 11 s. With 20 owners, an unrelated
  edit waited 10 s too. With 13 owners and 1,000 users, where the dissolving took 48 s, the read
  waited 30 s, and all 13 edits got 503 after 30 s.

### For the owner to decide
NOTES.md names both of these, so I don't count them as bugs. I saw each one.
- **Nobody is told that a proposal can't be applied until the last agreement, which ends it.** Cy
  edits his run and then agrees, and gets 200, as Bo does. Ann's agreement gets 409 `stale`, and
  everyone's agreements are lost. Cy's leaving would have saved it, but now gets 409 `closed`.
- **A value that I've removed stays readable in someone else's closed proposal.** Cy changed a setting
  and deleted its pipeline, and every member could still read the old value there. He and the admin
  both got 403 for deleting the proposal. That matters if a password is ever pasted into a setting.

### What I tried, with no fault found
All of it was on the built server, with Postgres 15.
- 42 owners at once adding, proposing, declining, agreeing to a revision, editing and deleting. Also
  five last agreements to rival revisions, five dissolvings of one template, and twenty requests with
  one idempotency key, each at once.
- Ten of the largest proposals made or shown at once, and twelve agreements to one. Making ten took
  30 s and 2.9 GB, which is within what README.md says. Two large extractions at once also worked.
- Cutting the database's connection during a dissolving, hanging up during one and sending it again,
  and withdrawing a proposal while it's being applied.
- Upgrading a catalog from the build before revisions, and then dumping and restoring it with an
  extraction and a revision open. Both could still be applied.
- Actions that look like SQL arrays, and settings named like the program's own JSON members, such as
  `template_id` and `fixed`. Also repeated members, names of combining characters, and a full-size
  pipeline sent with wide indents or with all its text escaped.
