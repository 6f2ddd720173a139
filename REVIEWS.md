# Reviews

## 2027-01-09, at 9c1b58d

I found one bug, which costs time and refuses fair requests. I saw no lost data, wrong answer or
panic.

### Bug: owners who leave at the same time wait for many seconds, and some get 503
- **Input.** 42 members each own one pipeline with the ticket's `fetch` and `build`, and one proposes
  that run. Twenty of them send `POST /proposals/:id/leave` at once. Meanwhile another member saves
  an unrelated pipeline ten times a second.
- **Right answer.** Each gets 200 promptly, and 22 runs are left. Each is an owner of an open
  extraction, and the proposal is tiny: sent one after another, all twenty take 0.14 s, and 42
  agreements at once take 0.09 s. NOTES.md only allows for a 503 in a large rewrite.
- **What it did.** In six tries, the last reply came after 8 to 47 s. In two of them, five or six
  owners got 503 "it can't be done now", and were still in the proposal. The unrelated edits waited
  up to 8 s. The server logged database deadlocks (40P01) throughout.
- **Other sizes.** Two leavings at once, as Ann's and Bo's in the ticket's own catalog, usually take
  1 s where one takes 0.01 s. Three took up to 8 s. With 500 runs, ten of twenty got 503, on both
  tries. Each proposal was left consistent with the replies.

### For the owner to decide
NOTES.md names each of these, so I don't count them as bugs. I saw each one.
- **A leaving can take away a parameter that I agreed to, and it can't be put back.** Ann and Bo have
  `depth` "1", and Cy has "9". Ann agrees, Cy leaves, and Bo's agreement applies a template whose
  `depth` is fixed. Ann's own `depth` then gets 400 `misfit`, and a revision that makes it a parameter
  gets 400 `new_parameter`. She has to write her steps out again to change it.
- **A template that a leaving takes over 1 MiB can't be revised without shrinking it.** One went from
  990,078 to 1,140,579 bytes, and a revision with its own steps got 400 `too_large`. It could still be
  dissolved.
- **A large rewrite loses to unrelated edits** (already settled). Beside ten edits a second, extracting
  from 300 full-size pipelines got 503 after 34 s, and dissolving did after 17 s. Each took under 9 s
  once the edits stopped. With 500 pipelines of 30 steps, both got through 50 edits a second.
- **Staff can act as anyone** (already settled). One took a token for a member and deleted their
  pipeline, and also took one for the admin's account.

### What I tried
All of it was on the built server, with Postgres.
- 160 random histories of 260 turns, against a model that I wrote from the spec, tickets and notes.
  They had about 600 extractions, 1,000 revisions, 470 leavings and 100 dissolvings, and none differed.
- Odd text in names, actions and settings, malformed bodies and queries, strangers, other members'
  things, and reused idempotency keys.
- Agreements, leavings and edits racing on two copies of the server, through 75 kills and restarts.
- A catalog of 10,000 pipelines, where a search takes about a second, and proposals at the limits of
  500 runs and 8 MiB.
- The README's example, and leaving a proposal that the build before leaving had stored.

### What README.md calls proved
One sentence said more than its claims, which was that a new step gets the first free name for its
label. In a copy, I named new steps after their action instead, and the claims in
src/core/revising.stet were still proved. README.md now says which part is only tested.
