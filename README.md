# Pipeline catalog

This is an HTTP service that stores a team's build pipelines in Postgres, and helps the team to
merge the steps that have been copied from one pipeline to another. It never executes a step.

An engineer selects a *run* of consecutive steps. The service finds the nearly identical runs in the
catalog, and proposes one *template*, with their differences as parameters. A template can then
rewrite pipelines in three ways:

- An *extraction* puts the template in place of the runs, once each of their owners has agreed.
- A *revision* changes the template and every pipeline that uses it, again once each owner has
  agreed.
- A *dissolving* deletes the template, and writes its steps back into every pipeline that uses it.

## Trying it

You need Stet, curl and Postgres 14 or later. Run the commands of this section in order, in one
shell at the top of the project. The first ones build the server, start it on a new, temporary
database, and wait until it answers. Leave `DATABASE_URL` unset, or it will use that database
instead.

```sh
stet build
export ADMIN_TOKEN=$(openssl rand -hex 16)
DATA=$(mktemp -d) kit/bin/with-database tmp/main &
SERVER=$!
curl -s --retry 60 --retry-delay 1 --retry-all-errors -f 127.0.0.1:8080/healthz; echo
```

The admin adds accounts for Ann and Bo, and hands out their tokens.

```sh
api() { curl -s -H "Authorization: Bearer $1" -X "$2" "127.0.0.1:8080$3" ${4:+--json "$4"}; echo; }
api $ADMIN_TOKEN POST /accounts '{"name": "ann", "role": "member"}'
api $ADMIN_TOKEN POST /accounts '{"name": "bo", "role": "member"}'
ANN=$(api $ADMIN_TOKEN POST /accounts/2/token | cut -d'"' -f4)
BO=$(api $ADMIN_TOKEN POST /accounts/3/token | cut -d'"' -f4)
```

Each of them adds a pipeline. A step has a name, an action and settings. A setting is either text or
an earlier step's output.

```sh
api $ANN POST /pipelines '{"name": "web", "entries": [
  {"type": "step", "name": "fetch", "action": "git", "settings": {"depth": "1"}},
  {"type": "step", "name": "build", "action": "make",
   "settings": {"in": {"step": "fetch", "output": "tree"}, "target": "web"}}]}'
api $BO POST /pipelines '{"name": "api", "entries": [
  {"type": "step", "name": "get", "action": "git", "settings": {"depth": "1"}},
  {"type": "step", "name": "compile", "action": "make",
   "settings": {"in": {"step": "get", "output": "tree"}, "target": "api"}}]}'
```

Ann selects her run, the service finds Bo's, and they both agree to the extraction.

```sh
api $ANN POST /proposals '{"name": "fetch and build", "pipeline_id": 1,
  "first_step": "fetch", "last_step": "build"}'
api $ANN POST /proposals/1/agree
api $BO POST /proposals/1/agree
api $BO GET /pipelines/2
api $BO GET /pipelines/2/steps
```

Bo's pipeline expands to the same steps as before, but it's now written as one *use* of the
template. A use has the pipeline's own name for each of the template's steps, and its arguments, as
in `{"name": "compile", "arguments": {"target": "api"}}`. An owner can also write a use by hand.

To revise a template, send its whole new list of steps, with the `version` that you last read. A
step that's kept has `was`, which is its old position, counting from 0. A setting is
`{"fixed": value}`, `"parameter"`, or `{"inner": …}` for an output of one of the template's own
steps. Here Bo proposes to fetch deeper and add a scan, and Ann previews her pipeline before she
agrees.

```sh
api $BO POST /templates/1/revisions '{"name": "scan too", "version": 1, "steps": [
  {"was": 0, "name": "fetch", "action": "git", "settings": {"depth": {"fixed": "9"}}},
  {"name": "scan", "action": "trivy", "settings": {}},
  {"was": 1, "name": "build", "action": "make", "settings": {"target": "parameter",
   "in": {"inner": {"position": 0, "output": "tree"}}}}]}'
api $ANN GET '/pipelines/1/steps?proposal=2'
api $ANN POST /proposals/2/agree
api $BO POST /proposals/2/agree
```

Finally Ann deletes the template, which leaves Bo with three plain steps, and you stop the server.

```sh
api $ANN DELETE /templates/1
api $BO GET /pipelines/2
kill $SERVER
```

## Running it for a team

Run tmp/main with `DATABASE_URL` and `ADMIN_TOKEN` set. It creates its tables as it starts, and
listens on 127.0.0.1:8080, or on `HOST` and `PORT`. It needs about 600 MB of memory for each of the
very largest proposals that it works on at once.

When you upgrade from a build that lacks the migration `add_revisions`, stop that build first. It
doesn't know about revisions, and it can't be started again afterward.

A proposal keeps its copy of the runs and their settings until it's deleted, even once it's closed
or their pipelines have been edited or deleted, and every member can read it. Only a leaving takes
runs out. So if a setting held something like a password, ask the proposer or any staff member to
delete the proposal.

## Routes

Anyone who's signed in can read everything.

| Route | Who | What it does |
|-|-|-|
| `POST /accounts`, `POST /accounts/:id/token` | Staff | Adds an account, or replaces its token |
| `GET /pipelines`, `GET /pipelines/:id` | | Lists pipelines, or shows one as it's written |
| `GET /pipelines/:id/steps` | | Shows its fully expanded steps, or with `?proposal=N`, those that revision N would leave |
| `POST /pipelines` | | Adds one, from `name` and `entries` |
| `PUT /pipelines/:id` | Its owner | Replaces those, given the `version` that was last read |
| `DELETE /pipelines/:id` | Its owner | Deletes it |
| `POST /proposals` | | Finds a run's counterparts and drafts their template. No pipeline changes yet. `max_differences` sets how many settings may differ, and `pipelines` lists the ids to search |
| `POST /templates/:id/revisions` | | Proposes new `steps` for a template, given a `name` for the proposal and the `version` that was last read |
| `GET /proposals`, `GET /proposals/:id` | | Lists proposals (`?waiting_for_me=true`), or shows one with its `owners`. If its `kind` is `extraction` it has a `template` and `runs`, and a `revision` has `steps` |
| `POST /proposals/:id/agree` | Each of its owners | The last agreement replaces the runs, or revises the template and its users. It gets 409 `run_changed`, and isn't recorded, if one of the caller's runs has changed, or if it's the last and anybody's has |
| `POST /proposals/:id/decline` | Any of its owners | Ends the proposal |
| `POST /proposals/:id/leave` | Any owner of an extraction | Takes out their runs, and those of deleted pipelines. If that would leave fewer than two, it declines |
| `DELETE /proposals/:id` | Its proposer, or staff | Deletes it, whether it's open or closed |
| `GET /templates`, `GET /templates/:id` | | Lists templates, or shows one and its users |
| `DELETE /templates/:id` | Its proposer, or staff | Dissolves it, without asking its users |
| `GET /healthz` | No sign-in | Says that the server is up |

A list takes `limit`, and `after` from the last page's `next`. An error is
`{"error", "code", "field"}`, with the last two where they apply. A write that's sent again with the
same `idempotency-key` header isn't done twice, apart from replacing a token. It gets the first
reply, or 409 `already_done` if that was over 1 MiB. NOTES.md has the finer rules and the limits.

## What's proved, and what's only tested

A rule is kept in up to three ways. What's *proved* holds for every input, whenever the function in
question returns. What *the database* checks is checked at every commit, by the rules in
src/database.stet, and those are tested with statements that break them. The rest is *only tested*.

Every proof stops at the SQL. That each statement reads or writes the row that it's meant to, and
that pipelines and templates come back from JSON and Postgres as they were, is only tested.

A pipeline is called *sound* below if each of its uses fits a template that exists, and it expands
to at most 500 steps, which have different names and refer only to earlier ones. The numbers are
those of the rules in NOTES.md.

### 1. Extracting and dissolving leave the expanded steps the same
- It's proved that no route saves an extracted or dissolved pipeline that expands differently.
- It's proved that dissolving leaves no use of that template, and that adding or deleting a template
  changes neither the steps nor the soundness of a pipeline that doesn't use it.
- That an owner can save the pipeline again, even one at the exact limits, is only tested.

### 2. Only a setting that differs becomes a parameter
- It's proved that merging runs gives a template, and for each run a use that fits it and expands
  back to that run. A setting is a parameter only if two of the runs differ in it, and references to
  the same output of each run's own nth step don't count as differing. The same is proved of the
  runs that are merged again after a leaving.
- Finding the counterparts is only tested, and so is that a proposal holds what merging gave. That
  its uses still fit its template when they're read back is checked on every call.

### 3. Every reference points to an earlier step
- It's proved that the check on a pipeline passes it if it's sound and its steps' JSON is within
  256 KiB, and refuses it otherwise.
- It's proved of every route that what an owner saves is sound, that a sound pipeline stays sound
  through an extraction or a dissolving, and that a revised one is sound. A revised pipeline's other
  templates come from a cache, and that the cache matches what's stored is only tested.
- To save memory, the server leaves out the parameters that a pipeline has no arguments for. It's
  proved that this doesn't change whether its uses fit or how they expand.

### 4. Runs are replaced only when every owner has agreed, and then all together
- The database only lets an extraction be applied if the owner of each run has agreed, its template
  is the one that was proposed, and each run has a use of it. A closed proposal stays closed, and a
  proposal's template and arguments only change in an open extraction.
- The database only lets an extraction rewrite a pipeline that has one of its runs, with that
  owner's agreement. This would also let the template be put back after the owner had edited it out,
  which no route does.
- It's proved that all of one pipeline's proposed runs are replaced, or none. That's refused if one
  isn't there exactly, and succeeds if they all are and no two share a step's name.
- That an extraction is done once and whole through races, crashes and lost replies is only tested.

### 5. No pipeline uses a template that's gone
- The database never lets a template be deleted while it's in use, and only allows a dissolving if
  its template is then gone. The proofs for rule 3 also cover the pipelines that are saved.
- That a dissolving is done once and whole through races, crashes and lost replies is only tested.

### 6. Only its owner edits or deletes a pipeline, and no edit is overwritten unseen
- It's proved that no code writes a pipeline but an owner's saving or deletion and the three
  rewrites. This covers the two functions in src/access.stet that give out pipelines to write, so a
  third would need a claim of its own.
- The database has each update raise the pipeline's version by one and keep its owner. The update
  has to be a rewrite, or be marked as the owner's edit. The database doesn't know who's calling, so
  it trusts that mark, and src/access.stet refuses a rewrite that sets it.
- That others are refused, and so is an edit of an old version, is only tested. An access test finds
  each route by itself and tries it as another member.

### 7. Nothing is ever executed
- It's proved that the server starts no program. The limits in package.stet also deny that at run
  time.

### 8. A revision needs my agreement to my pipeline as it stands, and leaves what I previewed
- The database only lets a revision rewrite a pipeline at the version that its owner agreed to.
- It's proved of every route that a revision leaves a pipeline's steps alone outside the uses of its
  template. A kept step keeps its name, and its arguments for just the settings that are still
  parameters. A new step has no arguments, and a name that the pipeline didn't have.
- That a new step is named after its label, with the first number that's free, is only tested. Just
  the search for a free number is proved.
- It's only tested that a revision leaves exactly the steps that were previewed, and that it's only
  said to break a pipeline if it would. So is who its owners are, and which of them are waiting as
  pipelines change.

### 9. A revision changes the template and all its users together
- The database only lets a revision be applied if none of its owners is waiting, the template
  becomes the one that was proposed, and each of its users is rewritten too. An open revision is for
  the template's current version. A template changes in no other way, and keeps its id, name and
  owner.
- That a revision is done once and whole through races, crashes and lost replies is only tested.

### 10 and 11. Leaving takes my runs out for good, and changes nobody else's answer
- It's proved that a leaving never rewrites a pipeline, and only ever asks for the proposal to be
  closed as declined. Once a run is out, the database's check for rule 4 keeps that proposal from
  rewriting its pipeline.
- It's only tested which runs and owners a leaving takes out, that none comes back, that the others
  keep their answers, and that it's done once and whole through races, crashes and lost replies.

### 12. Answers sent together end as they would in some order
- This is only tested, and so is how long they take. The tests draw mixes of answers for an
  extraction of up to twenty owners, and race a revision's in pairs.

### 13. A refused agreement changes nothing
- It's proved that an agreement to an extraction only ever asks for it to be closed as applied, and
  that the check of one run passes just if the run is there exactly.
- Which runs an agreement checks, and that one that's refused changes nothing, is only tested.

### 14. Only its proposer or staff delete a proposal, and that changes nothing else
- It's proved that deleting a proposal takes none of the rows that src/access.stet gives out for
  writing pipelines or templates. Who may delete one is only tested.

### The other rules
- It's proved that a revision needs 1 to 500 steps, each `was` in range and used once, each `inner`
  an earlier step's, and no new parameter. Steps like that are accepted as they were sent, and any
  others are refused. The limit of 1 MiB is a separate check.
- The database keeps the quotas on pipelines, templates, proposals and a template's users. The
  limits on a proposal's runs and on a template's size are only tested, and so is that the routes
  keep a pipeline within 256 KiB.
- What the routes send is only tested, and so is that fair requests are accepted. Random histories
  run on the server and on a plain model (src/model.tests), which are compared after each request.
- The proofs say nothing of time or memory. So how long requests take, alone or beside each other,
  is only tested.

## Running the checks

`stet test` runs the tests in a few minutes, and starts Postgres itself. Before a change lands, run
`stet prove --thorough` and `stet test --thorough --scripts`, which take about half an hour. Even
those try only a sample of the faults, and of the orders in a race. The scripts, which are in test/,
run the built server on the largest pipelines, proposals, templates, revisions and selections.

The scripts in slow/ take a few minutes each, so you run them by hand. After `stet build`, this runs
one on a new, temporary database:

```sh
DATA=$(mktemp -d) PROGRAM=$PWD/tmp/main PORT=8099 URL=http://127.0.0.1:8099 \
  kit/bin/with-database slow/full-catalog.sh
```

| Script | What it does | What that has taken |
|-|-|-|
| full-catalog.sh | Dissolves a template in 1,000 of the largest pipelines | About 15 seconds, and under 200 MB |
| full-revision.sh | Revises templates that have 1,000 users | About a second if those are small, and 15 to 35 seconds if they're the largest |
| most-templates.sh | Expands a pipeline that uses 500 of the largest templates | A few seconds |
| proposing_beside_edits.py | Searches 10,000 pipelines while one is being edited | 3 to 5 seconds, as it does with no edits |
| edits_beside_rewrites.py | Has twenty owners edit while 500 large pipelines are rewritten | About 2 seconds at most for an edit |
