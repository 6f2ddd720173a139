# Pipeline catalog

An HTTP service on Postgres that stores a team's build pipelines. Select a run of steps, and it
finds the nearly identical runs in the catalog, and proposes one template with their differences as
parameters. Once each owner agrees, the template replaces the runs. A template can be revised in one
place, again with each owner's agreement, and deleting it writes its steps back into every user.
Nothing is ever executed.

## Running it

It needs Postgres 14 or later, and about 600 MB of memory for each of the very largest proposals
that it works on at once. `stet build` writes the server to tmp/main.

    export ADMIN_TOKEN=$(openssl rand -hex 16)
    kit/bin/with-database tmp/main &    # on a development database, unless DATABASE_URL is set

When you upgrade from a build that lacks the migration `add_revisions`, stop that build first. It
doesn't know about revisions, and it can't be started again afterward.

It listens on 127.0.0.1:8080, or on `HOST` and `PORT`. The admin adds accounts and hands out tokens:

    api() { curl -s -H "Authorization: Bearer $1" -X "$2" "127.0.0.1:8080$3" ${4:+--json "$4"}; echo; }
    api $ADMIN_TOKEN POST /accounts '{"name": "ann", "role": "member"}'
    api $ADMIN_TOKEN POST /accounts '{"name": "bo", "role": "member"}'
    ANN=$(api $ADMIN_TOKEN POST /accounts/2/token | cut -d'"' -f4)
    BO=$(api $ADMIN_TOKEN POST /accounts/3/token | cut -d'"' -f4)

A step has a name, an action and settings. A setting is text, or an earlier step's output.

    api $ANN POST /pipelines '{"name": "web", "entries": [
      {"type": "step", "name": "fetch", "action": "git", "settings": {"depth": "1"}},
      {"type": "step", "name": "build", "action": "make",
       "settings": {"in": {"step": "fetch", "output": "tree"}, "target": "web"}}]}'
    api $BO POST /pipelines '{"name": "api", "entries": [
      {"type": "step", "name": "get", "action": "git", "settings": {"depth": "1"}},
      {"type": "step", "name": "compile", "action": "make",
       "settings": {"in": {"step": "get", "output": "tree"}, "target": "api"}}]}'

Ann selects her run, and both owners agree. Later she deletes the template.

    api $ANN POST /proposals '{"name": "fetch and build", "pipeline_id": 1,
      "first_step": "fetch", "last_step": "build"}'
    api $ANN POST /proposals/1/agree
    api $BO POST /proposals/1/agree
    api $BO GET /pipelines/2          # now one use of the template
    api $BO GET /pipelines/2/steps    # the same steps as before
    api $ANN DELETE /templates/1

An owner who wants to keep their own steps can send `POST /proposals/1/leave` in place of agreeing.
Their runs are taken out, the template is worked out again from the rest, and the other owners go on
with the answers that they had. Here that would leave just one run, so it would count as declining.

A proposal keeps its copy of the runs and their settings until it's deleted, even once it's closed
or their pipelines have been edited or deleted, and every member can read it. Only a leaving takes
runs out. So if a setting held something like a password, ask the proposer or any staff member to
delete the proposal.

A use has the pipeline's own name for each of the template's steps, and its arguments. An owner can
also write one by hand. Bo's was:

    {"type": "use", "template_id": 1, "steps": [
      {"name": "get", "arguments": {}}, {"name": "compile", "arguments": {"target": "api"}}]}

In a template, a setting is `{"fixed": value}`, `"parameter"`, or `{"inner": {"position", "output"}}`
for an output of one of the template's own steps, counting from 0.

To change a template, send its whole new list of steps, with the `version` that you last read. A
step that's kept has `was`, its old position. This one fetches deeper and adds a scan, and would go
before the deletion above. Each owner can look at their own pipelines first.

    api $BO POST /templates/1/revisions '{"name": "scan too", "version": 1, "steps": [
      {"was": 0, "name": "fetch", "action": "git", "settings": {"depth": {"fixed": "9"}}},
      {"name": "scan", "action": "trivy", "settings": {}},
      {"was": 1, "name": "build", "action": "make", "settings": {"target": "parameter",
       "in": {"inner": {"position": 0, "output": "tree"}}}}]}'
    api $ANN GET '/pipelines/1/steps?proposal=2'
    api $ANN POST /proposals/2/agree
    api $BO POST /proposals/2/agree

## Routes

Anyone who's signed in can read everything.

| Route | Who | What it does |
|-|-|-|
| `POST /accounts`, `POST /accounts/:id/token` | Staff | Adds an account, or replaces its token |
| `GET /pipelines`, `GET /pipelines/:id` | | Lists pipelines, or shows one as it's written |
| `GET /pipelines/:id/steps` | | Shows its fully expanded steps, or with `?proposal=N`, those that revision N would leave |
| `POST /pipelines` | | Adds one, from `name` and `entries` |
| `PUT /pipelines/:id` | Its owner | Replaces those, given the `version` that was last read |
| `DELETE /pipelines/:id` | Its owner | Deletes it |
| `POST /proposals` | | Finds a run's counterparts and drafts their template. No pipeline changes yet. `max_differences` sets how many settings may differ, and `pipelines` lists the ids to search |
| `POST /templates/:id/revisions` | | Proposes new `steps` for a template, given a `name` for the proposal and the `version` that was last read |
| `GET /proposals`, `GET /proposals/:id` | | Lists proposals (`?waiting_for_me=true`), or shows one with its `owners`. If its `kind` is `extraction` it has a `template` and `runs`, and a `revision` has `steps` |
| `POST /proposals/:id/agree` | Each of its owners | The last agreement replaces the runs, or revises the template and its users. It gets 409 `run_changed`, and isn't recorded, if one of the caller's runs has changed, or if it's the last and anybody's has |
| `POST /proposals/:id/decline` | Any of its owners | Ends the proposal |
| `POST /proposals/:id/leave` | Any owner of an extraction | Takes out their runs, and those of deleted pipelines. If that would leave fewer than two, it declines |
| `DELETE /proposals/:id` | Its proposer, or staff | Withdraws it, or forgets a closed one |
| `GET /templates`, `GET /templates/:id` | | Lists templates, or shows one and its users |
| `DELETE /templates/:id` | Its proposer, or staff | Writes its steps back into every user |
| `GET /healthz` | No sign-in | Says that the server is up |

A list takes `limit`, and `after` from the last page's `next`. An error is `{"error", "code",
"field"}`, with the last two where they apply. A write that's sent again with the same
`idempotency-key` header isn't done twice, apart from replacing a token. It gets the first reply, or
409 `already_done` if that was over 1 MiB. An edit of a pipeline that's in the middle of a long
rewrite gets 503 within about 2 seconds, and can be sent again.

## What's proved, and what isn't

The numbers are those of the rules in NOTES.md. A pipeline is *sound* if each of its uses fits a
template that exists, and it expands to at most 500 steps, which have different names and refer only
to earlier ones.

Every proof stops at the SQL. That each statement reads or writes the row that it's meant to, and
that pipelines and templates come back from JSON and Postgres as they were, is only tested.

**Proved of every route,** including any that's added later (src/main.stet):
- A pipeline that its owner saves is sound (3, 5).
- Extracting or dissolving a template leaves a pipeline's expanded steps the same, and a sound
  pipeline stays sound (1, 3).
- A revision leaves a pipeline's steps alone, outside the uses of its template. A kept step keeps
  its name, and its arguments for just the settings that are still parameters. A new step has no
  arguments, and a name that the pipeline didn't have.
- A revised pipeline is sound (3). Its other templates come from a cache, and that the cache matches
  what's stored is only tested.
- No other code writes a pipeline, except to delete it. This covers the two functions in
  src/access.stet that give out pipelines to write, so a third would need a claim of its own.
- The server starts no program (7). The limits in package.stet also deny that at run time.

**Proved of leaving:** it never rewrites a pipeline, and it only ever asks for the proposal to be
closed as declined.

**Proved of agreeing to an extraction:** it only ever asks for the proposal to be closed as applied,
and never as stale.

**Proved of deleting a proposal:** it takes none of the rows that src/access.stet gives out for
writing pipelines or templates (14).

**Proved for every input,** of the functions in src/core, whenever they return:
- The check on a pipeline passes it if it's sound and its steps' JSON is within 256 KiB, and refuses
  it otherwise.
- Merging runs gives a template, and for each run a use that fits it and expands back to that run. A
  setting is a parameter only if two of the runs differ in it (1, 2). References to the same output
  of each run's own nth step don't count as differing.
- The same holds when the runs that are left after a leaving are merged again.
- Extracting replaces all of a pipeline's proposed runs, or none. It's refused if one isn't there
  exactly, and succeeds if they all are and no two share a step's name.
- The check that an earlier agreement makes of one run passes just if it's there exactly.
- Dissolving leaves no use of that template in the pipeline.
- A revision needs 1 to 500 steps, each `was` in range and used once, each `inner` an earlier
  step's, and no new parameter. Steps like that are accepted as they were sent, and any others are
  refused. The limit of 1 MiB is a separate check.
- Leaving out the parameters that a pipeline has no arguments for, as the server does to save
  memory, doesn't change whether its uses fit or how they expand.
- Adding or deleting a template doesn't change the expanded steps of a pipeline that doesn't use it,
  or whether that pipeline is sound.

That a proposal's uses still fit its template when they're read back is checked on every call.

**Checked by the database at every commit,** and tested by statements that break the rules:
- An extraction is applied only if the owner of each run has agreed, its template is the one that
  was proposed, and each run has a use of it. A closed proposal stays closed (4).
- A proposal's template and its runs' arguments only change in an open extraction.
- A revision is applied only if none of its owners is waiting, the template becomes the one that was
  proposed, and each of its users is rewritten too (9). An open one is for the template's current
  version.
- Each update of a pipeline has one of four reasons:
  - It's marked as its owner's edit. The database doesn't know who's calling, so it trusts the mark.
    src/access.stet refuses a rewrite that sets it.
  - It brings in the template of an applied proposal that has a run there, and that owner's
    agreement (4). This would also let the template be put back after the owner had edited it out,
    which no route does.
  - It dissolves a template that is then gone.
  - It's for an applied revision, which the owner agreed to at the version that it replaces (8).
- Each update raises a pipeline's version by one, and keeps its owner (6).
- A template only changes as its revision is applied, and keeps its id, name and owner (9). It's
  never deleted while it's in use (5).
- The quotas on pipelines, templates, proposals and a template's users.

**Only tested:**
- Finding the counterparts, that a proposal holds what merging gave (2), and what the routes send.
- Who may do what (14), and that an edit of an old version is refused (6). An access test finds each
  route by itself and tries it as another member.
- Which runs an agreement checks, and that one that's refused changes nothing (13).
- That answers sent together end as they would in some order (12). The tests draw mixes of them for
  an extraction of up to twenty owners, and race a revision's in pairs.
- How long requests take beside each other: answers sent together, proposing beside edits, and edits
  and reads beside a long rewrite.
- Which runs and owners a leaving takes out, that none comes back (10), and that the others keep
  their answers (11). Once a run is out, the database's check of each update, above, keeps that
  proposal from rewriting its pipeline.
- That a revision leaves exactly the steps that were previewed (8), and who its owners are and which
  of them are waiting as pipelines change.
- That a revision's new step is named after its label, with the first number that's free, in the
  pipeline's order. Only the search for a free number is proved.
- That an owner can save an extracted or dissolved pipeline again, even one at the exact limits.
- That fair requests are accepted, and so that all of a good pipeline's templates are read, and that
  a revision is only said to break a pipeline if it would. Random histories of edits, proposals,
  revisions, previews, answers, leavings and deletions run on the server and on a plain model
  (src/model.tests), which are compared after each request.
- That an extraction, a revision, a leaving or a dissolving is done once and whole through races,
  crashes and lost replies. The gate tries a sample of the faults, and of the orders in a race.
- The limits on a proposal's runs and on a template's size, and that the routes keep a pipeline
  within 256 KiB.

The proofs say nothing of time or memory. The scripts in test/ run the built server on the largest
pipelines, proposals, templates, revisions and selections. Leaving one of the largest proposals
takes about a second. slow/full-catalog.sh dissolves a template in 1,000 of the largest pipelines,
which has taken about 15 seconds, and under 200 MB. slow/most-templates.sh
expands a pipeline that uses 500 of the largest templates, which takes a few seconds.
slow/full-revision.sh revises templates that have 1,000 users, which takes about a second if those
are small, and 15 to 35 seconds if they're the largest. slow/proposing_beside_edits.py searches 10,000
pipelines while one is being edited, which takes 3 to 5 seconds either way, and
slow/edits_beside_rewrites.py has twenty owners edit while 500 large pipelines are rewritten.
