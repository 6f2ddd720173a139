# Pipeline catalog

An HTTP service on Postgres that stores a team's build pipelines. Select a run of steps, and it finds
the nearly identical runs in the catalog, and proposes one template with their differences as
parameters. Once each owner agrees, the template replaces the runs. Deleting the template writes its
steps back into every user. Nothing is ever executed.

## Running it

It needs Postgres 14 or later. `stet build` writes the server to tmp/main.

    export ADMIN_TOKEN=$(openssl rand -hex 16)
    kit/bin/with-database tmp/main &    # on a development database, unless DATABASE_URL is set

It listens on 127.0.0.1:8080, or on `HOST` and `PORT`. The admin adds accounts and hands out tokens:

    api() { curl -s -H "Authorization: Bearer $1" -X "$2" "127.0.0.1:8080$3" ${4:+--json "$4"}; echo; }
    api $ADMIN_TOKEN POST /accounts '{"name": "ann", "role": "member"}'
    api $ADMIN_TOKEN POST /accounts '{"name": "bo", "role": "member"}'
    ANN=$(api $ADMIN_TOKEN POST /accounts/2/token | cut -d'"' -f4)
    BO=$(api $ADMIN_TOKEN POST /accounts/3/token | cut -d'"' -f4)

A step has a name, an action and settings. A setting is text, or an earlier step's output.

    api $ANN POST /pipelines '{"name": "web", "entries": [
      {"type": "step", "name": "fetch", "action": "git", "settings": {"depth": "1"}},
      {"type": "step", "name": "build", "action": "make",
       "settings": {"in": {"step": "fetch", "output": "tree"}, "target": "web"}}]}'
    api $BO POST /pipelines '{"name": "api", "entries": [
      {"type": "step", "name": "get", "action": "git", "settings": {"depth": "1"}},
      {"type": "step", "name": "compile", "action": "make",
       "settings": {"in": {"step": "get", "output": "tree"}, "target": "api"}}]}'

Ann selects her run, and both owners agree. Later she deletes the template.

    api $ANN POST /proposals '{"name": "fetch and build", "pipeline_id": 1,
      "first_step": "fetch", "last_step": "build"}'
    api $ANN POST /proposals/1/agree
    api $BO POST /proposals/1/agree
    api $BO GET /pipelines/2          # now one use of the template
    api $BO GET /pipelines/2/steps    # the same steps as before
    api $ANN DELETE /templates/1

A use has the pipeline's own name for each of the template's steps, and its arguments. An owner can
also write one by hand. Bo's was:

    {"type": "use", "template_id": 1, "steps": [
      {"name": "get", "arguments": {}}, {"name": "compile", "arguments": {"target": "api"}}]}

In a template, a setting is `{"fixed": value}`, `"parameter"`, or `{"inner": {"position", "output"}}`
for an output of one of the template's own steps, counting from 0.

## Routes

Anyone who's signed in can read everything.

| Route | Who | What it does |
|-|-|-|
| `POST /accounts`, `POST /accounts/:id/token` | Staff | Adds an account, or replaces its token |
| `GET /pipelines`, `GET /pipelines/:id` | | Lists pipelines, or shows one as it's written |
| `GET /pipelines/:id/steps` | | Shows its fully expanded steps |
| `POST /pipelines` | | Adds one, from `name` and `entries` |
| `PUT /pipelines/:id` | Its owner | Replaces those, given the `version` that was last read |
| `DELETE /pipelines/:id` | Its owner | Deletes it |
| `POST /proposals` | | Finds a run's counterparts and drafts their template. No pipeline changes yet. `max_differences` sets how many settings may differ, and `pipelines` lists the ids to search |
| `GET /proposals`, `GET /proposals/:id` | | Lists proposals (`?waiting_for_me=true`), or shows one's template, runs and answers |
| `POST /proposals/:id/agree` | Each run's owner | The last agreement replaces the runs |
| `POST /proposals/:id/decline` | Any run's owner | Ends the proposal |
| `DELETE /proposals/:id` | Its proposer | Withdraws it, or forgets a closed one |
| `GET /templates`, `GET /templates/:id` | | Lists templates, or shows one and its users |
| `DELETE /templates/:id` | Its proposer, or staff | Writes its steps back into every user |
| `GET /healthz` | No sign-in | Says that the server is up |

A list takes `limit`, and `after` from the last page's `next`. An error is `{"error", "code",
"field"}`, with the last two where they apply. A write that's sent again with the same
`idempotency-key` header isn't done twice, apart from replacing a token.

## What's proved, and what isn't

Proved for every input, of the functions in src/core, whenever they return:
- Putting a use in place of its run leaves the pipeline's expanded steps the same, and is refused
  only if those exact steps aren't there. Dissolving leaves them the same too, and leaves no use of
  that template behind.
- A merged template expands back to each of its runs, and has a parameter only where two of them
  differ.
- A pipeline passes the check only if its expanded steps have different names, and each reference
  points to an earlier one. Both rewrites keep that true.

Checked by the database at every commit, and tested: a proposal is marked as applied only if every
owner has agreed, a closed one stays closed, and a template is never changed, or deleted while it's
in use.

Only tested: finding the counterparts; that the routes call those functions, and store and send
their results; who may do what; and that an extraction or a dissolving is done once and whole through
races, crashes and lost replies. The limits in package.stet keep the server from running any program.

test/largest.py runs the built server on the largest pipelines and proposals. slow/full-catalog.sh
dissolves a template in 1,000 of the largest pipelines, which took 30 seconds and under 200 MB.
