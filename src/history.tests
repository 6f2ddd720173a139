// Sends a server a long, random series of requests. It expects the model's answer to each, and then
// that the whole catalog is the model's.
import json { Json }
import random
import server/scenarios { Reply, TestClient }
import ./core/entries { Entry, Use }
import ./core/steps { Name, Reference, Step, Value }
import ./core/templates { Binding, Template }
import ./drafts { Request }
import ./model { Catalog, Pipeline, Proposal, Run }

// `clients` has the admin, and then the members, in order of account id. `seen` has each kind of
// outcome so far.
type History {
  clients: List<TestClient>,
  rng: random.Rng,
  catalog: Catalog = Catalog {},
  past_templates: List<(Int, Template)> = [],
  seen: Set<Text> = Set(),
}

const admin_id = 1

// Returns the kinds of outcome that came up.
pub fn check_history(clients: List<TestClient>, seed: u32, length: Size) -> Set<Text> {
  var history = History { clients, rng: random.new(seed) }
  for _ in 0..length {
    history.take_step()
    history.compare()
  }

  history.seen
}

fn History.take_step(edit self) {
  if @catalog.pipelines.size < 4 { return @add_pipeline() }
  match @rng.below(40) {
    0..=9 => @edit_pipeline()
    10 => @delete_pipeline()
    11..=19 => @propose()
    20..=32 => @answer("agree")
    33 => @answer("decline")
    34 | 35 => @withdraw()
    else => @delete_template()
  }
}

fn History.compare(edit self) {
  reader = @clients[1]
  expect listed_ids(reader, "/pipelines") == @catalog.pipelines.keys().sorted()
  for id, pipeline in @catalog.pipelines {
    shown = reader.get("/pipelines/{id}")
    expect (shown.int_at("owner_id"), shown.int_at("version"))
      == (pipeline.owner_id, pipeline.version)
    written = json.decode<List<Entry>>(shown.json_at("entries"))
    expect written == pipeline.entries and @catalog.steps_if_valid(written) == pipeline.steps
    expect json.decode<List<Step>>(reader.get("/pipelines/{id}/steps").json_at("steps"))
      == pipeline.steps
  }

  expect listed_ids(reader, "/templates") == @catalog.templates.keys().sorted()
  for id, shared in @catalog.templates {
    shown = reader.get("/templates/{id}")
    expect json.decode<Template>(shown.json_at("template")) == shared.template
    expect json.decode<List<Int>>(shown.json_at("used_by")) == @catalog.users_of(id)
  }

  listed = reader.get("/proposals?limit=100")
  expect listed.int_at("items.size") == @catalog.proposals.size
  for at, id in @catalog.proposals.keys().sorted() {
    expect listed.text_at("items.{at}.status") == @catalog.proposals[id].status
  }

  if @catalog.templates.size >= 2 and @open_proposals().size >= 2 { @seen.add("several at once") }
}

fn listed_ids(reader: TestClient, path: Str) -> List<Int> {
  page = reader.get("{path}?limit=100")
  List.filled_by(page.int_at("items.size"), at => page.int_at("items.{at}.id"))
}

// Returns whether the request was meant to work.
fn History.expect_status(edit self, what: Str, reply: Reply, status: Int) -> Bool {
  expect (what, reply.status()) == (what, status)
  @seen.add("{what} {status}")
  status < 300
}

// ## Drawing
// There are few choices, so that runs often match, overlap and share names.

fn History.one_of<T: Copy>(edit self, choices: [T]) -> T { copy choices[@rng.below(choices.size)] }

fn History.is_rare(edit self) -> Bool { @rng.below(6) == 0 }

// Usually the one who may act, and sometimes anyone.
fn History.caller(edit self, rightful_id: Int) -> Int {
  if @is_rare() { 1 + @rng.below(@clients.size) } else { rightful_id }
}

fn History.client(self, account_id: Int) -> TestClient { copy @clients[account_id - 1] }

fn History.unused_name(edit self, used: [Name]) -> Name {
  loop {
    name: Name = "s{@rng.below(used.size + 3)}"
    if not used.has(name) { return name }
  }
}

fn History.draw_settings(edit self, names: [Name], earlier: [Name]) -> Map<Name, Value> {
  var settings = Map<Name, Value>()
  for name in names {
    if @is_rare() { continue }
    settings[name] = if name == "in" and not earlier.is_empty() {
      target = if @is_rare() { @one_of(earlier) } else { copy earlier[earlier.size - 1] }
      :reference(Reference { step: target, output: if @is_rare() { "log" } else { "out" } })
    } else {
      :text("{@rng.below(2)}")
    }
  }

  settings
}

fn History.draw_step(edit self, take name: Name, earlier: [Name]) -> Entry {
  action: Name = if @rng.below(3) == 0 { "git" } else { "make" }
  :step(Step { name, action, settings: @draw_settings(["in", "x"], earlier) })
}

// The template may have been deleted, and an argument may be for a setting that isn't a parameter.
fn History.draw_use(edit self, used: [Name], earlier: [Name]) -> Entry {
  (template_id, template) = @one_of(copy @past_templates.last_items(3))
  var names = copy used, bindings = List<Binding>()
  for step in template.steps {
    name = @unused_name(names)
    names.push(name)
    parameters = step.settings.filter((_, slot) => slot is :parameter or @is_rare()).keys()
    bindings.push(Binding { name, arguments: @draw_settings(parameters, earlier) })
  }

  :use(Use { template_id, steps: bindings })
}

fn step_names(written: [Entry]) -> List<Name> {
  written.flat_map(entry => match entry {
    :step(step) => [copy step.name]
    :use(use) => use.steps.map(binding => copy binding.name)
  })
}

// The result isn't always valid.
fn History.draw_edit(edit self, take written: List<Entry>) -> List<Entry> {
  at = @rng.below(written.size + 1)
  (used, earlier) = (step_names(written), step_names(written[..at]))
  match @rng.below(8) {
    0 if at < written.size => _ = written.remove(at)
    1 if at + 1 < written.size => written.swap(at, at + 1)
    2 | 3 if at < written.size => written[at] = @draw_step(used[earlier.size], earlier)
    4 | 5 if not @past_templates.is_empty() => written.insert(at, @draw_use(used, earlier))
    6 => {}  // It's saved again as it stands.
    else => written.insert(at, @draw_step(@unused_name(used), earlier))
  }

  written
}

// ## Pipelines

fn History.add_pipeline(edit self) {
  var written = List<Entry>()
  for _ in 0..8 {
    earlier = step_names(written)
    written.push(@draw_step(@unused_name(earlier), earlier))
  }

  owner_id = 2 + @rng.below(@clients.size - 1)
  body = json.object().text("name", "new {@rng.below(1 << 40)}").put("entries", written)
  id = @client(owner_id).post("/pipelines", body.finish()).int_at("id")
  expanded = @catalog.steps_if_valid(written) else panic("each step refers to an earlier one")
  @catalog.pipelines[id] = Pipeline { owner_id, version: 1, entries: written, steps: expanded }
}

fn History.edit_pipeline(edit self) {
  id = @one_of(@catalog.pipelines.keys())
  was = copy @catalog.pipelines[id]
  (caller, written) = (@caller(was.owner_id), @draw_edit(was.entries))
  version = if @is_rare() { was.version + @one_of([-1, 1]) } else { was.version }
  body = json.object().int("version", version).text("name", "p{id}").put("entries", written)
  reply = @client(caller).put("/pipelines/{id}", body.finish())

  expanded = @catalog.steps_if_valid(written)
  status = if caller != was.owner_id {
    403
  } else if version != was.version {
    409
  } else if expanded is none {
    400
  } else {
    200
  }

  if @expect_status("edit", reply, status) and expanded is some(now) {
    @catalog.pipelines[id] = Pipeline { ..was, version: version + 1, entries: written, steps: now }
  }
}

fn History.delete_pipeline(edit self) {
  id = @one_of(@catalog.pipelines.keys())
  owner_id = @catalog.pipelines[id].owner_id
  caller = @caller(owner_id)
  reply = @client(caller).delete("/pipelines/{id}")
  if @expect_status("delete", reply, if caller == owner_id { 204 } else { 403 }) {
    _ = @catalog.pipelines.swap_remove(id)
  }
}

// ## Proposals and templates

data ShownRun is Json { steps: List<Binding> }

fn History.propose(edit self) {
  pipeline_id = @one_of(@catalog.pipelines.keys())
  written = copy @catalog.pipelines[pipeline_id].entries
  if written.is_empty() { return }
  start = @rng.below(written.size)
  size = min(1 + @rng.below(3), written.size - start)
  names = step_names(written[start..start + size])
  limit: Size? = if @rng.below(2) == 0 { none } else { @rng.below(2) }
  request = Request {
    name: "shared",
    pipeline_id,
    first_step: names[0],
    last_step: names[names.size - 1],
    max_differences: limit,
  }

  proposer_id = 1 + @rng.below(@clients.size)
  reply = @client(proposer_id).post("/proposals", json.encode(request))

  selected = model.run_at(written, start, size) else {
    _ = @expect_status("propose", reply, 400)
    return
  }

  runs = @catalog.runs_like(Run { pipeline_id, steps: selected }, start, limit)
  if not @expect_status("propose", reply, if runs.size > 1 { 201 } else { 409 }) { return }
  proposal = Proposal {
    proposer_id,
    template: json.decode<Template>(reply.json_at("template")),
    runs,
    bindings: List.filled_by(
      reply.int_at("runs.size"),
      i => json.decode<ShownRun>(reply.json_at("runs.{i}")).steps,
    ),
    answers: Map.of(runs, run => (@catalog.pipelines[run.pipeline_id].owner_id, "waiting")),
  }

  check_draft(proposal)
  @catalog.proposals[reply.int_at("id")] = proposal
}

// The template gives each run back, and has a parameter just where two of them differ.
fn check_draft(proposal: Proposal) {
  runs = proposal.runs.map(run => copy run.steps)
  expect proposal.bindings.map(bindings => model.fill_in(proposal.template, bindings)) == runs
  for at, step in proposal.template.steps {
    for setting, slot in step.settings {
      expect (slot is :parameter)
        == runs.any(a => runs.any(b => model.is_difference(a, b, at, setting)))
    }
  }
}

fn History.open_proposals(self) -> List<Int> {
  @catalog.proposals.filter((_, proposal) => proposal.status == "open").keys()
}

fn History.answer(edit self, verb: Str) {
  ids = if @is_rare() { @catalog.proposals.keys() } else { @open_proposals() }
  if ids.is_empty() { return @propose() }
  id = @one_of(ids)
  var proposal = copy @catalog.proposals[id]
  waiting = proposal.answers.filter((_, answer) => answer == "waiting").keys()
  caller = @caller(
    @one_of(if waiting.is_empty() or @is_rare() { proposal.answers.keys() } else { waiting })
  )
  reply = @client(caller).post("/proposals/{id}/{verb}", "")
  if not proposal.answers.has(caller) or proposal.status != "open" {
    _ = @expect_status("answer", reply, if proposal.answers.has(caller) { 409 } else { 403 })
    return
  }

  proposal.answers[caller] = "{verb}d"
  if verb == "decline" {
    proposal.status = "declined"
  } else if proposal.answers.all((_, answer) => answer == "agreed") {
    proposal.status = if @catalog.is_stale(proposal) { "stale" } else { "applied" }
  }

  _ = @expect_status(proposal.status, reply, if proposal.status == "stale" { 409 } else { 200 })
  if proposal.status == "applied" {
    @catalog.apply(proposal, reply.int_at("template_id"))
    @past_templates.push((reply.int_at("template_id"), copy proposal.template))
  }

  @catalog.proposals[id] = proposal
}

fn History.withdraw(edit self) {
  if @catalog.proposals.is_empty() { return @propose() }
  id = @one_of(@catalog.proposals.keys())
  proposer_id = @catalog.proposals[id].proposer_id
  caller = @one_of([proposer_id] + @catalog.proposals[id].answers.keys())
  reply = @client(caller).delete("/proposals/{id}")
  if @expect_status("withdraw", reply, if caller == proposer_id { 204 } else { 403 }) {
    _ = @catalog.proposals.swap_remove(id)
  }
}

fn History.delete_template(edit self) {
  if @catalog.templates.is_empty() { return @answer("agree") }
  id = @one_of(@catalog.templates.keys())
  owner_id = @catalog.templates[id].owner_id
  caller = @caller(owner_id)
  reply = @client(caller).delete("/templates/{id}")
  if @expect_status("dissolve", reply, if [owner_id, admin_id].has(caller) { 204 } else { 403 }) {
    @catalog.dissolve(id)
  }
}
