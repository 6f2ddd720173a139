// Sends a server a long, random series of requests. It expects the model's answer to each, and then
// that the whole catalog is the model's.
import json { Json }
import random
import server/scenarios { Reply, TestClient }
import ./core/entries { Entry, Use }
import ./core/revising { ProposedStep }
import ./core/steps { Name, Reference, Step, Value }
import ./core/templates { Binding, InnerReference, Slot, Template }
import ./drafts { Request }
import ./model { Catalog, Pipeline, Proposal, Revision, Run }
import ./scenes/helpers/requests { changed_pipeline, listed_ids, shown_answers }

// `clients` has the admin, and then the members, in order of account id. `seen` has each kind of
// outcome so far.
type History {
  clients: List<TestClient>,
  rng: random.Rng,
  catalog: Catalog = Catalog {},
  past_templates: List<(Int, Template)> = [],
  seen: Set<Text> = Set(),
}

const admin_id = 1

// Returns the kinds of outcome that came up.
pub fn check_history(clients: List<TestClient>, seed: u32, length: Size) -> Set<Text> {
  var history = History { clients, rng: random.new(seed) }
  for _ in 0..length {
    history.take_step()
    history.catalog.recount_owners()
    history.compare()
  }

  history.seen
}

fn History.take_step(edit self) {
  if @catalog.pipelines.size < 4 { return @add_pipeline() }
  if @catalog.revisions.size > 4 { return @delete_revision() }  // Each is read after every step.
  match @rng.below(66) {
    0..=9 => @edit_pipeline()
    10 => @delete_pipeline()
    11..=19 => @propose()
    20..=32 => @answer("agree")
    33 => @answer("decline")
    34 | 35 => @delete_extraction()
    36..=39 => @delete_template()
    40..=45 => @propose_revision()
    46..=48 => @preview()
    49..=57 => @answer_revision("agree")
    58 => @answer_revision("decline")
    59 => @delete_revision()
    60..=64 => @answer("leave")
    else => @answer_revision("leave")
  }
}

fn History.compare(edit self) {
  reader = @clients[1]
  expect listed_ids(reader, "/pipelines?limit=100") == @catalog.pipelines.keys().sorted()
  for id, pipeline in @catalog.pipelines {
    shown = reader.get("/pipelines/{id}")
    expect (shown.int_at("owner_id"), shown.int_at("version"))
      == (pipeline.owner_id, pipeline.version)
    written = json.decode<List<Entry>>(shown.json_at("entries"))
    expect written == pipeline.entries and @catalog.steps_if_valid(written) == pipeline.steps
    expect json.decode<List<Step>>(reader.get("/pipelines/{id}/steps").json_at("steps"))
      == pipeline.steps
  }

  expect listed_ids(reader, "/templates?limit=100") == @catalog.templates.keys().sorted()
  for id, shared in @catalog.templates {
    shown = reader.get("/templates/{id}")
    expect json.decode<Template>(shown.json_at("template")) == shared.template
    expect (shown.int_at("owner_id"), shown.int_at("version")) == (shared.owner_id, shared.version)
    expect json.decode<List<Int>>(shown.json_at("used_by")) == @catalog.users_of(id)
  }

  listed = reader.get("/proposals?limit=100")
  statuses = @catalog.proposals.map((id, proposal) => (id, copy proposal.status))
    + @catalog.revisions.map((id, revision) => (id, copy revision.status))
  expect listed.int_at("items.size") == statuses.size
  for at, (_, status) in statuses.sorted() { expect listed.text_at("items.{at}.status") == status }

  for id, revision in @catalog.revisions {
    expect shown_answers(reader.get("/proposals/{id}")) == revision.answers
    if revision.status == "stale" { @seen.add("stale revision") }
  }

  if @catalog.templates.size >= 2 and @open_proposals().size >= 2 { @seen.add("several at once") }
}

// Returns whether the request was meant to work.
fn History.expect_status(edit self, what: Str, reply: Reply, status: Int) -> Bool {
  expect (what, reply.status()) == (what, status)
  @seen.add("{what} {status}")
  status < 300
}

// ## Drawing
// There are few choices, so that runs often match, overlap and share names.

fn History.one_of<T: Copy>(edit self, choices: [T]) -> T { copy choices[@rng.below(choices.size)] }

fn History.is_rare(edit self) -> Bool { @rng.below(6) == 0 }

// Usually the one who may act, and sometimes anyone.
fn History.caller(edit self, rightful_id: Int) -> Int {
  if @is_rare() { 1 + @rng.below(@clients.size) } else { rightful_id }
}

fn History.client(self, account_id: Int) -> TestClient { copy @clients[account_id - 1] }

fn History.unused_name(edit self, used: [Name]) -> Name {
  loop {
    name: Name = "s{@rng.below(used.size + 3)}"
    if not used.has(name) { return name }
  }
}

fn History.draw_settings(edit self, names: [Name], earlier: [Name]) -> Map<Name, Value> {
  var settings = Map<Name, Value>()
  for name in names {
    if @is_rare() { continue }
    settings[name] = if name == "in" and not earlier.is_empty() {
      target = if @is_rare() { @one_of(earlier) } else { copy earlier[earlier.size - 1] }
      :reference(Reference { step: target, output: if @is_rare() { "log" } else { "out" } })
    } else {
      :text("{@rng.below(2)}")
    }
  }

  settings
}

fn History.draw_step(edit self, take name: Name, earlier: [Name]) -> Entry {
  action: Name = if @rng.below(3) == 0 { "git" } else { "make" }
  :step(Step { name, action, settings: @draw_settings(["in", "x"], earlier) })
}

// The template may have been deleted, and an argument may be for a setting that isn't a parameter.
fn History.draw_use(edit self, used: [Name], earlier: [Name]) -> Entry {
  (template_id, template) = @one_of(copy @past_templates.last_items(3))
  var names = copy used, bindings = List<Binding>()
  for step in template.steps {
    name = @unused_name(names)
    names.push(name)
    parameters = step.settings.filter((_, slot) => slot is :parameter or @is_rare()).keys()
    bindings.push(Binding { name, arguments: @draw_settings(parameters, earlier) })
  }

  :use(Use { template_id, steps: bindings })
}

fn step_names(written: [Entry]) -> List<Name> {
  written.flat_map(entry => match entry {
    :step(step) => [copy step.name]
    :use(use) => use.steps.map(binding => copy binding.name)
  })
}

// The result isn't always valid.
fn History.draw_edit(edit self, take written: List<Entry>) -> List<Entry> {
  at = @rng.below(written.size + 1)
  (used, earlier) = (step_names(written), step_names(written[..at]))
  match @rng.below(8) {
    0 if at < written.size => _ = written.remove(at)
    1 if at + 1 < written.size => written.swap(at, at + 1)
    2 | 3 if at < written.size => written[at] = @draw_step(used[earlier.size], earlier)
    4 | 5 if not @past_templates.is_empty() => written.insert(at, @draw_use(used, earlier))
    6 => {}  // It's saved again as it stands.
    else => written.insert(at, @draw_step(@unused_name(used), earlier))
  }

  written
}

// ## Pipelines

fn History.add_pipeline(edit self) {
  var written = List<Entry>()
  for _ in 0..8 {
    earlier = step_names(written)
    written.push(@draw_step(@unused_name(earlier), earlier))
  }

  owner_id = 2 + @rng.below(@clients.size - 1)
  body = json.object().text("name", "new {@rng.below(1 << 40)}").put("entries", written)
  id = @client(owner_id).post("/pipelines", body.finish()).int_at("id")
  expanded = @catalog.steps_if_valid(written) else panic("each step refers to an earlier one")
  @catalog.pipelines[id] = Pipeline { owner_id, version: 1, entries: written, steps: expanded }
}

fn History.edit_pipeline(edit self) {
  id = @one_of(@catalog.pipelines.keys())
  was = copy @catalog.pipelines[id]
  (caller, written) = (@caller(was.owner_id), @draw_edit(was.entries))
  version = if @is_rare() { was.version + @one_of([-1, 1]) } else { was.version }
  body = json.object().int("version", version).text("name", "p{id}").put("entries", written)
  reply = @client(caller).put("/pipelines/{id}", body.finish())

  expanded = @catalog.steps_if_valid(written)
  status = if caller != was.owner_id {
    403
  } else if version != was.version {
    409
  } else if expanded is none {
    400
  } else {
    200
  }

  if @expect_status("edit", reply, status) and expanded is some(now) {
    @catalog.pipelines[id] = Pipeline { ..was, version: version + 1, entries: written, steps: now }
  }
}

fn History.delete_pipeline(edit self) {
  id = @one_of(@catalog.pipelines.keys())
  owner_id = @catalog.pipelines[id].owner_id
  caller = @caller(owner_id)
  reply = @client(caller).delete("/pipelines/{id}")
  if @expect_status("delete", reply, if caller == owner_id { 204 } else { 403 }) {
    _ = @catalog.pipelines.swap_remove(id)
  }
}

// ## Proposals and templates

data ShownRun is Json { pipeline_id: Int, steps: List<Binding> }

fn shown_runs(proposal: Reply) -> List<ShownRun> {
  json.decode<List<ShownRun>>(proposal.json_at("runs"))
}

fn History.propose(edit self) {
  pipeline_id = @one_of(@catalog.pipelines.keys())
  written = copy @catalog.pipelines[pipeline_id].entries
  if written.is_empty() { return }
  start = @rng.below(written.size)
  size = min(1 + @rng.below(3), written.size - start)
  names = step_names(written[start..start + size])
  limit: Size? = if @rng.below(2) == 0 { none } else { @rng.below(2) }
  request = Request {
    name: "shared",
    pipeline_id,
    first_step: names[0],
    last_step: names[names.size - 1],
    max_differences: limit,
  }

  proposer_id = 1 + @rng.below(@clients.size)
  reply = @client(proposer_id).post("/proposals", json.encode(request))

  selected = model.run_at(written, start, size) else {
    _ = @expect_status("propose", reply, 400)
    return
  }

  runs = @catalog.runs_like(Run { pipeline_id, steps: selected }, start, limit)
  if not @expect_status("propose", reply, if runs.size > 1 { 201 } else { 409 }) { return }
  proposal = Proposal {
    proposer_id,
    template: json.decode<Template>(reply.json_at("template")),
    runs,
    bindings: shown_runs(reply).map(run => copy run.steps),
    answers: Map.of(runs, run => (@catalog.pipelines[run.pipeline_id].owner_id, "waiting")),
  }

  check_draft(proposal)
  @catalog.proposals[reply.int_at("id")] = proposal
}

// The template gives each run back, and has a parameter just where two of them differ.
fn check_draft(proposal: Proposal) {
  runs = proposal.runs.map(run => copy run.steps)
  expect proposal.bindings.map(bindings => model.fill_in(proposal.template, bindings)) == runs
  for at, step in proposal.template.steps {
    for setting, slot in step.settings {
      expect (slot is :parameter)
        == runs.any(a => runs.any(b => model.is_difference(a, b, at, setting)))
    }
  }
}

fn History.open_proposals(self) -> List<Int> {
  @catalog.proposals.filter((_, proposal) => proposal.status == "open").keys()
}

fn History.next_to_answer(edit self, answers: Map<Int, Text>) -> Int {
  waiting = answers.filter((_, answer) => answer == "waiting").keys()
  @caller(@one_of(if waiting.is_empty() or @is_rare() { answers.keys() } else { waiting }))
}

fn History.answer(edit self, verb: Str) {
  ids = if @is_rare() { @catalog.proposals.keys() } else { @open_proposals() }
  if ids.is_empty() { return @propose() }
  id = @one_of(ids)
  var proposal = copy @catalog.proposals[id]
  caller = @next_to_answer(proposal.answers)
  reply = @client(caller).post("/proposals/{id}/{verb}", "")
  if not proposal.answers.has(caller) or proposal.status != "open" {
    _ = @expect_status("answer", reply, if proposal.answers.has(caller) { 409 } else { 403 })
    return
  }

  if verb == "leave" { return @check_leaving(id, caller, reply) }

  changed = @catalog.changed_runs(proposal, caller)
  if verb == "agree" and not changed.is_empty() {
    named = changed_pipeline(reply)
    expect changed.has(named)
    expect shown_answers(@clients[1].get("/proposals/{id}")) == proposal.answers
    is_own = @catalog.pipelines.get(named)?.owner_id == caller
    @seen.add(if is_own { "own run changed" } else { "other run changed" })
    return
  }

  proposal.answers[caller] = "{verb}d"
  if verb == "decline" {
    proposal.status = "declined"
  } else if proposal.answers.all((_, answer) => answer == "agreed") {
    proposal.status = "applied"
  }

  _ = @expect_status(proposal.status, reply, 200)
  if proposal.status == "applied" {
    @catalog.apply(proposal, reply.int_at("template_id"))
    @past_templates.push((reply.int_at("template_id"), copy proposal.template))
  }

  @catalog.proposals[id] = proposal
}

fn History.check_leaving(edit self, id: Int, caller: Int, reply: Reply) {
  before = copy @catalog.proposals[id]
  var after = @catalog.after_leaving(before, caller)
  _ = @expect_status("left {after.status}", reply, 200)
  expect reply.text_at("status") == after.status and shown_answers(reply) == after.answers
  expect shown_runs(reply).map(run => run.pipeline_id) == after.runs.map(run => run.pipeline_id)

  after.template = json.decode<Template>(reply.json_at("template"))
  after.bindings = shown_runs(reply).map(run => copy run.steps)
  check_draft(after)
  if count_parameters(after.template) < count_parameters(before.template) {
    @seen.add("left fewer parameters")
  }

  @catalog.proposals[id] = after
}

fn count_parameters(template: Template) -> Int {
  template.steps.sum(step => step.settings.count((_, slot) => slot is :parameter))
}

fn History.delete_extraction(edit self) {
  if @catalog.proposals.is_empty() { return @propose() }
  id = @one_of(@catalog.proposals.keys())
  if @is_proposal_deleted(id, @catalog.proposals[id].proposer_id) {
    _ = @catalog.proposals.swap_remove(id)
  }
}

// Has anyone try to delete the proposal.
fn History.is_proposal_deleted(edit self, id: Int, proposer_id: Int) -> Bool {
  caller = 1 + @rng.below(@clients.size)
  reply = @client(caller).delete("/proposals/{id}")
  what = if caller == admin_id and caller != proposer_id {
    "staff delete proposal"
  } else {
    "delete proposal"
  }

  @expect_status(what, reply, if [proposer_id, admin_id].has(caller) { 204 } else { 403 })
}

fn History.delete_template(edit self) {
  if @catalog.templates.is_empty() { return @answer("agree") }
  id = @one_of(@catalog.templates.keys())
  owner_id = @catalog.templates[id].owner_id
  caller = @caller(owner_id)
  reply = @client(caller).delete("/templates/{id}")
  if @expect_status("dissolve", reply, if [owner_id, admin_id].has(caller) { 204 } else { 403 }) {
    @catalog.dissolve(id)
  }
}

// ## Revisions

// The labels are like the pipelines' names for their steps, so that new steps often need a number.
// The result isn't always valid.
fn History.draw_revision(edit self, current: Template) -> List<ProposedStep> {
  var positions = List<Int?>()
  for was in 0..current.steps.size {
    if not @is_rare() { positions.push(was) }
  }

  for _ in 0..@rng.below(3) { positions.insert(@rng.below(positions.size + 1), none) }
  if @is_rare() { positions.reverse() }
  if @is_rare() { positions.push(@rng.below(current.steps.size + 2) - 1) }

  List.filled_by(positions.size, at => {
    kept = if positions[at] is some(was) { current.steps.get(was) } else { none }
    var settings = copy kept?.settings else Map()
    if @rng.below(2) == 0 { settings[@one_of<Name>(["in", "x"])] = @draw_slot(at) }
    ProposedStep { was: positions[at], name: "s{@rng.below(3)}", action: "make", settings }
  })
}

fn History.draw_slot(edit self, at: Int) -> Slot {
  match @rng.below(8) {
    0 => :parameter
    1 => :fixed(:reference(Reference { step: "s{@rng.below(3)}", output: "out" }))
    2 | 3 => :inner(InnerReference { position: at - 1, output: "out" })
    else => :fixed(:text("{@rng.below(2)}"))
  }
}

fn History.propose_revision(edit self) {
  if @catalog.templates.is_empty() { return @answer("agree") }
  template_id = @one_of(@catalog.templates.keys())
  shared = copy @catalog.templates[template_id]
  (proposer_id, proposed) = (1 + @rng.below(@clients.size), @draw_revision(shared.template))
  version = if @is_rare() { shared.version - 1 } else { shared.version }
  body = json.object().text("name", "revised").int("version", version).put("steps", proposed)
  reply = @client(proposer_id).post("/templates/{template_id}/revisions", body.finish())

  flaws = model.flaws(shared.template, proposed)
  status = if version != shared.version { 409 } else if flaws.is_empty() { 201 } else { 400 }
  if @expect_status("revise", reply, status) {
    expect json.decode<List<ProposedStep>>(reply.json_at("steps")) == proposed
    @catalog.revisions[reply.int_at("id")] = Revision { proposer_id, template_id, steps: proposed }
  } else if status == 400 {
    expect flaws.has(reply.text_at("code"))
  }
}

fn History.draw_revision_id(edit self) -> Int? {
  ids = if @is_rare() { @catalog.revisions.keys() } else { @catalog.open_revisions() }
  if ids.is_empty() { none } else { @one_of(ids) }
}

fn History.preview(edit self) {
  id = @draw_revision_id() else return @propose_revision()
  for pipeline_id in @catalog.pipelines.keys() {
    reply = @clients[1].get("/pipelines/{pipeline_id}/steps?proposal={id}")
    if @catalog.revisions[id].status != "open" {
      _ = @expect_status("closed preview", reply, 409)
      expect reply.text_at("code") == "closed"
    } else if @catalog.revised(pipeline_id, @catalog.revisions[id]) is some(pipeline) {
      _ = @expect_status("preview", reply, 200)
      expect json.decode<List<Step>>(reply.json_at("steps")) == pipeline.steps
    } else {
      _ = @expect_status("preview", reply, 409)
      expect reply.text_at("code") == "breaks_pipeline"
    }
  }
}

fn History.answer_revision(edit self, verb: Str) {
  id = @draw_revision_id() else return @propose_revision()
  var revision = copy @catalog.revisions[id]
  caller = @next_to_answer(revision.answers)
  reply = @client(caller).post("/proposals/{id}/{verb}", "")
  if not revision.answers.has(caller) or revision.status != "open" {
    _ = @expect_status(
      "revision answer",
      reply,
      if revision.answers.has(caller) { 409 } else { 403 },
    )
    return
  }

  if verb == "leave" {
    _ = @expect_status("revision left", reply, 409)
    expect reply.text_at("code") == "is_revision"
    return
  }

  own = @catalog.users_of(revision.template_id)
    .filter(user => @catalog.pipelines[user].owner_id == caller)
  if verb == "agree" and own.any(user => @catalog.revised(user, revision) is none) {
    _ = @expect_status("breaks", reply, 409)
    expect reply.text_at("code") == "breaks_pipeline"
    return
  }

  revision.answers[caller] = "{verb}d"
  for user in own { revision.covered[user] = @catalog.pipelines[user].version }
  if verb == "decline" {
    revision.status = "declined"
  } else if revision.answers.all((_, answer) => answer == "agreed") {
    revision.status = "applied"
    @catalog.revise(revision)
    @past_templates.push(
      (revision.template_id, copy @catalog.templates[revision.template_id].template)
    )
  }

  _ = @expect_status("revision {revision.status}", reply, 200)
  @catalog.revisions[id] = revision
}

fn History.delete_revision(edit self) {
  if @catalog.revisions.is_empty() { return @propose_revision() }
  id = @one_of(@catalog.revisions.keys())
  if @is_proposal_deleted(id, @catalog.revisions[id].proposer_id) {
    _ = @catalog.revisions.swap_remove(id)
  }
}
