// A slow, plain catalog, written from SPEC.md and NOTES.md. It shares the server's types, and none
// of its functions. history.tests compares the two.
import ./core/entries { Entry, Use }
import ./core/revising { ProposedStep }
import ./core/steps { Name, Reference, Step, Value }
import ./core/templates { Binding, Template, TemplateStep }

// Only an owner's edit or a revision sets `steps`, so another rewrite that changed them would be
// seen.
pub data Pipeline { owner_id: Int, version: Int, entries: List<Entry>, steps: List<Step> }

pub data Run { pipeline_id: Int, steps: List<Step> }

// `bindings` has an item for each run, and `answers` is by owner.
pub data Proposal {
  proposer_id: Int,
  template: Template,
  runs: List<Run>,
  bindings: List<List<Binding>>,
  answers: Map<Int, Text>,
  status: Text = "open",
}

// `covered` has each pipeline's version when its owner last agreed.
pub data Revision {
  proposer_id: Int,
  template_id: Int,
  steps: List<ProposedStep>,
  answers: Map<Int, Text> = Map(),
  covered: Map<Int, Int> = Map(),
  status: Text = "open",
}

pub data Shared { owner_id: Int, template: Template, version: Int = 1 }

pub data Catalog {
  pipelines: Map<Int, Pipeline> = Map(),
  proposals: Map<Int, Proposal> = Map(),
  revisions: Map<Int, Revision> = Map(),
  templates: Map<Int, Shared> = Map(),
}

// ## Editing

pub fn fill_in(template: Template, bindings: [Binding]) -> List<Step> {
  List.filled_by(bindings.size, at => {
    var settings = copy bindings[at].arguments
    for setting, slot in template.steps[at].settings {
      if slot is :fixed(value) { settings[setting] = copy value }
      if slot is :inner(inner) {
        target = Reference { step: bindings[inner.position].name, output: inner.output }
        settings[setting] = :reference(target)
      }
    }

    Step { name: bindings[at].name, action: template.steps[at].action, settings }
  })
}

// Returns none if an owner may not save these entries.
pub fn Catalog.steps_if_valid(self, written: [Entry]) -> List<Step>? {
  var all = List<Step>()
  for entry in written {
    match entry {
      :step(step) => all.push(step)
      :use(use) => {
        template = (try @templates.get(use.template_id)).template
        if use.steps.size != template.steps.size { return none }
        for at, binding in use.steps {
          for setting, _ in binding.arguments {
            if template.steps[at].settings.get(setting) is not some(:parameter) { return none }
          }
        }

        all.append(fill_in(template, use.steps))
      }
    }
  }

  for at, step in all {
    earlier = all[..at].map(one => copy one.name)
    if earlier.has(step.name) { return none }
    for _, value in step.settings {
      if value is :reference(reference) and not earlier.has(reference.step) { return none }
    }
  }

  all
}

// ## Proposing

// Returns none unless those entries are all there, and are plain steps.
pub fn run_at(written: [Entry], start: Int, size: Int) -> List<Step>? {
  var run = List<Step>()
  for at in start..start + size {
    :step(step) = try written.get(at) else return none
    run.push(step)
  }

  run
}

pub fn setting_names(runs: [List<Step>], at: Int) -> List<Name> {
  Set.of(runs.flat_map(run => run[at].settings.keys())).keys()
}

pub fn is_difference(ours: [Step], theirs: [Step], at: Int, setting: Name) -> Bool {
  (our_value, their_value) = (ours[at].settings.get(setting), theirs[at].settings.get(setting))
  if our_value is some(:reference(our)) and their_value is some(:reference(their)) {
    for n in 0..ours.size {
      if (ours[n].name, theirs[n].name, our.output) == (our.step, their.step, their.output) {
        return false
      }
    }
  }

  our_value != their_value
}

fn count_differences(ours: List<Step>, theirs: List<Step>) -> Int {
  var count = 0
  for at in 0..ours.size {
    count += setting_names([ours, theirs], at).count(name => is_difference(ours, theirs, at, name))
  }

  count
}

// The selected run, and then its counterparts in the catalog's order.
pub fn Catalog.runs_like(self, selected: Run, selected_at: Int, limit: Int?) -> List<Run> {
  size = selected.steps.size
  most = limit else (selected.steps.sum(step => step.settings.size) + 1) / 2
  var runs: List<Run> = [selected]
  for id in @pipelines.keys().sorted() {
    written = @pipelines[id].entries
    var taken: List<Int> = if id == selected.pipeline_id { [selected_at] } else { [] }
    var found = List<(Int, Run)>()
    for differences in 0..=most {
      for start in 0..written.size {
        other = run_at(written, start, size) else continue
        if other.map(step => copy step.action) == selected.steps.map(step => copy step.action)
            and count_differences(selected.steps, other) == differences
            and taken.all(at => at + size <= start or start + size <= at) {
          taken.push(start)
          found.push((start, Run { pipeline_id: id, steps: other }))
        }
      }
    }

    for (_, run) in found.sorted_by(((start, _)) => start) { runs.push(run) }
  }

  runs
}

// ## Leaving

// The proposal once this owner has left. Its template and bindings are for the caller to replace.
pub fn Catalog.after_leaving(self, take proposal: Proposal, owner_id: Int) -> Proposal {
  var runs = List<Run>(), answers = Map<Int, Text>()
  for run in proposal.runs {
    pipeline = @pipelines.get(run.pipeline_id) else continue
    if pipeline.owner_id == owner_id { continue }
    runs.push(run)
    answers[pipeline.owner_id] = copy proposal.answers[pipeline.owner_id]
  }

  if runs.size >= 2 { return Proposal { ..proposal, runs, answers } }
  proposal.answers[owner_id] = "declined"
  Proposal { ..proposal, status: "declined" }
}

// ## Rewriting

fn Catalog.start_of(self, run: Run) -> Int? {
  written = (try @pipelines.get(run.pipeline_id)).entries
  for start in 0..written.size {
    if run_at(written, start, run.steps.size) == run.steps { return start }
  }

  none
}

// The pipelines whose runs stand in the way of this owner's agreement.
pub fn Catalog.changed_runs(self, proposal: Proposal, owner_id: Int) -> List<Int> {
  would_apply = proposal.answers.all((id, answer) => id == owner_id or answer == "agreed")
  proposal.runs
    .filter(run => @start_of(run) is none)
    .map(run => run.pipeline_id)
    .filter(id => would_apply or @pipelines.get(id)?.owner_id == owner_id)
}

pub fn Catalog.apply(edit self, proposal: Proposal, template_id: Int) {
  @templates[template_id] = Shared { owner_id: proposal.proposer_id, template: proposal.template }
  for i, run in proposal.runs {
    start = @start_of(run) else panic("two runs overlap")
    edit written = @pipelines[run.pipeline_id].entries
    written.remove_range(start, start + run.steps.size)
    written.insert(start, :use(Use { template_id, steps: proposal.bindings[i] }))
  }

  for id in @users_of(template_id) { @pipelines[id].version += 1 }
}

pub fn Catalog.users_of(self, template_id: Int) -> List<Int> {
  @pipelines.keys().sorted().filter(id => {
    @pipelines[id].entries.any(entry => entry is :use(use) and use.template_id == template_id)
  })
}

pub fn Catalog.dissolve(edit self, template_id: Int) {
  for id in @users_of(template_id) {
    edit pipeline = @pipelines[id]
    pipeline.version += 1
    pipeline.entries = pipeline.entries.flat_map(entry => {
      :use(use) = entry else return [copy entry]
      if use.template_id != template_id { return [copy entry] }
      pipeline.steps
        .filter(step => use.steps.any(binding => binding.name == step.name))
        .map(step => Entry.step(step))
    })
  }

  _ = @templates.swap_remove(template_id)
  @close_revisions(template_id)
}

// ## Revising

// The code of each refusal that these steps call for.
pub fn flaws(current: Template, proposed: [ProposedStep]) -> List<Text> {
  var codes: List<Text> = if proposed.is_empty() { ["no_steps"] } else { [] }
  for at, step in proposed {
    kept = if step.was is some(was) { current.steps.get(was) } else { none }
    if step.was is not none and (kept is none or proposed.count(one => one.was == step.was) > 1) {
      codes.push("bad_was")
    }

    for setting, slot in step.settings {
      if slot is :inner(inner) and (inner.position < 0 or inner.position >= at) {
        codes.push("no_earlier_step")
      }

      if slot is :parameter
          and not (kept is some(before) and before.settings.get(setting) == slot) {
        codes.push("new_parameter")
      }
    }
  }

  codes
}

fn Revision.template(self) -> Template {
  Template {
    steps: @steps.map(one => TemplateStep {
      name: one.name,
      action: one.action,
      settings: one.settings,
    }),
  }
}

// The pipeline as the revision would leave it, or none if it would break.
pub fn Catalog.revised(self, id: Int, revision: Revision) -> Pipeline? {
  var pipeline = copy @pipelines[id]
  var names = pipeline.steps.map(step => copy step.name)
  for edit entry in pipeline.entries {
    if edit entry is :use(use) and use.template_id == revision.template_id {
      use.steps = revised_bindings(use.steps, revision.steps, edit names)
    }
  }

  var after = Catalog { templates: @templates }
  after.templates[revision.template_id].template = revision.template()
  pipeline.steps = try after.steps_if_valid(pipeline.entries)
  pipeline.version += 1
  pipeline
}

fn revised_bindings(
  before: [Binding],
  proposed: [ProposedStep],
  edit names: List<Name>,
) -> List<Binding> {
  var after = List<Binding>()
  for step in proposed {
    if step.was is some(was) {
      var kept = copy before[was]
      kept.arguments.retain((setting, _) => step.settings.get(setting) is some(:parameter))
      after.push(kept)
    } else {
      var name = copy step.name, number = 1
      while names.has(name) {
        number += 1
        name = "{step.name}-{number}"
      }

      names.push(name)
      after.push(Binding { name })
    }
  }

  after
}

pub fn Catalog.revise(edit self, revision: Revision) {
  for id in @users_of(revision.template_id) {
    @pipelines[id] = @revised(id, revision) else panic("its owner agreed to it as it stands")
  }

  @templates[revision.template_id].template = revision.template()
  @templates[revision.template_id].version += 1
  @close_revisions(revision.template_id)
}

fn Catalog.close_revisions(edit self, template_id: Int) {
  for id in @open_revisions() {
    if @revisions[id].template_id == template_id { @revisions[id].status = "stale" }
  }
}

pub fn Catalog.open_revisions(self) -> List<Int> {
  @revisions.filter((_, revision) => revision.status == "open").keys()
}

// Works out each open revision's owners afresh. Call it after every request.
pub fn Catalog.recount_owners(edit self) {
  for id in @open_revisions() {
    revision = copy @revisions[id]
    users = @users_of(revision.template_id)
    owners =
      [@templates[revision.template_id].owner_id] + users.map(user => @pipelines[user].owner_id)
    var answers = Map.of(owners, owner => (owner, copy revision.answers.get(owner) else "waiting"))
    for user in users {
      pipeline = @pipelines[user]
      if revision.covered.get(user) != pipeline.version { answers[pipeline.owner_id] = "waiting" }
    }

    @revisions[id].answers = answers
  }
}
