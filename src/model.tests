// A slow, plain catalog, written from SPEC.md and NOTES.md. It shares the server's types, and none
// of its functions. history.tests compares the two.
import ./core/entries { Entry, Use }
import ./core/steps { Name, Reference, Step, Value }
import ./core/templates { Binding, Template }

// Only an owner's edit sets `steps`, so a rewrite that changed them would be seen.
pub data Pipeline { owner_id: Int, version: Int, entries: List<Entry>, steps: List<Step> }

pub data Run { pipeline_id: Int, steps: List<Step> }

// `bindings` has an item for each run, and `answers` is by owner.
pub data Proposal {
  proposer_id: Int,
  template: Template,
  runs: List<Run>,
  bindings: List<List<Binding>>,
  answers: Map<Int, Text>,
  status: Text = "open",
}

pub data Shared { owner_id: Int, template: Template }

pub data Catalog {
  pipelines: Map<Int, Pipeline> = Map(),
  proposals: Map<Int, Proposal> = Map(),
  templates: Map<Int, Shared> = Map(),
}

// ## Editing

pub fn fill_in(template: Template, bindings: [Binding]) -> List<Step> {
  List.filled_by(bindings.size, at => {
    var settings = copy bindings[at].arguments
    for setting, slot in template.steps[at].settings {
      if slot is :fixed(value) { settings[setting] = copy value }
      if slot is :inner(inner) {
        target = Reference { step: bindings[inner.position].name, output: inner.output }
        settings[setting] = :reference(target)
      }
    }

    Step { name: bindings[at].name, action: template.steps[at].action, settings }
  })
}

// Returns none if an owner may not save these entries.
pub fn Catalog.steps_if_valid(self, written: [Entry]) -> List<Step>? {
  var all = List<Step>()
  for entry in written {
    match entry {
      :step(step) => all.push(step)
      :use(use) => {
        template = (try @templates.get(use.template_id)).template
        if use.steps.size != template.steps.size { return none }
        for at, binding in use.steps {
          for setting, _ in binding.arguments {
            if template.steps[at].settings.get(setting) is not some(:parameter) { return none }
          }
        }

        all.append(fill_in(template, use.steps))
      }
    }
  }

  for at, step in all {
    earlier = all[..at].map(one => copy one.name)
    if earlier.has(step.name) { return none }
    for _, value in step.settings {
      if value is :reference(reference) and not earlier.has(reference.step) { return none }
    }
  }

  all
}

// ## Proposing

// Returns none unless those entries are all there, and are plain steps.
pub fn run_at(written: [Entry], start: Int, size: Int) -> List<Step>? {
  var run = List<Step>()
  for at in start..start + size {
    :step(step) = try written.get(at) else return none
    run.push(step)
  }

  run
}

pub fn setting_names(runs: [List<Step>], at: Int) -> List<Name> {
  Set.of(runs.flat_map(run => run[at].settings.keys())).keys()
}

pub fn is_difference(ours: [Step], theirs: [Step], at: Int, setting: Name) -> Bool {
  (our_value, their_value) = (ours[at].settings.get(setting), theirs[at].settings.get(setting))
  if our_value is some(:reference(our)) and their_value is some(:reference(their)) {
    for n in 0..ours.size {
      if (ours[n].name, theirs[n].name, our.output) == (our.step, their.step, their.output) {
        return false
      }
    }
  }

  our_value != their_value
}

fn count_differences(ours: List<Step>, theirs: List<Step>) -> Int {
  var count = 0
  for at in 0..ours.size {
    count += setting_names([ours, theirs], at).count(name => is_difference(ours, theirs, at, name))
  }

  count
}

// The selected run, and then its counterparts in the catalog's order.
pub fn Catalog.runs_like(self, selected: Run, selected_at: Int, limit: Int?) -> List<Run> {
  size = selected.steps.size
  most = limit else (selected.steps.sum(step => step.settings.size) + 1) / 2
  var runs: List<Run> = [selected]
  for id in @pipelines.keys().sorted() {
    written = @pipelines[id].entries
    var taken: List<Int> = if id == selected.pipeline_id { [selected_at] } else { [] }
    var found = List<(Int, Run)>()
    for differences in 0..=most {
      for start in 0..written.size {
        other = run_at(written, start, size) else continue
        if other.map(step => copy step.action) == selected.steps.map(step => copy step.action)
            and count_differences(selected.steps, other) == differences
            and taken.all(at => at + size <= start or start + size <= at) {
          taken.push(start)
          found.push((start, Run { pipeline_id: id, steps: other }))
        }
      }
    }

    for (_, run) in found.sorted_by(((start, _)) => start) { runs.push(run) }
  }

  runs
}

// ## Rewriting

fn Catalog.start_of(self, run: Run) -> Int? {
  written = (try @pipelines.get(run.pipeline_id)).entries
  for start in 0..written.size {
    if run_at(written, start, run.steps.size) == run.steps { return start }
  }

  none
}

pub fn Catalog.is_stale(self, proposal: Proposal) -> Bool {
  proposal.runs.any(run => @start_of(run) is none)
}

pub fn Catalog.apply(edit self, proposal: Proposal, template_id: Int) {
  @templates[template_id] = Shared { owner_id: proposal.proposer_id, template: proposal.template }
  for i, run in proposal.runs {
    start = @start_of(run) else panic("two runs overlap")
    edit written = @pipelines[run.pipeline_id].entries
    written.remove_range(start, start + run.steps.size)
    written.insert(start, :use(Use { template_id, steps: proposal.bindings[i] }))
  }

  for id in @users_of(template_id) { @pipelines[id].version += 1 }
}

pub fn Catalog.users_of(self, template_id: Int) -> List<Int> {
  @pipelines.keys().sorted().filter(id => {
    @pipelines[id].entries.any(entry => entry is :use(use) and use.template_id == template_id)
  })
}

pub fn Catalog.dissolve(edit self, template_id: Int) {
  for id in @users_of(template_id) {
    edit pipeline = @pipelines[id]
    pipeline.version += 1
    pipeline.entries = pipeline.entries.flat_map(entry => {
      :use(use) = entry else return [copy entry]
      if use.template_id != template_id { return [copy entry] }
      pipeline.steps
        .filter(step => use.steps.any(binding => binding.name == step.name))
        .map(step => Entry.step(step))
    })
  }

  _ = @templates.swap_remove(template_id)
}
