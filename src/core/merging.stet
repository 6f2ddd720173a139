// Merges runs of steps into one template, and finds the bindings that give each run back.
import ./steps { Name, Step, Value }
import ./templates { Binding, InnerReference, Slot, Template, TemplateStep }

pub type Run = List<Step>

// `bindings` has an item for each run.
pub data Merged { template: Template, bindings: List<List<Binding>> }

pub fn merge(runs: [Run]) -> Merged {
  require have_same_actions(runs)

  // Each run can be expanded back, exactly as it was.
  claim result.bindings.size == runs.size
  claim every i in 0..runs.size {
    result.bindings[i].size == result.template.steps.size
      and result.template.expand(result.bindings[i]) == runs[i]
  }

  // An owner could have written each of these uses by hand.
  claim every bindings in result.bindings { result.template.is_bound_by(bindings) }

  // A setting is a parameter only if two of the runs differ in it.
  claim result.template.steps.size == runs[0].size
  claim every at in 0..runs[0].size {
    every setting, slot in result.template.steps[at].settings {
      if slot is :parameter { differs(runs, at, setting) }
    }
  }

  template = Template { steps: List.filled_by(runs[0].size, at => merge_step(runs, at)) }
  bindings = runs.map(run => bind(template, run))
  Merged { template, bindings }
}

// Merges just these uses of a template, which may need fewer parameters than it has.
pub fn merge_again(template: Template, take uses: List<List<Binding>>) -> Merged {
  require uses.size > 0, every bindings in uses { bindings.size == template.steps.size }

  // Each use means the same steps as it did, and fits the new template.
  claim result.bindings.size == uses.size
  claim every i in 0..uses.size {
    result.template.is_bound_by(result.bindings[i])
      and result.template.expand(result.bindings[i]) == template.expand(uses[i])
  }

  // A setting is a parameter only if two of these uses differ in it.
  claim result.template.steps.size == template.steps.size
  claim every at in 0..template.steps.size {
    every setting, slot in result.template.steps[at].settings {
      if slot is :parameter {
        differs(uses.map(bindings => template.expand(bindings)), at, setting)
      }
    }
  }

  // Each use is freed as it's expanded, since they may take hundreds of megabytes.
  var runs = List<Run>()
  for bindings in take uses { runs.push(template.expand(bindings)) }
  merge(runs)
}

pub fn have_same_actions(runs: [Run]) -> Bool {
  runs.size > 0 and runs.all(run => steps.have_same_actions(runs[0], run))
}

pub spec fn differs(runs: [Run], at: Int, setting: Name) -> Bool {
  any ours in runs {
    any theirs in runs { not is_alike(ours, theirs, at, setting) }
  }
}

// Two runs have a setting alike if it's spelled the same, or is the same output of each run's own
// nth step.
spec fn is_alike(ours: Run, theirs: Run, at: Int, setting: Name) -> Bool {
  (our_value, their_value) = (ours[at].settings.get(setting), theirs[at].settings.get(setting))
  our_value == their_value
    or (our_value is some(:reference(our))
      and their_value is some(:reference(their))
      and our.output == their.output
      and ours.find_where(step => step.name == our.step) is some(n)
      and theirs.find_where(step => step.name == their.step) == some(n))
}

fn merge_step(runs: [Run], at: Size) -> TemplateStep {
  require have_same_actions(runs), at < runs[0].size
  claim every run in runs { covers(result, run, at) }
  claim every setting, slot in result.settings {
    if slot is :parameter { differs(runs, at, setting) }
  }

  var settings = Map<Name, Slot>()
  for setting in setting_names(runs, at) { settings[setting] = slot_for(runs, at, setting) }
  TemplateStep { name: runs[0][at].name, action: runs[0][at].action, settings }
}

// The settings that the step `at` has in any of the runs.
fn setting_names(runs: [Run], at: Size) -> List<Name> {
  require every run in runs { at < run.size }
  claim every setting: Name {
    result.has(setting) == any run in runs { run[at].settings.has(setting) }
  }

  var names = Set<Name>()
  for done, run in runs {
    invariant every setting: Name {
      names.has(setting) == any i in 0..done { runs[i][at].settings.has(setting) }
    }

    names.extend(run[at].settings.keys())
  }

  names.keys()
}

fn slot_for(runs: [Run], at: Size, setting: Name) -> Slot {
  require runs.size > 0, every run in runs { at < run.size }
  claim every run in runs { fills(result, run, at, setting) }
  claim if result is :parameter and any run in runs { run[at].settings.has(setting) } {
    differs(runs, at, setting)
  }

  value = runs[0][at].settings.get(setting) else return :parameter
  if inner_reference(runs[0], value) is some(inner)
      and runs.all(run => fills(:inner(inner), run, at, setting)) {
    return :inner(inner)
  }

  if runs.all(run => fills(:fixed(value), run, at, setting)) { :fixed(value) } else { :parameter }
}

// Returns none unless the value is an output of one of the run's own steps.
fn inner_reference(run: [Step], value: Value) -> InnerReference? {
  :reference(reference) = value else return none
  position = try run.find_where(step => step.name == reference.step)
  InnerReference { position, output: reference.output }
}

// Whether the slot can stand for this setting of the run's step `at`.
fn fills(slot: Slot, run: [Step], at: Size, setting: Name) -> Bool {
  value = run[at].settings.get(setting)
  match slot {
    :fixed(fixed) => value == some(fixed)
    :inner(inner) => value is some(:reference(reference))
      and run.get(inner.position) is some(target)
      and reference.step == target.name
      and reference.output == inner.output
    :parameter => true
  }
}

spec fn covers(merged: TemplateStep, run: Run, at: Size) -> Bool {
  at < run.size
    and merged.action == run[at].action
    and every setting, _ in run[at].settings { merged.settings.has(setting) }
    and every setting, slot in merged.settings { fills(slot, run, at, setting) }
}

fn bind(template: Template, run: Run) -> List<Binding> {
  require template.steps.size == run.size
  claim template.is_bound_by(result)
  claim if every at in 0..run.size { covers(template.steps[at], run, at) } {
    template.expand(result) == run
  }

  List.filled_by(run.size, at => Binding {
    name: run[at].name,
    arguments: run[at].settings.filter((setting, _) => template.steps[at].has_parameter(setting)),
  })
}
