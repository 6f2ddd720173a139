// A template, and how one use of it becomes steps.
import json { Json }
import ./steps { Name, Reference, Step, Value }

// An output of one of the template's own steps. It goes by position, since each user has its own
// names for them.
pub data InnerReference { position: Int, output: Name }

// Where a setting gets its value.
pub type Slot = fixed(Value) | inner(InnerReference) | parameter

// `name` is only a label, taken from the first of the runs that were merged.
pub data TemplateStep { name: Name, action: Name, settings: Map<Name, Slot> }

pub data Template { steps: List<TemplateStep> }
  where every step in steps {
    every _, slot in step.settings {
      if slot is :inner(inner) { 0 <= inner.position < steps.size }
    }
  }

pub Template is Json { is_saved = true }

pub const max_bytes = 1 << 20  // of a template's JSON

// What a user gives for one of the template's steps. If a parameter has no argument, the step
// doesn't have that setting.
pub data Binding { name: Name, arguments: Map<Name, Value> = Map() }

// Whether there's a binding for each step, and each argument is for a parameter.
pub spec fn Template.is_bound_by(self, bindings: [Binding]) -> Bool {
  bindings.size == @steps.size and every at in 0..bindings.size {
    every setting, _ in bindings[at].arguments {
      @steps[at].settings.get(setting) is some(:parameter)
    }
  }
}

pub fn Template.accepts(self, bindings: [Binding]) -> Bool {
  claim result == @is_bound_by(bindings)

  if bindings.size != @steps.size { return false }
  for at, binding in bindings {
    if binding.arguments.any((setting, _) => not @steps[at].has_parameter(setting)) { return false }
  }

  true
}

pub fn TemplateStep.has_parameter(self, setting: Name) -> Bool {
  @settings.get(setting) is some(:parameter)
}

// Whether `step` is what the template's step `at` means, to a user with these bindings.
pub spec fn Template.means(self, bindings: [Binding], at: Int, step: Step) -> Bool {
  bindings.size == @steps.size
    and 0 <= at < bindings.size
    and step.name == bindings[at].name
    and step.action == @steps[at].action
    and every setting: Name {
      step.settings.get(setting) == match @steps[at].settings.get(setting) {
        none => none
        some(:fixed(value)) => some(value)
        some(:inner(inner)) => some(Value.reference(Reference {
          step: bindings[inner.position].name,
          output: inner.output,
        }))
        some(:parameter) => bindings[at].arguments.get(setting)
      }
    }
}

pub fn Template.expand(self, bindings: [Binding]) -> List<Step> {
  require bindings.size == @steps.size
  claim never panics
  claim result.size == @steps.size
  claim every at in 0..result.size { @means(bindings, at, result[at]) }

  List.filled_by(bindings.size, at => @expand_step(bindings, at))
}

fn Template.expand_step(self, bindings: [Binding], at: Size) -> Step {
  require bindings.size == @steps.size, at < bindings.size
  claim never panics
  claim @means(bindings, at, result)

  var settings = Map<Name, Value>()
  for setting, slot in @steps[at].settings {
    settings[setting] = match slot {
      :fixed(value) => copy value
      :inner(inner) =>
        :reference(Reference { step: bindings[inner.position].name, output: inner.output })
      :parameter => bindings[at].arguments.get(setting) else continue
    }
  }

  Step { name: bindings[at].name, action: @steps[at].action, settings }
}

// ## The part that a pipeline needs

// Leaves out the parameters that none of these uses has an argument for. A template may have tens
// of thousands, and they add nothing to the expanded steps.
pub fn Template.narrowed_to(self, uses: [List<Binding>]) -> Template {
  claim every bindings in uses { result.is_bound_by(bindings) == @is_bound_by(bindings) }
  claim result.steps.size == @steps.size
  claim every bindings in uses {
    if bindings.size == @steps.size { result.expand(bindings) == @expand(bindings) }
  }

  Template { steps: List.filled_by(@steps.size, at => @steps[at].narrowed_to(argued(uses, at))) }
}

// Puts back the parameters that these uses have arguments for, in a template that was narrowed.
pub fn Template.widened_to(self, uses: [List<Binding>]) -> Template {
  Template { steps: List.filled_by(@steps.size, at => @steps[at].widened_to(argued(uses, at))) }
}

// The settings that any of the uses has an argument for, in its step `at`.
fn argued(uses: [List<Binding>], at: Size) -> Set<Name> {
  claim every bindings in uses {
    if at < bindings.size {
      every setting, _ in bindings[at].arguments { result.has(setting) }
    }
  }

  var names = Set<Name>()
  for bindings in uses {
    if at < bindings.size { names.extend(bindings[at].arguments.keys()) }
  }

  names
}

fn TemplateStep.narrowed_to(self, argued_names: Set<Name>) -> TemplateStep {
  settings =
    @settings.filter((setting, slot) => slot is not :parameter or argued_names.has(setting))
  TemplateStep { name: @name, action: @action, settings }
}

fn TemplateStep.widened_to(self, argued_names: Set<Name>) -> TemplateStep {
  var settings = copy @settings
  for setting in argued_names {
    if not settings.has(setting) { settings[setting] = :parameter }
  }

  TemplateStep { name: @name, action: @action, settings }
}
