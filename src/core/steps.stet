// A build step, as a pipeline has it once every template is expanded.
import json { Json }

pub type Name = Text where 1 <= it.char_count() <= 100

// An output of the step with this name. Actions mean nothing to the catalog, so it doesn't know
// which outputs a step has.
pub data Reference { step: Name, output: Name }

pub type Value = text(Text) | reference(Reference)
pub Value is Json { tag = :untagged }

pub data Step { name: Name, action: Name, settings: Map<Name, Value> = Map() }
pub Step is Json

pub type Fault = repeated_name(step: Name) | no_earlier_step(step: Name, setting: Name)

// Whether each reference names exactly one step, and that step comes before the one that refers to
// it.
pub spec fn is_well_wired(steps: [Step]) -> Bool {
  every at in 0..steps.size {
    not has_step(steps[..at], steps[at].name) and every _, value in steps[at].settings {
      if value is :reference(reference) { has_step(steps[..at], reference.step) }
    }
  }
}

spec fn has_step(steps: [Step], name: Name) -> Bool {
  any step in steps { step.name == name }
}

pub fn first_fault(steps: [Step]) -> Fault? {
  claim (result is none) == is_well_wired(steps)

  var earlier = Set<Name>()
  for at, step in steps {
    invariant is_well_wired(steps[..at])
    invariant every name: Name { earlier.has(name) == has_step(steps[..at], name) }

    if earlier.has(step.name) { return :repeated_name(step.name) }
    for setting, value in step.settings {
      if value is :reference(reference) and not earlier.has(reference.step) {
        return :no_earlier_step(step.name, setting)
      }
    }

    earlier.add(step.name)
  }

  none
}

pub fn have_same_actions(a: [Step], b: [Step]) -> Bool {
  a.size == b.size and every at in 0..a.size { a[at].action == b[at].action }
}
