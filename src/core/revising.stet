// A revision is a template's whole new list of steps, each of which is either kept or new.
import json { Json }
import ./entries
import ./steps { Name }
import ./templates { Slot, Template, TemplateStep }

// A kept step has `was`, which is its position in the current template.
pub data ProposedStep { was: Int? = none, name: Name, action: Name, settings: Map<Name, Slot> }
pub ProposedStep is Json

// `was` has an item for each of the new template's steps.
pub data Revision { template: Template, was: List<Int?> } where was.size == template.steps.size

pub type Flaw =
  | no_steps
  | too_many_steps
  | bad_was(at: Int)
  | no_earlier_step(at: Int, setting: Name)
  | new_parameter(at: Int, setting: Name)

// Whether the step `at` is new, or else keeps an old step that no step before it has kept.
spec fn has_own_origin(current: Template, proposed: [ProposedStep], at: Int) -> Bool {
  if proposed[at].was is some(was) {
    0 <= was < current.steps.size and every before in 0..at { proposed[before].was != some(was) }
  }
}

// Whether the step `at` only refers to earlier steps, and only has parameters that it had before.
spec fn has_fair_settings(current: Template, proposed: [ProposedStep], at: Int) -> Bool {
  every setting, slot in proposed[at].settings {
    match slot {
      :fixed(_) => true
      :inner(inner) => 0 <= inner.position < at
      :parameter => proposed[at].was is some(was)
        and current.steps.get(was) is some(kept)
        and kept.settings.get(setting) is some(:parameter)
    }
  }
}

pub fn draft(current: Template, proposed: [ProposedStep]) -> Revision {
  claim succeeds
    == (1 <= proposed.size <= 500 and every at in 0..proposed.size {
      has_own_origin(current, proposed, at) and has_fair_settings(current, proposed, at)
    })

  claim if succeeds { result.as_proposed() == proposed }

  if proposed.is_empty() { fail Flaw.no_steps }
  if proposed.size > entries.max_steps { fail Flaw.too_many_steps }
  for at, step in proposed {
    was = step.was else continue
    is_repeated = proposed[..at].any(earlier => earlier.was == some(was))
    if is_repeated or not (0 <= was < current.steps.size) { fail Flaw.bad_was(at) }
  }

  for at, step in proposed {
    for setting, slot in step.settings {
      if slot is :inner(inner) and not (0 <= inner.position < at) {
        fail Flaw.no_earlier_step(at, setting)
      }

      if slot is :parameter and not had_parameter(current, step, setting) {
        fail Flaw.new_parameter(at, setting)
      }
    }
  }

  listed = proposed.map(step => TemplateStep {
    name: step.name,
    action: step.action,
    settings: step.settings,
  })

  Revision { template: Template { steps: listed }, was: proposed.map(step => step.was) }
}

fn had_parameter(current: Template, step: ProposedStep, setting: Name) -> Bool {
  step.was is some(was) and current.steps[was].has_parameter(setting)
}

pub fn Revision.as_proposed(self) -> List<ProposedStep> {
  List.filled_by(@was.size, at => {
    step = @template.steps[at]
    ProposedStep { was: @was[at], name: step.name, action: step.action, settings: step.settings }
  })
}
