// A revision is a template's whole new list of steps, each of which is either kept or new.
import json { Json }
import ./entries { Entry, Use }
import ./steps { Name }
import ./templates { Binding, Slot, Template, TemplateStep }

// A kept step has `was`, which is its position in the current template.
pub data ProposedStep { was: Int? = none, name: Name, action: Name, settings: Map<Name, Slot> }
pub ProposedStep is Json

// `was` has an item for each of the new template's steps.
pub data Revision { template: Template, was: List<Int?> } where was.size == template.steps.size

// ## Proposing

pub type Flaw =
  | no_steps
  | too_many_steps
  | bad_was(at: Int)
  | no_earlier_step(at: Int, setting: Name)
  | new_parameter(at: Int, setting: Name)

// Whether the step `at` is new, or else keeps an old step that no step before it has kept.
spec fn has_own_origin(current: Template, proposed: [ProposedStep], at: Int) -> Bool {
  if proposed[at].was is some(was) {
    0 <= was < current.steps.size and every before in 0..at { proposed[before].was != some(was) }
  }
}

// Whether the step `at` only refers to earlier steps, and only has parameters that it had before.
spec fn has_fair_settings(current: Template, proposed: [ProposedStep], at: Int) -> Bool {
  every setting, slot in proposed[at].settings {
    match slot {
      :fixed(_) => true
      :inner(inner) => 0 <= inner.position < at
      :parameter => proposed[at].was is some(was)
        and current.steps.get(was) is some(kept)
        and kept.settings.get(setting) is some(:parameter)
    }
  }
}

pub fn draft(current: Template, proposed: [ProposedStep]) -> Revision {
  claim succeeds
    == (1 <= proposed.size <= 500 and every at in 0..proposed.size {
      has_own_origin(current, proposed, at) and has_fair_settings(current, proposed, at)
    })

  claim if succeeds { result.as_proposed() == proposed }

  if proposed.is_empty() { fail Flaw.no_steps }
  if proposed.size > entries.max_steps { fail Flaw.too_many_steps }
  for at, step in proposed {
    was = step.was else continue
    is_repeated = proposed[..at].any(earlier => earlier.was == some(was))
    if is_repeated or not (0 <= was < current.steps.size) { fail Flaw.bad_was(at) }
  }

  for at, step in proposed {
    for setting, slot in step.settings {
      if slot is :inner(inner) and not (0 <= inner.position < at) {
        fail Flaw.no_earlier_step(at, setting)
      }

      if slot is :parameter and not had_parameter(current, step, setting) {
        fail Flaw.new_parameter(at, setting)
      }
    }
  }

  listed = proposed.map(step => TemplateStep {
    name: step.name,
    action: step.action,
    settings: step.settings,
  })

  Revision { template: Template { steps: listed }, was: proposed.map(step => step.was) }
}

fn had_parameter(current: Template, step: ProposedStep, setting: Name) -> Bool {
  step.was is some(was) and current.steps[was].has_parameter(setting)
}

pub fn Revision.as_proposed(self) -> List<ProposedStep> {
  List.filled_by(@was.size, at => {
    step = @template.steps[at]
    ProposedStep { was: @was[at], name: step.name, action: step.action, settings: step.settings }
  })
}

// ## What happens to a use

// Whether `after` is `before` with each use of the template revised, and nothing else changed.
pub spec fn Revision.leads_to(self, before: [Entry], template_id: Int, after: [Entry]) -> Bool {
  after.size == before.size
    and every at in 0..before.size { @changes(before, template_id, before[at], after[at]) }
}

// The same for one of the pipeline's entries. No new step has a name that the pipeline had, so no
// reference passes to a step that it wasn't meant for.
spec fn Revision.changes(
  self,
  pipeline: [Entry],
  template_id: Int,
  before: Entry,
  after: Entry,
) -> Bool {
  if before is :use(use) and use.template_id == template_id {
    after is :use(now)
      and now.template_id == template_id
      and @keeps(use.steps, now.steps)
      and every at in 0..now.steps.size {
        if @was[at] is none { not has_name(pipeline, now.steps[at].name) }
      }
  } else {
    identical(after, before)
  }
}

// Whether each kept step has its old name, and its old arguments for just the settings that are
// still parameters. A new step has no arguments.
spec fn Revision.keeps(self, before: [Binding], after: [Binding]) -> Bool {
  after.size == @was.size and every at in 0..after.size {
    if @was[at] is some(was) {
      0 <= was < before.size and after[at].name == before[was].name and every setting: Name {
        after[at].arguments.get(setting) == match @template.steps[at].settings.get(setting) {
          some(:parameter) => before[was].arguments.get(setting)
          else => none
        }
      }
    } else {
      after[at].arguments.is_empty()
    }
  }
}

spec fn has_name(written: [Entry], name: Name) -> Bool {
  any entry in written {
    match entry {
      :step(step) => step.name == name
      :use(use) => any binding in use.steps { binding.name == name }
    }
  }
}

// The pipeline's entries once the template is revised. They still have to pass `entries.check`.
pub fn Revision.applied_to(self, written: [Entry], template_id: Int) -> List<Entry> {
  claim if succeeds { @leads_to(written, template_id, result) }

  // A few uses can call for a great many new steps, so count those before naming them.
  use_count = written.count(entry => entry is :use(use) and use.template_id == template_id)
  if use_count * @was.count(was => was is none) > entries.max_steps {
    fail entries.Refusal.too_large
  }

  var namer = Namer { taken: step_names(written) }, after = List<Entry>()
  for done, entry in written {
    invariant after.size == done
    invariant every at in 0..done { @changes(written, template_id, written[at], after[at]) }
    invariant every name: Name {
      if has_name(written, name) { namer.taken.has(name) }
    }

    if entry is :use(use) and use.template_id == template_id {
      after.push(:use(Use { template_id, steps: @rebind(use.steps, edit namer) }))
    } else {
      after.push(entry)
    }
  }

  after
}

fn Revision.rebind(self, bindings: [Binding], edit namer: Namer) -> List<Binding> {
  claim if succeeds { @keeps(bindings, result) }
  claim if succeeds {
    every at in 0..result.size {
      if @was[at] is none { not (old namer).taken.has(result[at].name) }
    }
  }

  claim every name in (old namer).taken { namer.taken.has(name) }

  var after = List<Binding>()
  for at, step in @template.steps {
    if @was[at] is some(was) {
      arguments = bindings[was].arguments.filter((setting, _) => step.has_parameter(setting))
      after.push(Binding { name: bindings[was].name, arguments })
    } else {
      after.push(Binding { name: namer.name_for(step.name) })
    }
  }

  after
}

fn step_names(written: [Entry]) -> Set<Name> {
  claim every name: Name { result.has(name) == has_name(written, name) }

  var names = Set<Name>()
  for entry in written {
    match entry {
      :step(step) => names.add(step.name)
      :use(use) => for binding in use.steps { names.add(binding.name) }
    }
  }

  names
}

// `taken` includes the names of removed steps, so that a reference to one can't pass to a new step.
// `last_numbers` lets hundreds of steps share a label without each trying all the others' names.
type Namer { taken: Set<Name>, last_numbers: Map<Name, Int> = Map() }
  claim every label, last in @last_numbers { last >= 1 and are_taken(@taken, label, last) }

// Whether the label's names up to this number are all taken.
spec fn are_taken(taken: Set<Name>, label: Name, last: Int) -> Bool {
  every number: Int {
    if 1 <= number <= last { numbered(label, number) is some(name) and taken.has(name) }
  }
}

// Takes the first of label, label-2, label-3 and so on that's free.
fn Namer.name_for(edit self, label: Name) -> Name {
  claim if succeeds { not (old @taken).has(result) and @taken.has(result) }
  claim every name in old @taken { @taken.has(name) }
  claim if succeeds {
    @last_numbers.get(label) is some(last)
      and numbered(label, last) == some(result)
      and are_taken(old @taken, label, last - 1)
  }

  var number = @last_numbers.get(label) else 0
  loop {
    number += 1
    name = numbered(label, number) else fail entries.Refusal.long_name(label)
    if not @taken.has(name) {
      @taken.add(name)
      @last_numbers[label] = number
      return name
    }
  }
}

fn numbered(label: Name, number: Int) -> Name? {
  if number == 1 { copy label } else { Name.of("{label}-{number}") }
}
