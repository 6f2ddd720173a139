// A pipeline as it's written and stored, which is a list of steps and uses of templates.
import json { Json }
import ./steps { Step }
import ./templates { Binding, Template }

pub data Use { template_id: Int, steps: List<Binding> }

pub type Entry = step(Step) | use(Use)
pub Entry is Json { tag = :member("type") }

pub type Entries = distinct List<Entry>
pub Entries is Json { is_saved = true }

pub type TemplatesById = Map<Int, Template>

pub spec fn uses_template(entries: [Entry], template_id: Int) -> Bool {
  any entry in entries { entry is :use(use) and use.template_id == template_id }
}

pub fn used_template_ids(entries: [Entry]) -> List<Int> {
  claim every id: Int { result.has(id) == uses_template(entries, id) }

  Set.of(entries.filter_map(entry => if entry is :use(use) { use.template_id } else { none }))
    .keys()
}

// ## Expanding

// A pipeline's fully expanded steps. The claims about extracting and dissolving are in these terms.
pub spec fn expanded(entries: [Entry], known: TemplatesById) -> [Step] {
  entries.flat_map(entry => steps_of(entry, known))
}

// A use that can't be expanded has no steps here. `check` keeps those out of a pipeline.
pub spec fn steps_of(entry: Entry, known: TemplatesById) -> [Step] {
  match entry {
    :step(step) => [step]
    :use(use) => {
      template = known.get(use.template_id) else return []
      if use.steps.size == template.steps.size { template.expand(use.steps) } else { [] }
    }
  }
}

// Panics unless the entries have passed `check`.
pub fn expand(entries: [Entry], known: TemplatesById) -> List<Step> {
  claim result == expanded(entries, known)

  entries.flat_map(entry => entry.expand(known))
}

fn Entry.expand(self, known: TemplatesById) -> List<Step> {
  claim identical(result, steps_of(self, known))

  match self {
    :step(step) => [copy step]
    :use(use) => known[use.template_id].expand(use.steps)
  }
}

// Whether each use of the template fits `part` just if it fits `whole`, and expands alike by both.
pub spec fn stands_for(
  part: Template,
  whole: Template,
  template_id: Int,
  entries: [Entry],
) -> Bool {
  part.steps.size == whole.steps.size and every entry in entries {
    if entry is :use(use)
        and use.template_id == template_id
        and use.steps.size == whole.steps.size {
      part.is_bound_by(use.steps) == whole.is_bound_by(use.steps)
        and part.expand(use.steps) == whole.expand(use.steps)
    }
  }
}

// As much of the template as it takes to check and expand these entries.
pub fn needed_part(template: Template, template_id: Int, entries: [Entry]) -> Template {
  claim stands_for(result, template, template_id, entries)

  template.narrowed_to(uses_of(entries, template_id))
}

pub fn uses_of(entries: [Entry], template_id: Int) -> List<List<Binding>> {
  entries.filter_map(entry => {
    if entry is :use(use) and use.template_id == template_id { copy use.steps } else { none }
  })
}

// ## What a pipeline may hold

// These limits are on the expanded steps, so that no extraction or dissolving can pass them.
pub const max_steps = 500
pub const max_bytes = 256 << 10

// Only a revision, which names its new steps, can come to `long_name`.
pub type Refusal =
  | no_such_template(at: Int)
  | misfit(at: Int)
  | too_large
  | long_name(label: steps.Name)
  | miswired(steps.Fault)

// Whether each use is of a template that exists, and fits it. Only then does `expanded` leave
// nothing out.
pub spec fn uses_fit(entries: [Entry], known: TemplatesById) -> Bool {
  every entry in entries {
    if entry is :use(use) {
      known.get(use.template_id) is some(template) and template.is_bound_by(use.steps)
    }
  }
}

// All that's asked of a pipeline, apart from the size of its JSON.
pub spec fn is_sound(entries: [Entry], known: TemplatesById) -> Bool {
  uses_fit(entries, known)
    and expanded(entries, known).size <= 500
    and steps.is_well_wired(expanded(entries, known))
}

pub spec fn json_bytes(listed: [Step]) -> Int { listed.sum(step => json.encode(step).size) }

pub fn check(entries: [Entry], known: TemplatesById) {
  // No bad pipeline passes, and no good one is refused.
  claim succeeds == (is_sound(entries, known) and json_bytes(expanded(entries, known)) <= 256 << 10)

  // A short list of uses can expand to a great deal, so measure it an entry at a time.
  var step_count = 0, bytes = 0
  for at, entry in entries {
    invariant uses_fit(entries[..at], known)
    invariant step_count == expanded(entries[..at], known).size <= max_steps
    invariant bytes == json_bytes(expanded(entries[..at], known)) <= max_bytes

    if entry is :use(use) {
      template = known.get(use.template_id) else fail Refusal.no_such_template(at)
      if not template.accepts(use.steps) { fail Refusal.misfit(at) }
    }

    part = entry.expand(known)
    step_count += part.size
    bytes += part.sum(step => json.encode(step).size)
    if step_count > max_steps or bytes > max_bytes { fail Refusal.too_large }
  }

  if steps.first_fault(expand(entries, known)) is some(fault) { fail Refusal.miswired(fault) }
}
