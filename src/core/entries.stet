// A pipeline as it's written and stored, which is a list of steps and uses of templates.
import json { Json }
import ./steps { Step }
import ./templates { Binding, Template }

pub data Use { template_id: Int, steps: List<Binding> }

pub type Entry = step(Step) | use(Use)
pub Entry is Json { tag = :member("type") }

pub type Entries = distinct List<Entry>
pub Entries is Json { is_saved = true }

pub type TemplatesById = Map<Int, Template>

pub fn used_template_ids(entries: [Entry]) -> List<Int> {
  Set.of(entries.filter_map(entry => if entry is :use(use) { use.template_id } else { none }))
    .keys()
}

// ## Expanding

// A pipeline's fully expanded steps. The claims about extracting and dissolving are in these terms.
pub spec fn expanded(entries: [Entry], known: TemplatesById) -> [Step] {
  entries.flat_map(entry => steps_of(entry, known))
}

// A use that can't be expanded has no steps here. `check` keeps those out of a pipeline.
pub spec fn steps_of(entry: Entry, known: TemplatesById) -> [Step] {
  match entry {
    :step(step) => [step]
    :use(use) => {
      template = known.get(use.template_id) else return []
      if use.steps.size == template.steps.size { template.expand(use.steps) } else { [] }
    }
  }
}

// Panics unless the entries have passed `check`.
pub fn expand(entries: [Entry], known: TemplatesById) -> List<Step> {
  claim result == expanded(entries, known)

  entries.flat_map(entry => entry.expand(known))
}

fn Entry.expand(self, known: TemplatesById) -> List<Step> {
  claim identical(result, steps_of(self, known))

  match self {
    :step(step) => [copy step]
    :use(use) => known[use.template_id].expand(use.steps)
  }
}

// ## What a pipeline may hold

// These limits are on the expanded steps, so that no extraction or dissolving can pass them.
pub const max_steps = 500
pub const max_bytes = 256 << 10

pub type Refusal = no_such_template(at: Int) | misfit(at: Int) | too_large | miswired(steps.Fault)

pub fn check(entries: [Entry], known: TemplatesById) {
  claim if succeeds { steps.is_well_wired(expanded(entries, known)) }

  // A short list of uses can expand to a great deal, so measure it an entry at a time.
  var step_count = 0, bytes = 0
  for at, entry in entries {
    if entry is :use(use) {
      template = known.get(use.template_id) else fail Refusal.no_such_template(at)
      if not template.accepts(use.steps) { fail Refusal.misfit(at) }
    }

    part = entry.expand(known)
    step_count += part.size
    bytes += part.sum(step => json.encode(step).size)
    if step_count > max_steps or bytes > max_bytes { fail Refusal.too_large }
  }

  if steps.first_fault(expand(entries, known)) is some(fault) { fail Refusal.miswired(fault) }
}
