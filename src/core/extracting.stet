// Extracting turns a run of a pipeline into a use of a template, and dissolving turns it back.
import ./entries { Entry, TemplatesById, Use, expanded, is_sound, uses_fit, uses_template }
import ./steps { Step }
import ./templates { Template }

pub spec fn same_steps(a: [Step], b: [Step]) -> Bool {
  a.size == b.size and every at in 0..a.size { a[at] == b[at] }
}

// Whether the two have the same fully expanded steps, whatever the other templates are.
pub spec fn expand_alike(a: [Entry], b: [Entry], template_id: Int, template: Template) -> Bool {
  every known: TemplatesById {
    if identical(known.get(template_id), some(template)) {
      same_steps(expanded(a, known), expanded(b, known))
    }
  }
}

// Whether `after` has no use that's missing its template or doesn't fit it, unless `before` has.
pub spec fn still_fits(
  after: [Entry],
  before: [Entry],
  template_id: Int,
  template: Template,
) -> Bool {
  every known: TemplatesById {
    if identical(known.get(template_id), some(template)) and uses_fit(before, known) {
      uses_fit(after, known)
    }
  }
}

pub spec fn is_run_at(written: [Entry], start: Int, run: [Step]) -> Bool {
  0 <= start <= written.size - run.size
    and every at in 0..run.size { written[start + at] is :step(step) and step == run[at] }
}

pub spec fn has_run(written: [Entry], run: [Step]) -> Bool {
  any start in 0..written.size { is_run_at(written, start, run) }
}

pub spec fn share_no_name(a: [Step], b: [Step]) -> Bool {
  every i in 0..a.size {
    every j in 0..b.size { a[i].name != b[j].name }
  }
}

// Puts `use` in place of the steps that it expands to. Returns none if the pipeline doesn't have
// exactly those steps, as when its owner has edited one since the use was worked out.
pub fn extract(written: [Entry], use: Use, template: Template) -> List<Entry>? {
  require template.accepts(use.steps)
  claim if result is some(after) { expand_alike(after, written, use.template_id, template) }
  claim if result is some(after) { still_fits(after, written, use.template_id, template) }
  claim if result is some(after) {
    after.size == written.size - use.steps.size + 1 and after.has(:use(use))
  }

  claim (result is none)
    == every start in 0..written.size { not is_run_at(written, start, template.expand(use.steps)) }

  // It makes no other run, and breaks none that it doesn't overlap.
  claim every other: List<Step> {
    if result is some(after) and use.steps.size > 0 and other.size > 0 {
      if has_run(after, other) {
        has_run(written, other)
      } else {
        not (has_run(written, other) and share_no_name(template.expand(use.steps), other))
      }
    }
  }

  run = template.expand(use.steps)
  for start in 0..written.size {
    if has_run_at(written, start, run) {
      after = written[..start] + [Entry.use(use)] + written[start + run.size..]
      prove every known: TemplatesById {
        if identical(known.get(use.template_id), some(template)) {
          same_steps(expanded(after, known), expanded(written, known))
        }
      } by {
        replacing_a_run(written, start, run, :use(use), known)
      }

      prove every other: List<Step> {
        if other.size > 0 and has_run(after, other) { has_run(written, other) }
      } by {
        no_run_is_made(written, start, run, use, other)
      }

      prove every other: List<Step> {
        if run.size > 0
            and other.size > 0
            and has_run(written, other)
            and share_no_name(run, other) {
          has_run(after, other)
        }
      } by {
        other_run_stays(written, start, run, use, other)
      }

      return after
    }
  }

  none
}

// Whether no two of the uses have a step of the same name.
pub spec fn are_apart(uses: [Use], template: Template) -> Bool {
  every j in 0..uses.size {
    every i in 0..j {
      share_no_name(template.expand(uses[i].steps), template.expand(uses[j].steps))
    }
  }
}

// Puts several uses of one template in place of their runs, or returns none if one has gone.
pub fn extract_all(
  written: [Entry],
  uses: [Use],
  template_id: Int,
  template: Template,
) -> List<Entry>? {
  require template.steps.size > 0
  require every use in uses {
    use.template_id == template_id and template.accepts(use.steps)
  }

  claim if result is some(after) { expand_alike(after, written, template_id, template) }
  claim if result is some(after) { still_fits(after, written, template_id, template) }

  // Every run is replaced, and nothing else is.
  claim if result is some(after) {
    after.size == written.size - uses.size * (template.steps.size - 1)
      and every use in uses { after.has(:use(use)) }
  }

  claim if result is not none {
    every use in uses { has_run(written, template.expand(use.steps)) }
  }

  // It's refused only if a run isn't there, or two of them overlap.
  claim if are_apart(uses, template)
      and every use in uses { has_run(written, template.expand(use.steps)) } {
    result is not none
  }

  var after = copy written
  for done, use in uses {
    invariant expand_alike(after, written, template_id, template)
    invariant every i in 0..done { after.has(:use(uses[i])) }
    invariant every i in 0..done { has_run(written, template.expand(uses[i].steps)) }
    invariant every other: List<Step> {
      if other.size > 0 and has_run(after, other) { has_run(written, other) }
    }

    invariant every i in done..uses.size {
      if are_apart(uses, template) and has_run(written, template.expand(uses[i].steps)) {
        has_run(after, template.expand(uses[i].steps))
      }
    }

    after = try extract(after, use, template)
  }

  after
}

// Whether the run is still there to extract.
pub fn includes(written: [Entry], run: [Step]) -> Bool {
  claim result == has_run(written, run)

  any start in 0..written.size { has_run_at(written, start, run) }
}

fn has_run_at(written: [Entry], start: Size, run: [Step]) -> Bool {
  claim result == is_run_at(written, start, run)

  run.size <= written.size - start
    and every at in 0..run.size { written[start + at] is :step(step) and step == run[at] }
}

// Writes the template's steps in place of each use of it.
pub fn dissolve(written: [Entry], template_id: Int, template: Template) -> List<Entry> {
  claim expand_alike(result, written, template_id, template)
  claim still_fits(result, written, template_id, template)
  claim not uses_template(result, template_id)

  part = entries.needed_part(template, template_id, written)
  var after = List<Entry>()
  for entry in written {
    if entry is :use(use) and use.template_id == template_id {
      run = part.expand(use.steps)
      prove same_steps(run, template.expand(use.steps))
      after.append(run.map(step => Entry.step(step)))
    } else {
      after.push(entry)
    }
  }

  after
}

// So neither extracting nor dissolving can leave a reference without its earlier step.
pub proof fn same_steps_stay_well_wired(before: [Step], after: [Step]) {
  require same_steps(after, before), steps.is_well_wired(before)
  claim steps.is_well_wired(after)
}

// So a pipeline that was sound is still sound after extracting or dissolving.
pub proof fn same_steps_stay_sound(
  after: [Entry],
  before: [Entry],
  template_id: Int,
  template: Template,
  known: TemplatesById,
) {
  require expand_alike(after, before, template_id, template)
  require still_fits(after, before, template_id, template)
  require identical(known.get(template_id), some(template)), is_sound(before, known)
  claim is_sound(after, known)

  same_steps_stay_well_wired(expanded(before, known), expanded(after, known))
}

// So adding or deleting a template does nothing to a pipeline that doesn't use it.
pub proof fn other_templates_are_ignored(written: [Entry], a: TemplatesById, b: TemplatesById) {
  require every id: Int {
    if uses_template(written, id) { identical(a.get(id), b.get(id)) }
  }

  claim identical(expanded(written, a), expanded(written, b))
  claim is_sound(written, a) == is_sound(written, b)
}

// An entry may stand in for plain steps that are the same as its own.
proof fn replacing_a_run(
  written: [Entry],
  start: Size,
  run: [Step],
  entry: Entry,
  known: TemplatesById,
) {
  require is_run_at(written, start, run)
  require identical(entries.steps_of(entry, known), run)
  claim same_steps(
    expanded(written[..start] + [entry] + written[start + run.size..], known),
    expanded(written, known),
  )

  replaced = written[start..start + run.size]
  plain_steps(replaced, run, known)
}

proof fn plain_steps(written: [Entry], run: [Step], known: TemplatesById) {
  require written.size == run.size
  require every at in 0..run.size { written[at] is :step(step) and step == run[at] }
  claim same_steps(run, expanded(written, known))

  if run.size > 0 {
    plain_steps(written[..run.size - 1], run[..run.size - 1], known)
  }
}

proof fn other_run_stays(written: [Entry], start: Size, run: [Step], use: Use, other: [Step]) {
  require is_run_at(written, start, run), run.size > 0, other.size > 0
  require has_run(written, other), share_no_name(run, other)
  claim has_run(written[..start] + [Entry.use(use)] + written[start + run.size..], other)

  after = written[..start] + [Entry.use(use)] + written[start + run.size..]
  prove every at in 0..written.size {
    if is_run_at(written, at, other) { has_run(after, other) }
  } by {
    // A later run moves up. An earlier one stays, and one that overlaps would share a name.
    if at >= start + run.size { prove is_run_at(after, at - run.size + 1, other) }
  }
}

proof fn no_run_is_made(written: [Entry], start: Size, run: [Step], use: Use, other: [Step]) {
  require is_run_at(written, start, run), other.size > 0
  require has_run(written[..start] + [Entry.use(use)] + written[start + run.size..], other)
  claim has_run(written, other)

  after = written[..start] + [Entry.use(use)] + written[start + run.size..]
  prove every at in 0..after.size {
    if is_run_at(after, at, other) { has_run(written, other) }
  } by {
    // A run can't include the use, so it was on one side of it.
    if at > start { prove is_run_at(written, at + run.size - 1, other) }
  }
}
