// Selects a run of steps, and finds its counterparts. A run never includes a use of a template.
import ./entries { Entry }
import ./merging { Run }
import ./steps { Name, Step, Value }

// The run is the entries from `start` up to `end`. `positions` has each step's place in the run.
pub type Selection { pub readonly run: Run, start: Size, end: Size, positions: Map<Name, Size> }

pub type BadSelection = no_such_step | backward | includes_template

pub fn select(written: [Entry], first: Name, last: Name) -> Selection {
  (start, final) = (position_of(written, first), position_of(written, last))
  if final < start { fail BadSelection.backward }

  var run = List<Step>(), positions = Map<Name, Size>()
  for entry in written[start..final + 1] {
    :step(step) = entry else fail BadSelection.includes_template
    positions[step.name] = run.size
    run.push(step)
  }

  Selection { run, start, end: final + 1, positions }
}

fn position_of(written: [Entry], name: Name) -> Size {
  for at, entry in written {
    match entry {
      :step(step) => if step.name == name { return at }
      :use(use) => if use.steps.any(step => step.name == name) {
        fail BadSelection.includes_template
      }
    }
  }

  fail BadSelection.no_such_step
}

// Half of the run's settings, rounded up.
pub fn Selection.usual_max_differences(self) -> Size {
  @run.sum(step => step.settings.size).ceil_div(2)
}

// The counterparts in the pipeline that the run was selected from, on either side of it.
pub fn Selection.counterparts_beside(self, written: [Entry], max_differences: Size) -> List<Run> {
  @counterparts(written[..@start], max_differences)
    + @counterparts(written[@end..], max_differences)
}

// Returns runs that don't overlap, in the pipeline's order.
pub fn Selection.counterparts(self, written: [Entry], max_differences: Size) -> List<Run> {
  written.split_where(entry => entry is :use(_)).flat_map(stretch => {
    plain = stretch.filter_map(entry => if entry is :step(step) { copy step } else { none })
    @best_starts(plain, max_differences).map(start => copy plain[start..start + @run.size])
  })
}

// Where two matches overlap, the closer one wins, and then the earlier. Otherwise, in a row of
// steps with one action, a match that's off by a step could hide an exact copy.
fn Selection.best_starts(self, plain: [Step], max_differences: Size) -> List<Int> {
  var matches = List<(Int, Int)>()
  for start in 0..=plain.size - @run.size {
    other = plain[start..start + @run.size]
    if not steps.have_same_actions(@run, other) { continue }

    differences = @differences(other)
    if differences <= max_differences { matches.push((differences, start)) }
  }

  var starts = List<Int>()
  for (_, start) in matches.sorted() {
    if starts.all(taken => (taken - start).abs() >= @run.size) { starts.push(start) }
  }

  starts.sorted()
}

// How many parameters a template for just these two runs would have. This is asked at every place
// in the catalog, so it only goes through the other run's settings.
fn Selection.differences(self, other: [Step]) -> Int {
  var count = 0
  for at, step in @run {
    count += step.settings.size  // Each of ours differs, unless they turn out to have it alike.
    for setting, theirs in other[at].settings {
      match step.settings.get(setting) {
        none => count += 1
        some(ours) => if @is_alike(ours, theirs, other) { count -= 1 }
      }
    }
  }

  count
}

// Two values are alike if they're equal, or are the same output of each run's own nth step.
fn Selection.is_alike(self, ours: Value, theirs: Value, other: [Step]) -> Bool {
  if ours == theirs { return true }
  (:reference(our), :reference(their)) = (ours, theirs) else return false
  position = @positions.get(our.step) else return false
  their.step == other[position].name and their.output == our.output
}
