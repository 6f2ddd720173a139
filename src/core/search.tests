import ./entries { TemplatesById, Use }
import ./extracting
import ./samples { plain, run, step, use }
import ./steps { Reference }

// The name of each counterpart's first step.
fn found(selected: [Str], written: [Entry], max_differences: Size? = none) -> List<Text> {
  chosen = run(selected)
  selection = select(plain(chosen), chosen[0].name, chosen[chosen.size - 1].name)
  selection.counterparts(written, max_differences else selection.usual_max_differences())
    .map(counterpart => "{counterpart[0].name}")
}

test "a selection goes forward, over plain steps" {
  written = [Entry.step(step("a x")), :step(step("b x")), use(1, ["c"]), :step(step("d x"))]
  expect select(written, "a", "b").run == run(["a x", "b x"])
  expect select(written, "d", "d").run == run(["d x"])
  expect select(written, "b", "a") fails :backward
  expect select(written, "a", "e") fails :no_such_step
  expect select(written, "a", each("c", "d")) fails :includes_template
}

test "a counterpart has the same actions in the same order, with nothing between them" {
  selected: [Str] = ["a git", "b make"]
  expect found(selected, plain(run(["p lint", "q git", "r make", "s git", "t make"]))) == ["q", "s"]
  expect found(selected, plain(run(["q make", "r git"]))) == []
  expect found(selected, [Entry.step(step("q git")), use(1, ["u"]), :step(step("r make"))]) == []
}

test "a counterpart differs in at most half as many settings as the run has" {
  selected: [Str] = ["a make x=1 y=1 z=1"]
  written = plain(run(["two make x=1 y=2", "three make x=2 y=2 z=1 w=1", "same make z=1 y=1 x=1"]))
  expect found(selected, written) == ["two", "same"]
  expect found(selected, written, 0) == ["same"]
  expect found(selected, written, 3) == ["two", "three", "same"]
}

test "renaming a step isn't a difference, and rewiring one is" {
  selected: [Str] = ["a git", "b make in=a>tree"]
  expect found(selected, plain(run(["p git", "q make in=p>tree"])), 0) == ["p"]
  expect found(selected, plain(run(["o hg", "p git", "q make in=o>tree"])), 0) == []
}

test "of two matches that overlap, the closer wins, and then the earlier" {
  selected: [Str] = ["a sh run=test dir=src", "b sh run=pack dir=src"]
  written = plain(run(["p sh run=lint dir=src", "q sh run=test dir=src", "r sh run=pack dir=src"]))
  expect found(selected, written) == ["q"]
  expect found(["a sh", "b sh"], plain(run(["p sh", "q sh", "r sh"]))) == ["p"]
}

// ## From a selection to a template and back, on generated pipelines

// With few choices, runs often match and overlap.
type Choice = left | right
type DrawnValue = text(Choice) | steps_back(u8)
data DrawnStep { action: Choice, settings: List<(Choice, DrawnValue)> }

fn drawn_pipeline(drawn: [DrawnStep]) -> List<Entry> {
  List.filled_by(drawn.size, at => {
    var settings = Map<Name, Value>()
    for (name, value) in drawn[at].settings {
      settings[name.name] = match value {
        :text(text) => :text(text.name)
        :steps_back(_) if at == 0 => continue
        :steps_back(back) => :reference(Reference { step: "s{at - 1 - back % at}", output: "out" })
      }
    }

    Entry.step(Step { name: "s{at}", action: drawn[at].action.name, settings })
  })
}

test "whatever is found can all be extracted, and then dissolved" (
  drawn: List<DrawnStep>,
  first: u8,
  length: u8,
  max_differences: u8,
) {
  if drawn.is_empty() { return }
  original = drawn_pipeline(drawn)
  start = first % drawn.size
  selection = select(original, "s{start}", "s{min(start + length % 3, drawn.size - 1)}")
  runs = [copy selection.run] + selection.counterparts_beside(original, max_differences)
  for other in runs {
    pair = merging.merge([selection.run, other]).template
    parameters = pair.steps.sum(one => one.settings.count((_, slot) => slot is :parameter))
    expect parameters == selection.differences(other) and parameters <= max_differences
  }

  merged = merging.merge(runs)
  uses = merged.bindings.map(bindings => Use { template_id: 1, steps: bindings })
  written =
    extracting.extract_all(original, uses, 1, merged.template) else panic("two runs overlap")

  known: TemplatesById = Map.of_pairs([(1, copy merged.template)])
  entries.check(written, known)
  expect plain(entries.expand(written, known)) == original
  expect extracting.dissolve(written, 1, merged.template) == original
}
