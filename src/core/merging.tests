import ./samples { binding, fetch_and_build, run }

fn parameters(template: Template) -> List<Text> {
  template.steps.flat_map(step => {
    step.settings.keys().filter(name => step.has_parameter(name)).map(name => "{step.name}.{name}")
  })
}

test "what the runs share is fixed, even the wiring between steps of other names" {
  merged = merge([
    run(["fetch git depth=1", "build make in=fetch>tree target=web"]),
    run(["get git depth=1", "compile make target=api in=get>tree"]),
  ])

  expect merged.template == fetch_and_build()
  expect merged.bindings[1] == [binding("get"), binding("compile target=api")]
}

test "identical runs make a template with no parameters" {
  same = run(["a git key=login>token", "b make in=a>tree"])
  expect parameters(merge([same, same]).template) == []
}

test "a setting that only some runs have is a parameter" {
  merged = merge([run(["a git x=1"]), run(["a git y=2"]), run(["a git x=1 y=2"])])
  expect parameters(merged.template) == ["a.x", "a.y"]
  expect merged.bindings[0] == [binding("a x=1")]
}

test "a reference is a parameter if the runs wire it differently" {
  other = each("b>out", "a>log", "outside>out", "text")
  merged = merge([run(["a x", "b x", "c y in=a>out"]), run(["a x", "b x", "c y in={other}"])])
  expect parameters(merged.template) == ["c.in"]
}

test "a reference that's spelled the same isn't a parameter, even if the names are swapped" {
  runs = [run(["a x", "b x", "c y in=a>out"]), run(["b x", "a x", "c y in=a>out"])]
  merged = merge(runs)
  expect parameters(merged.template) == []
  expect merged.template.expand(merged.bindings[1]) == runs[1]
}

test "a reference is a parameter if two counterparts differ, though each is like the first run" {
  selected = run(["a x", "b x", "c y in=a>out"])
  (renamed, swapped) = (run(["p x", "q x", "c y in=p>out"]), run(["b x", "a x", "c y in=a>out"]))
  expect parameters(merge([selected, renamed]).template) == []
  expect parameters(merge([selected, swapped]).template) == []
  expect parameters(merge([selected, renamed, swapped]).template) == ["c.in"]
}

test "without the one run that differed, a parameter is fixed, wired inside or dropped" {
  whole = merge([
    run(["pull git depth=9 key=k", "make make in=cache>tree target=docs"]),
    run(["fetch git depth=1", "build make in=fetch>tree target=web"]),
    run(["get git depth=1", "compile make in=get>tree target=api"]),
  ])

  expect parameters(whole.template) == ["pull.depth", "pull.key", "make.in", "make.target"]
  rest = merge_again(whole.template, whole.bindings[1..])
  expect rest.template == fetch_and_build()
  expect rest.bindings[1] == [binding("get"), binding("compile target=api")]
}

test "merging all the same runs again changes nothing" {
  whole = merge([run(["a git x=1", "b make in=a>tree"]), run(["c git y=2", "d make in=c>tree"])])
  expect merge_again(whole.template, whole.bindings) == whole
}
