import ./samples { binding, fetch_and_build, run }

test "a use has its own step names and arguments" {
  expect fetch_and_build().expand([binding("get"), binding("compile target=web")])
    == run(["get git depth=1", "compile make in=get>tree target=web"])
}

test "a parameter with no argument leaves its setting out" {
  expect fetch_and_build().expand([binding("a"), binding("b")])
    == run(["a git depth=1", "b make in=a>tree"])
}

test "a use binds every step, and only has arguments for parameters" {
  template = fetch_and_build()
  expect template.accepts([binding("a"), binding("b target=c>name")])
  expect not template.accepts([binding("a")])
  expect not template.accepts([binding("a depth=2"), binding("b")])
  expect not template.accepts([binding("a target=web"), binding("b")])
}

test "narrowing keeps only the parameters that have arguments" {
  template = fetch_and_build()
  (bare, targeted) = ([binding("a target=x"), binding("b")], [binding("c"), binding("d target=x")])
  expect template.narrowed_to([copy bare[..], copy targeted[..]]) == template
  expect template.narrowed_to([copy bare[..]]).steps.map(step => step.settings.keys())
    == [["depth"], ["in"]]
}

test "widening puts back the parameters that have arguments, and leaves other settings alone" {
  bare = fetch_and_build().narrowed_to([])
  expect bare.widened_to([[binding("a"), binding("b")]]) == bare
  expect bare.widened_to([[binding("a depth=2"), binding("b target=x")]]) == fetch_and_build()
}
