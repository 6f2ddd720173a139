import ./samples { fetch_and_build, run, step, use }

fn known() -> TemplatesById { Map.of_pairs([(7, fetch_and_build())]) }

test "references cross into and out of a use" {
  written = [
    Entry.step(step("pick choose")),
    use(7, ["a", "b target=pick>name"]),
    :step(step("pack tar in=b>binary")),
  ]

  check(written, known())
  expect expand(written, known()) == run([
    "pick choose",
    "a git depth=1",
    "b make in=a>tree target=pick>name",
    "pack tar in=b>binary",
  ])
}

test "the limit on steps counts those inside templates" {
  uses = List.filled_by(250, i => use(7, ["a{i}", "b{i}"]))
  check(uses, known())
  expect check(uses + [Entry.step(step("more make"))], known()) fails :too_large
}

test "the limit on bytes is exact, and counts the steps inside templates" {
  bare = expand([use(7, ["a", "b target="])], known()).sum(one => json.encode(one).size)
  filler = "x".repeat((256 << 10) - bare)
  check([use(7, ["a", "b target={filler}"])], known())
  expect check([use(7, ["a", "b target={filler}x"])], known()) fails :too_large
}
