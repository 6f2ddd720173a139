import json
import ./samples { binding, fetch_and_build, plain, run, use }

fn web_use() -> Use {
  Use { template_id: 7, steps: [binding("a"), binding("b target=web")] }
}

test "extracting replaces only the run, and dissolving puts it back" {
  (before, after) = (plain(run(["login key"])), plain(run(["pack tar in=b>binary"])))
  written = before + plain(run(["a git depth=1", "b make in=a>tree target=web"])) + after
  extracted = extract(written, web_use(), fetch_and_build()) else panic("the run is there")
  expect extracted == before + [Entry.use(web_use())] + after
  expect dissolve(extracted, 7, fetch_and_build()) == written
}

test "several runs of a pipeline are replaced together, in any order, or not at all" {
  (first, second) = (web_use(), Use { template_id: 7, steps: [binding("c"), binding("d")] })
  written = plain(run([
    "a git depth=1",
    "b make in=a>tree target=web",
    "c git depth=1",
    "d make in=c>tree",
  ]))
  expect extract_all(written, [second, first], 7, fetch_and_build())
    == [Entry.use(first), :use(second)]
  expect extract_all(written[..3], [first, second], 7, fetch_and_build()) is none
  expect extract_all(written, [first, first], 7, fetch_and_build()) is none
}

// The proofs leave this out, since they don't know how long a value's JSON is.
test "a step's JSON is as long in whatever order its settings come" (one: Step) {
  backward = Map.of(one.settings.keys().reversed(), name => (copy name, copy one.settings[name]))
  expect json.encode(Step { ..one, settings: backward }).size == json.encode(one).size
}

test "a run that has been edited, split or cut short isn't extracted" {
  for lines in [
    run(["a git depth=1", "b make in=a>tree target=api"]),
    run(["a git depth=1", "c make in=a>tree target=web"]),
    run(["a git depth=1", "new lint", "b make in=a>tree target=web"]),
    run(["a git depth=1"]),
  ] {
    expect extract(plain(lines), web_use(), fetch_and_build()) is none
  }
}

test "dissolving writes back every use of its template, and no other's" {
  written = [use(7, ["a", "b"]), use(8, ["c"]), use(7, ["d", "e"])]
  expect dissolve(written, 7, fetch_and_build())
    == plain(run(["a git depth=1", "b make in=a>tree"]))
      + [use(8, ["c"])]
      + plain(run(["d git depth=1", "e make in=d>tree"]))
}
