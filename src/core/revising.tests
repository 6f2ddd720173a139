import ./samples { fetch_and_build, plain, proposed, run, use }

fn drafted(lines: [Str]) -> Revision { draft(fetch_and_build(), proposed(lines)) }

test "a revision may keep, move, change, add and remove steps" {
  expect drafted(["0:fetch git depth=1", "1:build make in=0>tree target=?"]).template
    == fetch_and_build()
  expect drafted(["1:first bazel target=?", "scan trivy src=0>out", "0:last hg"]).was
    == [some(1), none, some(0)]

  lines = ["scan trivy key=login>token", "1:build make target=all"]
  expect drafted(lines).as_proposed() == proposed(lines)
}

test "an old step is kept at most once, and has to exist" {
  expect drafted(["0:a git", "b lint", "0:c git"]) fails :bad_was(2)
  expect drafted(["2:a git"]) fails :bad_was(0)
  expect drafted(["-1:a git"]) fails :bad_was(0)
}

test "an inner reference is to an earlier step of the new list" {
  position = each(-1, 1, 2, 3)
  expect drafted(["0:a git", "1:b make in={position}>tree", "c lint"]) fails :no_earlier_step(
    1,
    "in",
  )
}

test "a step only has the parameters that it had" {
  expect drafted(["0:a git depth=?"]) fails :new_parameter(0, "depth")
  expect drafted(["1:b make in=?"]) fails :new_parameter(0, "in")
  expect drafted(["1:b make", "0:a git target=?"]) fails :new_parameter(1, "target")
  expect drafted(["0:a git", "b make target=?"]) fails :new_parameter(1, "target")
}

test "a revision has 1 to 500 steps" {
  expect drafted([]) fails :no_steps
  expect drafted(["a git"; 500]).was.size == 500
  expect drafted(["a git"; 501]) fails :too_many_steps
}

// ## What happens to a use

fn revised(written: [Entry], lines: [Str]) -> List<Entry> { drafted(lines).applied_to(written, 7) }

test "a kept step keeps its name, and its arguments for what's still a parameter" {
  written = [use(7, ["a", "b target=web"])]
  expect revised(written, ["1:x bazel target=?", "0:y hg"]) == [use(7, ["b target=web", "a"])]
  expect revised(written, ["0:x git", "1:y make target=all"]) == [use(7, ["a", "b"])]
  expect revised(written, ["1:y make"]) == [use(7, ["b"])]
}

test "nothing outside the template's uses changes" {
  (before, after) = (plain(run(["login key"])), [use(8, ["c", "d target=b>name"])])
  expect revised(before + [use(7, ["a", "b"])] + after, ["0:x git"])
    == before + [use(7, ["a"])] + after
  expect revised(before + after, ["scan trivy"]) == before + after
}

test "new steps take the first free names, in the pipeline's order" {
  others = plain(run(["scan-2 audit"])) + [use(8, ["scan-4"])]
  written = [use(7, ["a", "b"]), use(7, ["c", "d"])] + others
  expect revised(written, ["scan trivy", "0:x git", "scan grype"])
    == [use(7, ["scan", "a", "scan-3"]), use(7, ["scan-5", "c", "scan-6"])] + others
}

test "one label's numbered name may be another's label" {
  expect revised([use(7, ["a", "b"])], ["s x", "s-2 x", "s x", "s-3 x"])
    == [use(7, ["s", "s-2", "s-3", "s-3-2"])]
}

test "a new step doesn't take the name of one that's removed" {
  expect revised([use(7, ["fetch", "build"])], ["0:fetch git", "build bazel"])
    == [use(7, ["fetch", "build-2"])]
}

test "a new step's name has at most 100 characters" {
  (fits, long) = ("é".repeat(98), "é".repeat(99))
  expect revised([use(7, ["a", long])], ["{fits} x", "{fits} x"]) == [use(7, [fits, "{fits}-2"])]
  expect revised([use(7, ["a", "b"])], ["{long} x"]) == [use(7, [long])]
  expect revised([use(7, ["a", long])], ["{long} x"]) fails :long_name(_)
}

test "no more new steps are named than a pipeline holds" {
  written = List.filled_by(250, i => use(7, ["a{i}", "b{i}"]))
  expect revised(written, ["s x"; 2]).last() == use(7, ["s-499", "s-500"])
  expect revised(written, ["s x"; 3]) fails :too_large
}
