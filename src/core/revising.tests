import ./samples { fetch_and_build, proposed }

fn drafted(lines: [Str]) -> Revision { draft(fetch_and_build(), proposed(lines)) }

test "a revision may keep, move, change, add and remove steps" {
  expect drafted(["0:fetch git depth=1", "1:build make in=0>tree target=?"]).template
    == fetch_and_build()
  expect drafted(["1:first bazel target=?", "scan trivy src=0>out", "0:last hg"]).was
    == [some(1), none, some(0)]

  lines = ["scan trivy key=login>token", "1:build make target=all"]
  expect drafted(lines).as_proposed() == proposed(lines)
}

test "an old step is kept at most once, and has to exist" {
  expect drafted(["0:a git", "b lint", "0:c git"]) fails :bad_was(2)
  expect drafted(["2:a git"]) fails :bad_was(0)
  expect drafted(["-1:a git"]) fails :bad_was(0)
}

test "an inner reference is to an earlier step of the new list" {
  position = each(-1, 1, 2, 3)
  expect drafted(["0:a git", "1:b make in={position}>tree", "c lint"]) fails :no_earlier_step(
    1,
    "in",
  )
}

test "a step only has the parameters that it had" {
  expect drafted(["0:a git depth=?"]) fails :new_parameter(0, "depth")
  expect drafted(["1:b make in=?"]) fails :new_parameter(0, "in")
  expect drafted(["1:b make", "0:a git target=?"]) fails :new_parameter(1, "target")
  expect drafted(["0:a git", "b make target=?"]) fails :new_parameter(1, "target")
}

test "a revision has 1 to 500 steps" {
  expect drafted([]) fails :no_steps
  expect drafted(["a git"; 500]).was.size == 500
  expect drafted(["a git"; 501]) fails :too_many_steps
}
