import ./samples { step }

test "a reference may point to any earlier step" {
  expect first_fault([]) is none
  expect first_fault([step("a git"), step("b make"), step("c tar x=a>tree y=b>bin")]) is none
}

test "a reference may not point forward, to its own step or to nothing" {
  target = each("b", "c", "nowhere")
  expect first_fault([step("a git"), step("b make x={target}>out"), step("c tar")])
    == :no_earlier_step("b", "x")
}

test "two steps may not share a name" {
  expect first_fault([step("a git"), step("b make"), step("a tar")]) == :repeated_name("a")
}
