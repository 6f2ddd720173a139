// Judges answers that were sent to one extraction at the same time, by looking for an order in
// which they'd have got the same replies one after another. Each owner has one run.

// `answers` is by owner.
pub data Standing { status: Text = "open", answers: Map<Int, Text> }

// The proposal as a reply shows it, or else the status and code of a refusal.
pub type Outcome = shown(Standing) | refused(Int, Text)

pub data Answer { owner_id: Int, verb: Text, outcome: Outcome }

// `edited` has the owners whose runs have changed.
fn Standing.take_answer(edit self, owner_id: Int, verb: Str, edited: Set<Int> = Set()) -> Outcome {
  if not @answers.has(owner_id) { return :refused(403, "") }
  if @status != "open" { return :refused(409, "closed") }

  if verb == "agree" {
    would_apply = @answers.all((id, answer) => id == owner_id or answer == "agreed")
    if edited.has(owner_id) or (would_apply and @answers.any((id, _) => edited.has(id))) {
      return :refused(409, "run_changed")
    }

    @answers[owner_id] = "agreed"
    if would_apply { @status = "applied" }
  } else if verb == "leave" and @answers.size > 2 {
    _ = @answers.swap_remove(owner_id)
  } else {
    @answers[owner_id] = "declined"
    @status = "declined"
  }

  :shown(self)
}

pub fn fit_some_order(
  before: Standing,
  answers: [Answer],
  after: Standing,
  edited: Set<Int> = Set(),
) -> Bool {
  // One that changes nothing, and fits here, may as well come first.
  rest = answers.filter(one => {
    var next = copy before
    next.take_answer(one.owner_id, one.verb, edited) != one.outcome or next != before
  })

  if rest.is_empty() { return before == after }
  for at, one in rest {
    var next = copy before
    if next.take_answer(one.owner_id, one.verb, edited) == one.outcome
        and fit_some_order(next, rest[..at] + rest[at + 1..], after, edited) {
      return true
    }
  }

  false
}

test "two agreements fit no order if neither saw the other" {
  standing = Standing { answers: Map.of_pairs([(1, "waiting"), (2, "waiting")]) }
  var (first, second) = (copy standing, copy standing)
  early = Answer { owner_id: 1, verb: "agree", outcome: first.take_answer(1, "agree") }
  blind = Answer { owner_id: 2, verb: "agree", outcome: second.take_answer(2, "agree") }
  late = Answer { owner_id: 2, verb: "agree", outcome: first.take_answer(2, "agree") }
  expect fit_some_order(standing, [late, early], first)
  expect not fit_some_order(standing, [blind, early], first)
  expect not fit_some_order(standing, [late, early], second)
}
