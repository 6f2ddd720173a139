// How refusals are put to the caller: the faults that core/ finds, and any that several checks
// share. One that only a single check makes is worded there.
import error
import ./core/entries
import ./core/revising
import ./core/search

// For a request whose body is well formed, but breaks one of the catalog's rules.
pub fn invalid(field: Str, take reason: error.Sentence, code: error.Sentence) -> error.Error {
  error.with_field(error.bad_request(reason, code), field)
}

// ## Pipelines

pub fn name_taken() -> error.Error {
  error.conflict("Another pipeline has that name.", code: "name_taken")
}

pub fn bad_entries(refusal: entries.Refusal) -> error.Error {
  (field, reason, code) = explain(refusal)
  invalid(field, reason, code)
}

// Returns the field that's at fault, the reason and the code.
fn explain(refusal: entries.Refusal) -> (Text, error.Sentence, error.Sentence) {
  match refusal {
    :no_such_template(at) =>
      ("entries[{at}]", "There's no template with that id.", "no_such_template")
    :misfit(at) => (
      "entries[{at}]",
      "A use names each of the template's steps, and only has arguments for its parameters.",
      "misfit",
    )
    :too_large => (
      "entries",
      "A pipeline may expand to {entries.max_steps} steps and {entries.max_bytes} bytes of JSON.",
      "too_large",
    )
    :long_name(label) =>
      (copy label, "With its number, this step's name would be over 100 characters.", "long_name")
    :miswired(:repeated_name(step)) => (copy step, "Two steps have this name.", "repeated_name")
    :miswired(:no_earlier_step(step, setting)) =>
      ("{step}.{setting}", "A reference has to name an earlier step.", "no_earlier_step")
  }
}

// ## Extractions

pub fn bad_selection(bad: search.BadSelection) -> error.Error {
  match bad {
    :no_such_step => error.bad_request("The pipeline has no such step.", code: "{bad}")
    :backward => error.bad_request("The last step comes before the first.", code: "{bad}")
    :includes_template => error.bad_request("A run can't include a template.", code: "{bad}")
  }
}

pub fn run_changed(pipeline_id: Int) -> error.Error {
  error.conflict(
    "The run in pipeline {pipeline_id} has changed since this was proposed.",
    code: "run_changed",
  )
}

// ## Revisions

pub fn bad_revision(flaw: revising.Flaw) -> error.Error {
  match flaw {
    :no_steps => invalid("steps", "A template needs a step.", code: "no_steps")
    :too_many_steps =>
      invalid("steps", "A template has at most {entries.max_steps} steps.", code: "too_large")
    :bad_was(at) => invalid(
      "steps[{at}].was",
      "It has to be the position of one of the template's steps, which is only kept once.",
      code: "bad_was",
    )
    :no_earlier_step(at, setting) => invalid(
      "steps[{at}].settings.{setting}",
      "An inner position has to be an earlier step's.",
      code: "no_earlier_step",
    )
    :new_parameter(at, setting) => invalid(
      "steps[{at}].settings.{setting}",
      "A step can only keep the parameters that it has.",
      code: "new_parameter",
    )
  }
}

// `refusal` is what's wrong with the entries that a revision would leave in this pipeline.
pub fn breaks_pipeline(id: Int, name: Str, refusal: entries.Refusal) -> error.Error {
  (field, reason, _) = explain(refusal)
  error.with_field(
    error.conflict("The revision would break pipeline {id}. {reason}", code: "breaks_pipeline"),
    "{name}.{field}",
  )
}
