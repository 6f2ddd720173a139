// The routes for pipelines.
import error
import json { Json }
import sql { Row }
import server/db { Tx }
import server/http { Created, SignedIn }
import server/row_ids { Id }
import server/verbs { Verbs }
import ./access { Pipelines }
import ./core/entries { Entries }
import ./core/steps { Name }

pub fn add_routes(edit router: http.Router<Text>) { router.change("POST /pipelines", add_pipeline) }

pub data Pipeline is Json, Row {
  id: Id<Pipelines>,
  owner_id: Int,
  name: Text,
  version: Int,
  entries: json.AsText<Entries>,
}

Pipeline is row_ids.Searchable { skip entries }

data NewPipeline is Json { name: Name, entries: Entries }

fn add_pipeline(member: SignedIn<Text>, edit tx: Tx, new: NewPipeline) -> Created<Pipeline> {
  check_entries(new.entries)
  Created(
    tx.execute_one<Pipeline>("""
      insert into {access.own_pipelines(member)} (owner_id, name, entries)
      values ({access.account_id(member)}, {new.name}, {json.AsText(new.entries)})
      on conflict (name) do nothing returning *
      """)
      else fail error.conflict("Another pipeline has that name.", code: "name_taken")
  )
}

const max_steps = 500
const max_bytes = 256 << 10

// The limits are on the expanded steps, so that they never stop an extraction or its undoing.
fn check_entries(written: Entries) {
  expanded = entries.expand(written.value)
  if expanded.size > max_steps or json.encode(expanded).size > max_bytes {
    fail error.bad_request(
      "A pipeline may expand to {max_steps} steps and {max_bytes} bytes of JSON.",
      code: "too_large",
    )
  }

  if steps.first_fault(expanded) is some(fault) { fail refusal(fault) }
}

fn refusal(fault: steps.Fault) -> error.Error {
  match fault {
    :repeated_name(step) =>
      error.with_field(error.bad_request("Two steps have this name.", code: "repeated_name"), step)
    :no_earlier_step(step, setting) => error.with_field(
      error.bad_request("A reference has to name an earlier step.", code: "no_earlier_step"),
      "{step}.{setting}",
    )
  }
}
