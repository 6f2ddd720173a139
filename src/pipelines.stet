// The routes for pipelines.
import error
import json { Json }
import sql { Row }
import server/db { Tx }
import server/http { Created, SignedIn }
import server/row_ids { Id }
import server/verbs { Verbs }
import ./access { Pipelines }
import ./core/entries { Entries }
import ./core/steps { Name }

pub fn add_routes(edit router: http.Router<Text>) { router.change("POST /pipelines", add_pipeline) }

pub data Pipeline is Json, Row {
  id: Id<Pipelines>,
  owner_id: Int,
  name: Text,
  version: Int,
  entries: json.AsText<Entries>,
}

Pipeline is row_ids.Searchable { skip entries }

data NewPipeline is Json { name: Name, entries: Entries }

fn add_pipeline(member: SignedIn<Text>, edit tx: Tx, new: NewPipeline) -> Created<Pipeline> {
  Created(
    tx.execute_one<Pipeline>("""
      insert into {access.own_pipelines(member)} (owner_id, name, entries)
      values ({access.account_id(member)}, {new.name}, {json.AsText(new.entries)})
      on conflict (name) do nothing returning *
      """)
      else fail error.conflict("Another pipeline has that name.", code: "name_taken")
  )
}
