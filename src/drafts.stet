// Searches the catalog for a run's counterparts, and drafts the template that they could share.
import error
import json { Json }
import server/db { Tx }
import ./access
import ./core/merging { Run }
import ./core/search { Selection }
import ./core/steps { Name }
import ./core/templates { Binding, Template }
import ./pipelines { Pipeline }
import ./refusals

// `pipelines` limits the search to those. The selected run is included either way.
pub data Request is Json {
  name: Name,
  pipeline_id: Int,
  first_step: Name,
  last_step: Name,
  max_differences: Size? = none,
  pipelines: List<Int>? = none,
}

pub data DraftRun { pipeline_id: Int, owner_id: Int, bindings: List<Binding> }

// The selected run comes first. If `is_partial`, there were more counterparts than a draft holds.
pub data Draft { name: Name, template: Template, runs: List<DraftRun>, is_partial: Bool }

const max_runs = 500
const max_run_bytes = 8 << 20  // of all the runs together

// The runs are those of the catalog at one moment.
pub fn draft(request: Request) -> Draft {
  found = db.snapshot(tx => find_runs(edit tx, request))
  if found.runs.size < 2 {
    fail error.conflict("No other run is enough like this one.", code: "no_counterparts")
  }

  merged = merging.merge(found.runs)
  if json.encode(merged.template).size > templates.max_bytes {
    fail error.conflict("The runs differ in too many settings.", code: "too_large")
  }

  runs = List.filled_by(found.runs.size, i => DraftRun {
    pipeline_id: found.places[i].pipeline_id,
    owner_id: found.places[i].owner_id,
    bindings: merged.bindings[i],
  })

  Draft { name: request.name, template: merged.template, runs, is_partial: found.is_partial }
}

// ## Searching

data Place { pipeline_id: Int, owner_id: Int }

// `places` has an item for each run.
type Found {
  runs: List<Run> = [],
  places: List<Place> = [],
  bytes: Int = 0,
  is_partial: Bool = false,
}

fn Found.add(edit self, pipeline: Pipeline, take runs: List<Run>) {
  for run in take runs {
    @bytes += json.encode(run).size
    if @runs.size == max_runs or @bytes > max_run_bytes {
      @is_partial = true
      return
    }

    @runs.push(run)
    @places.push(Place { pipeline_id: pipeline.id.value, owner_id: pipeline.owner_id })
  }
}

fn find_runs(edit tx: Tx, request: Request) -> Found {
  source = error.found(pipelines.find(edit tx, request.pipeline_id))
  selection = search.select(source.written(), request.first_step, request.last_step) catch bad {
    fail refusals.bad_selection(bad)
  }

  max_differences = request.max_differences else selection.usual_max_differences()
  var found = Found {}
  found.add(source, [selection.run])
  for id in candidate_ids(edit tx, request, selection) {
    if id == source.id.value {
      found.add(source, selection.counterparts_beside(source.written(), max_differences))
    } else {
      other = pipelines.find(edit tx, id) else panic("this transaction has just seen it")
      found.add(other, selection.counterparts(other.written(), max_differences))
    }

    if found.is_partial { break }
  }

  found
}

// Only a pipeline that has each of the run's actions is worth reading.
fn candidate_ids(edit tx: Tx, request: Request, selection: Selection) -> List<Int> {
  actions = Set.of(selection.run.map(step => copy step.action)).keys()
  var rows = access.pipelines().where("actions @> to_jsonb({actions}::text[])")
  if request.pipelines is some(ids) { rows = rows.where("id = any({ids})") }
  tx.all<Int>("select id from {rows} order by id")
}
