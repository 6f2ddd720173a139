// Reads templates from the database, whole or just as much as one pipeline needs.
import json
import sql { Row }
import server/db { Tx }
import server/row
import ./access
import ./core/entries { Entry, TemplatesById }
import ./core/templates { Template }

pub data Stored is Row {
  id: Int,
  owner_id: Int,
  name: Text,
  version: Int,
  body: json.AsText<Template>,
}

pub fn find(edit tx: Tx, id: Int) -> Stored? { tx.find<Stored>(access.templates(), id) }

// The template has to exist.
pub fn whole(edit tx: Tx, id: Int) -> Template { row.required(find(edit tx, id)).body.value }

// ## The parts that a pipeline needs
// A pipeline's templates may be far larger than it is, since it needn't use their parameters. So
// only the part of each that its uses need is kept.

// Reads the templates one at a time, apart from those that are `given`. It stops at a use that
// `entries.check` is sure to refuse.
pub fn parts_for(edit tx: Tx, written: [Entry], given: TemplatesById = Map()) -> TemplatesById {
  claim if succeeds {
    every id, part in given { identical(result.get(id), some(part)) }
  }

  claim if succeeds {
    every id, part in result {
      given.has(id) or any find(_, asked) returned some(stored) {
        asked == id and entries.stands_for(part, stored.body.value, id, written)
      }
    }
  }

  var known = copy given, step_count = 0, bytes = 0
  for entry in written {
    :use(use) = entry else continue
    id = use.template_id
    if known.has(id) { continue }

    stored = find(edit tx, id) else break
    known[id] = entries.needed_part(stored.body.value, id, written)
    if not known[id].accepts(use.steps) { break }

    expanded = known[id].expand(use.steps)
    step_count += expanded.size
    bytes += expanded.sum(step => json.encode(step).size)
    if step_count > entries.max_steps or bytes > entries.max_bytes { break }
  }

  known
}

// When one template is revised, its users often share others. This keeps those without their
// parameters, so that they can be `given` to `parts_for` and aren't read again for each user.
pub type Cache { revised_id: Int, bare: TemplatesById = Map(), bytes: Int = 0 }

const max_cached_bytes = 8 << 20

pub fn Cache.new(revised_id: Int) -> Cache { Cache { revised_id } }

// A stored pipeline's uses fit, so each of its arguments is for a parameter. The parts have their
// settings in another order than the templates do, so they suit a check and not a preview.
pub fn Cache.other_parts(edit self, edit tx: Tx, stored: [Entry]) -> TemplatesById {
  if @bytes > max_cached_bytes { self = Cache(@revised_id) }

  var parts = TemplatesById()
  for id in entries.used_template_ids(stored) {
    if id == @revised_id { continue }
    if not @bare.has(id) {
      @bare[id] = whole(edit tx, id).narrowed_to([])
      @bytes += json.encode(@bare[id]).size
    }

    parts[id] = @bare[id].widened_to(entries.uses_of(stored, id))
  }

  parts
}
