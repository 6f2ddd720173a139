// The records of which pipelines use which templates. The database refuses to commit a pipeline
// that uses a template without one, and open revisions go by them to know whom to ask.
import server/db { Tx }
import ./access
import ./core/entries { Entry }
import ./revisions

// Returns the ids of the pipelines that use the template, in order.
pub fn users_of(edit tx: Tx, template_id: Int) -> List<Int> {
  tx.all<Int>("""
    select pipeline_id from {access.template_uses()} where template_id = {template_id}
    order by pipeline_id
    """)
}

// An owner has saved these entries in their pipeline, or has deleted it, which leaves none.
pub fn record_edit(edit tx: Tx, pipeline_id: Int, owner_id: Int, written: [Entry]) {
  record(edit tx, pipeline_id, owner_id, written)
  revisions.ask_again(edit tx, owner_id, entries.used_template_ids(written))
}

// Like `record_edit`, for a rewrite, which asks all its owners again at its end.
pub fn record(edit tx: Tx, pipeline_id: Int, owner_id: Int, written: [Entry]) {
  (uses, template_ids) = (access.template_uses(), entries.used_template_ids(written))
  ended = tx.execute_all<Int>("""
    delete from {uses} where pipeline_id = {pipeline_id} and template_id <> all({template_ids})
    returning template_id
    """)

  for template_id in ended {
    revisions.drop_if_no_use_is_left(edit tx, owner_id, template_id)
  }

  for template_id in template_ids {
    tx.execute("""
      insert into {uses} (pipeline_id, template_id) values ({pipeline_id}, {template_id})
      on conflict do nothing
      """)
  }
}
