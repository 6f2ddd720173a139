// A catalog of build pipelines, which merges nearly identical runs of steps into templates. Any
// number of copies can share the database.
//
// NOTES.md lists the rules that must always hold, and README.md says what keeps each of them.
// core/ has the logic, as pure functions. migrations.stet has the tables, and database.stet their
// rules. access.stet says who may reach which rows, and the modules named in `add_routes` have the
// routes.

import cores
import keys
import settings
import system
import server/config
import server/db { Db, Tx }
import server/http
import ./access { Role }
import ./accounts
import ./core/entries { Entry }
import ./core/extracting
import ./database
import ./locks
import ./pipelines
import ./proposals
import ./revisions
import ./rewrites
import ./stored_templates
import ./templates

// ## What's proved of every route, including any that's added later
// A proof can't see what a statement does, so the SQL in the functions named here is only tested.

// Only these functions write a pipeline.
claim never uses access.own_pipelines except [
  pipelines.save_new,
  pipelines.save_edited,
  pipelines.delete_pipeline,
]

claim never uses access.pipelines_to_rewrite except [rewrites.save]

// So no rewrite can skip asking its pipelines' owners again.
claim never uses rewrites.save except [rewrites.rewrite_each]

// What an owner saves is sound, given the templates that the same transaction read for it.
// `parts_for` claims that the parts that it keeps of them stand for the whole.
claim before pipelines.save_new(_, _, _, written) inside db.change { is_checked(written.value) }

claim before pipelines.save_edited(_, _, _, _, written) inside db.change {
  is_checked(written.value)
}

spec fn is_checked(written: [Entry]) -> Bool {
  any stored_templates.parts_for(_, asked, given) returned known {
    given.is_empty() and identical(asked, written) and entries.is_sound(written, known)
  }
}

// A rewrite replaces the pipeline that it has just read, in the way that its reason allows.
claim before rewrites.save(_, id, _, after, reason) inside db.change {
  last pipelines.find(_, asked) returned some(pipeline) and asked == id and match reason {
    :extraction(template_id, _) | :dissolving(template_id) =>
      keeps_steps(pipeline.written(), after, template_id)
    :revision(proposed) => is_revised(pipeline.written(), after, proposed)
  }
}

// The pipeline expands to the same steps, and its uses still fit, so it's as sound as it was
// (extracting.same_steps_stay_sound).
spec fn keeps_steps(before: [Entry], after: [Entry], template_id: Int) -> Bool {
  any stored_templates.whole(_, stored_id) returned template {
    stored_id == template_id
      and extracting.expand_alike(after, before, template_id, template)
      and extracting.still_fits(after, before, template_id, template)
  }
}

// Only the template's uses have changed. The pipeline is sound, given the new template and the
// others as that transaction has them.
spec fn is_revised(before: [Entry], after: [Entry], proposed: revisions.Stored) -> Bool {
  proposed.revision.leads_to(before, proposed.template_id, after)
    and last revisions.revised(_, _, _, _) returned checked
    and entries.is_sound(after, checked.1)
    and checked.1.get(proposed.template_id) is some(part)
    and entries.stands_for(part, proposed.revision.template, proposed.template_id, after)
}

// Nothing in a pipeline is ever executed.
claim never uses programs

// ## Serving

fn add_routes(edit router: http.Router<Text>) {
  accounts.add_routes(edit router)
  pipelines.add_routes(edit router)
  proposals.add_routes(edit router)
  templates.add_routes(edit router)
  router.health("/healthz", () => true)
}

// HOSTS lists the names that the server answers to, and DATABASE_URL names the database.
fn main() {
  system.private_file_modes()  // so that this machine's other users can't read what it saves
  host = settings.host("HOST") else "127.0.0.1"
  port = settings.port("PORT") else 8080
  admin_token = Keys.get("ADMIN_TOKEN") else fail config.invalid("ADMIN_TOKEN", "it isn't set")
  if not keys.has_min_size(admin_token, 16) {
    fail config.invalid("ADMIN_TOKEN", "it's under 16 bytes, so it could be guessed")
  }

  http_config = http.Config { staff_role: Int(Role.staff) }

  // Check the settings first, since a migration can't be undone.
  http_config.validate(host)

  // Transactions behave as if they ran one at a time, across all copies of the server. So what a
  // handler has checked is still true when it commits.
  var opened = db.open_from_settings(db.all_serializable())
  opened.max_write_pause = locks.max_for_edits  // while one that keeps conflicting runs alone
  opened.migrate<database.Migrations>()

  // Up to four cores serve requests. They share what's created above, and the database's
  // connections. Each has its own copy of anything that's created inside this call.
  cores.each(config.core_count(port), _ => {
    with Db = opened {
      http.serve(
        host,
        port,
        http_config,
        request => access.sign_in(request, admin_token),
        http.json_errors,
        add_routes,
      )
    }
  })
}
