// Statements that go straight to the scene's database.
import json
import sql
import server/db { Db }
import server/test_db
import /src/core/samples { fetch_and_build }

// Sends the statements past the routes in one transaction, as another program would. Returns the
// name of the rule that refuses them, so that a test doesn't pass by breaking some other rule.
pub fn broken_rule(statements: [sql.Statement]) -> Text? {
  with db.Pool = db.new_pool(), Db = test_db.of_scene() {
    db.transaction(tx => for statement in statements { tx.execute(statement) }) catch e {
      return "{e.log_tag()}"
    }
  }

  none
}

// Its id is 1.
pub fn add_sample_template() {
  body = json.AsText(fetch_and_build())
  expect broken_rule(["insert into template (owner_id, name, body) values (1, 'make', {body})"])
    is none
}
