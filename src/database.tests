// The database keeps these rules itself, whatever a route does.
import keys
import sql
import server/scenarios
import server/test_db
import ./office { bill, with_server }

with scenarios
with keys.Keys, KeyChecks = office.secrets()

fn is_refused(statement: sql.Statement) -> Bool {
  with db.Pool = db.new_pool(), db.Db = test_db.of_scene() {
    _ = db.execute(statement) catch _ { return true }
  }

  false
}

test "the database refuses a decision that isn't a bookkeeper's" {
  with_server(() => {
    _ = office.add_client("Bakery").add_supplier("Power")
    (partner, client, bookkeeper) = (1, 2, 3)
    for account in [partner, client, bookkeeper] {
      expect is_refused("""
        insert into decision (client_id, supplier_id, month, verdict, reason, decided_by)
        values (1, 1, '2027-01', 'excused', 'Shut', {account})
        """)
        == (account != bookkeeper)
    }
  })
}

test "the database refuses a second copy of a document" {
  with_server(() => {
    _ = office.add_client("Bakery").submit([bill("1", "2027-01-05"), bill("2", "2027-01-05")])
    for key in ["1", "3"] {
      expect is_refused("update document set number_key = {key} where id = 2") == (key == "1")
    }
  })
}
