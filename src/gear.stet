// The exchange's own equipment.
import json { Json }
import sql { Row }
import server/db { Tx }
import server/http { Created }
import server/row
import server/row_ids { Id }
import server/tables
import server/verbs { Verbs }
import ./access { Operator }
import ./fields { Name }

pub fn add_routes(edit router: http.Router<Text>) { router.change("POST /switches", add_switch) }

// ## Switches

pub data Switch is Json, Row { id: Id<Switch>, name: Text, city: Text }
pub Switch is tables.Shared { name = "switch" }

pub Switch is row_ids.Table {
  Key = Int
  fn column() -> row_ids.Column { Switch.whole().ids_in("id") }
}

data SwitchInput is Json { name: Name, city: Name }

fn add_switch(_: Operator, edit tx: Tx, input: SwitchInput) -> Created<Switch> {
  Created(
    row.required(
      tx.execute_one<Switch>(
        "insert into {Switch.rows()} (name, city) values ({input.name}, {input.city}) returning *"
      )
    )
  )
}
