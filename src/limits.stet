// The manager's table of limits, which is replaced as a whole.
import error
import json { Json }
import server/db { Tx }
import server/http
import server/verbs { Verbs }
import ./access { Login, Manager, User }
import ./cold { Band, Limits }

pub fn add_routes(edit router: http.Router<Login>) {
  router.query("GET /limits", show_limits)
  router.change("PUT /limits", set_limits)
}

pub fn load(edit tx: Tx) -> Limits {
  // allow(slow-guard): there are at most 201 bands, and a table that was edited by hand is caught.
  Limits { bands: tx.all<Band>("select * from {access.bands()} order by down_to_celsius desc") }
}

data Table is Json { bands: List<Band> }

fn show_limits(_: User, edit tx: Tx) -> Table { Table { bands: load(edit tx).bands } }

fn set_limits(manager: Manager, edit tx: Tx, table: Table) {
  error.check(
    cold.is_consistent(table.bands),
    "Give each temperature one limit, and don't allow more minutes in colder weather.",
    code: "inconsistent_limits",
  )

  tx.execute("delete from {access.bands_to_set(manager)}")
  _ = tx.insert_all(access.bands_to_set(manager), table.bands)
}
