// A service where electronics buyers pool their purchase prices in secret, and learn how their own
// compare. NOTES.md lists the rules that must always hold, and README.md says what checks each.

import cores
import settings
import system
import server/auth
import server/config
import server/http
import server/members
import server/private_rows
import server/saved_state
import ./access
import ./accounts
import ./catalog
import ./closing
import ./companies
import ./curve
import ./privacy
import ./purchases
import ./references
import ./results
import ./rounds
import ./state { database, operator_role }

// A request can only read the purchases of the member who sent it. The closing job reads them all,
// and returns only benchmarks.
claim never uses private_rows.read_as except [access.viewer_for, closing.market_for]
claim never uses closing.market_for except [closing.work_out_benchmarks]

// Every curve comes from the one function that's proved to keep to a round's thresholds.
claim never uses curve.fit except [closing.benchmarks_for]

// Only closing saves benchmarks, and a route gets them only as they're chosen for its caller.
claim never uses state.State.publish except [closing.publish]
claim never uses state.State.publication except [access.Viewer.results]

fn add_routes(edit router: http.Router<Text>) {
  accounts.add_routes(edit router)
  companies.add_routes(edit router)
  rounds.add_routes(edit router)
  catalog.add_routes(edit router)
  references.add_routes(edit router)
  purchases.add_routes(edit router)
  closing.add_routes(edit router)
  results.add_routes(edit router)
  router.health("/healthz", () => true)
}

fn sign_in(request: http.SignInRequest) -> auth.SignIn<Text> {
  members.identify_caller(request, database.members())
}

fn main() {
  system.private_file_modes()  // so that this machine's other users can't read what it saves
  host = settings.host("HOST") else "127.0.0.1"
  port = settings.port("PORT") else 8080
  http_config = http.Config {
    max_body: 65_536,
    staff_role: operator_role,
    logged_params: ["id"],  // The log shows each write's :id, so it mustn't be a secret.
  }

  // Check the settings first, since opening the data may upgrade it, and that can't be undone.
  http_config.validate(host)
  with saved_state.Store = database.open() {
    accounts.add_operator_from_env()
    cores.each(config.core_count(port), _ => {
      http.serve(
        host,
        port,
        http_config,
        sign_in,
        http.coded_errors,
        add_routes,
        store: database.upkeep(),
      )
    })
  }
}
