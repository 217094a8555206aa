// Publishes service bulletins for a helicopter gearbox. NOTES.md has the rules that must always
// hold, and README.md says how each is checked.

import cores
import settings
import system
import server/auth
import server/config
import server/http
import server/members
import server/saved_state
import server/slots
import ./accounts
import ./bulletins
import ./clearance
import ./compliance
import ./drafts
import ./fleet { Fleet }
import ./forbidden
import ./operators
import ./privacy
import ./publishing
import ./roles { Role }
import ./state { database, Publications, State }
import ./turns
import ./units

// Only `State.publish` inserts a bulletin, so no route can get around its claims that way.
claim before Publications.insert(_, _, _) inside State.publish { true }

// Every change to a unit, and every publication, waits for its turn.
claim before Fleet.save(_, _) inside turns.change_unit { true }
claim before Fleet.remove(_, _) inside turns.change_unit { true }
claim before clearance.clear(_, _, _) inside turns.hold_fleet_still { true }
claim before State.publish(_, _, _) inside turns.hold_fleet_still { true }

fn add_routes(edit router: http.Router<Text>) {
  claim before http.Router.adds(_, route, _) { route.writes or privacy.accounts_for(route.text) }

  accounts.add_routes(edit router)
  operators.add_routes(edit router)
  drafts.add_routes(edit router)
  forbidden.add_routes(edit router)
  units.add_routes(edit router)
  publishing.add_routes(edit router)
  bulletins.add_routes(edit router)
  compliance.add_routes(edit router)
  router.health("/healthz", () => true)
}

fn sign_in(request: http.SignInRequest) -> auth.SignIn<Text> {
  members.identify_caller(request, database.members())
}

fn main() {
  system.private_file_modes()  // so that this machine's other users can't read what it saves
  host = settings.host("HOST") else "127.0.0.1"
  port = settings.port("PORT") else 8080
  http_config = http.Config {
    max_body: 1 << 20,
    staff_role: Role.admin.rank,
    logged_params: ["id", "serial"],
  }

  // Check the settings first, since opening the data may upgrade it, and that can't be undone.
  http_config.validate(host)
  with saved_state.Store = database.open(), slots.Slots = slots.SlotTable.new() {
    members.add_admin_from_env("ADMIN_NAME", "ADMIN_PASSWORD", database, Role.admin.rank)
    cores.each(config.core_count(port), _ => {
      http.serve(
        host,
        port,
        http_config,
        sign_in,
        http.coded_errors,
        add_routes,
        store: database.upkeep(),
      )
    })
  }
}
