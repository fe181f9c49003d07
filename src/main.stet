// The Moth Breeders' Circle, a breeding game served over HTTP. NOTES.md lists the rules that must
// always hold, and README.md says what checks each one.

import cores
import settings
import system
import server/config
import server/http
import server/members
import server/private_rows
import server/saved_state
import ./access
import ./accounts
import ./clutches
import ./field_guide
import ./forecasts
import ./hatching
import ./invitations { Joining }
import ./lending
import ./moths
import ./notebook_routes
import ./open_requests
import ./pace { Pace }
import ./query_names
import ./secrecy
import ./standings
import ./state { database, keeper_role }

// A player's rows can only be read once they've signed in, or in a change that's made for them.
// That takes this claim and those in src/access.stet.
claim never uses private_rows.read_as except [access.viewer_for, access.writer_for]

// A retry is safe for this many real days. A player may use 100,000 keys a day throughout.
const days_to_retry = 7

const store_options = saved_state.Options {
  idempotency_key_ttl: 24h * days_to_retry,
  max_idempotency_keys_per_caller: 100_000 * days_to_retry,
}

fn add_routes(edit router: http.Router<Text>) {
  accounts.add_routes(edit router)
  invitations.add_routes(edit router)
  field_guide.add_routes(edit router)
  moths.add_routes(edit router)
  clutches.add_routes(edit router)
  lending.add_routes(edit router)
  notebook_routes.add_routes(edit router)
  forecasts.add_routes(edit router)
  standings.add_routes(edit router)
  hatching.add_job(edit router)
  router.health("/healthz", () => true)
}

fn main() {
  system.private_file_modes()  // so that this machine's other users can't read what it saves
  host = settings.host("HOST") else "127.0.0.1"
  port = settings.port("PORT") else 8080
  http_config = http.Config {
    max_body: 65_536,
    staff_role: keeper_role,
    calls_per_tenant: open_requests.max_per_allowance,
    logged_params: ["species", "number"],
  }

  pace = Pace.from_settings()
  joining = Joining.from_settings()

  // Check the settings first, since opening the data may upgrade it, and that can't be undone.
  http_config.validate(host)
  with saved_state.Store = database.open(store_options),
      settings.Given = settings.give(pace),
      settings.Given = settings.give(joining) {
    members.add_admin_from_env("KEEPER_NAME", "KEEPER_PASSWORD", database, keeper_role)
    cores.each(config.core_count(port), _ => {
      http.serve(
        host,
        port,
        http_config,
        accounts.sign_in,
        http.coded_errors,
        add_routes,
        store: database.upkeep(),
        order: query_names.OnlyKnown {},
      )
    })
  }
}
