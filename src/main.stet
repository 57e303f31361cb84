// Counts licensed sensor modules across contract factories. NOTES.md lists the rules that must
// always hold, and README.md says what checks each of them.

import cores
import keys
import settings
import system
import server/config
import server/http
import server/saved_state
import ./access
import ./contradiction_list
import ./history_views
import ./lost_credits
import ./new_units
import ./privacy
import ./quotas
import ./reports
import ./rulings
import ./state { database, vendor_role }
import ./uploads
import ./vendor

fn add_routes(edit router: http.Router<Text>) {
  vendor.add_routes(edit router)
  uploads.add_routes(edit router)
  reports.add_routes(edit router)
  lost_credits.add_routes(edit router)
  history_views.add_routes(edit router)
  contradiction_list.add_routes(edit router)
  rulings.add_routes(edit router)
  router.health("/healthz", () => true)
}

fn read_vendor_token() -> keys.Key {
  token = Keys.get("VENDOR_TOKEN") else fail settings.invalid("VENDOR_TOKEN", "is required")
  if not keys.has_min_size(token, 16) {
    fail settings.invalid("VENDOR_TOKEN", "must be at least 16 bytes")
  }

  token
}

fn main() {
  system.private_file_modes()  // so that this machine's other users can't read what it saves
  host = settings.host("HOST") else "127.0.0.1"
  port = settings.port("PORT") else 8080
  vendor_token = read_vendor_token()
  limits = quotas.from_settings()
  http_config = http.Config {
    max_body: 65_536,
    staff_role: vendor_role,
    logged_params: ["agreement", "factory", "id"],
  }

  // Check the settings first, since opening the data may upgrade it, and that can't be undone.
  http_config.validate(host)
  with saved_state.Store = database.open(), settings.Given = settings.give(limits) {
    state.correct_old_counts()
    cores.each(config.core_count(port), _ => {
      http.serve(
        host,
        port,
        http_config,
        request => access.sign_in(request, vendor_token),
        http.coded_errors,
        add_routes,
        store: database.upkeep(),
      )
    })
  }
}
