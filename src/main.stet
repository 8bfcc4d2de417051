// A driver store that chooses a package for each device of each laptop model, and previews what an
// upload would take over. NOTES.md lists the rules that must always hold.

import cores
import settings
import system
import server/attachments
import server/auth
import server/config
import server/http
import server/members
import server/saved_state
import ./access { Role }
import ./accounts
import ./downloads
import ./models
import ./package_files
import ./privacy
import ./publishing
import ./releases
import ./state { database }

// No route puts a release live without checking an engineer's approval of its preview.
claim never uses state.State.publish except [publishing.publish_approved]
claim never uses publishing.publish_approved except [publishing.publish]

fn add_routes(edit router: http.Router<Text>) {
  accounts.add_routes(edit router)
  models.add_routes(edit router)
  releases.add_routes(edit router)
  package_files.add_routes(edit router)
  publishing.add_routes(edit router)
  downloads.add_routes(edit router)
  router.health("/healthz", () => true)
}

fn sign_in(request: http.SignInRequest) -> auth.SignIn<Text> {
  members.identify_caller(request, database.members())
}

// HOSTS lists the names that the server answers to, and DATA is the folder for its data.
// ENGINEER_NAME and ENGINEER_PASSWORD make the first engineer's account.
fn main() {
  system.private_file_modes()  // so that this machine's other users can't read what it saves
  host = settings.host("HOST") else "127.0.0.1"
  port = settings.port("PORT") else 8080

  http_config = http.Config {
    max_body: 65_536,
    staff_role: Role.engineer.rank,
    logged_params: ["model", "id"],
  }

  // Check the settings first, since opening the data may upgrade it, and that can't be undone.
  http_config.validate(host)
  files = attachments.Options { max_bytes_per_owner: 200 << 30 }

  // Each key keeps its reply in memory for a day, and a reply may have a whole manifest.
  options = saved_state.Options { files, max_idempotency_keys_per_caller: 500 }
  with saved_state.Store = database.open(options) {
    members.add_admin_from_env("ENGINEER_NAME", "ENGINEER_PASSWORD", database, Role.engineer.rank)
    cores.each(config.core_count(port), _ => {
      http.serve(
        host,
        port,
        http_config,
        sign_in,
        http.coded_errors,
        add_routes,
        store: database.upkeep(),
      )
    })
  }
}
