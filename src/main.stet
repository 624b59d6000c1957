// A service that inspects boot configuration blobs, and keeps each with its report. NOTES.md lists
// the rules that must always hold, and README.md says what checks each.

import cores
import settings
import system
import server/attachments
import server/auth
import server/config
import server/http
import server/members
import server/saved_state
import server/saved_state_disk
import ./accounts
import ./builds/comparisons
import ./builds/downloads
import ./builds/lists
import ./builds/reports
import ./builds/uploads
import ./machine_keys
import ./revisions
import ./state { database }

const admin_role = 1

// Each engineer and each key has this quota, which stops a runaway machine. It counts blobs alone,
// and their reports may take several times as much of the disk.
const quota = attachments.Options { max_bytes_per_owner: 16 << 30, max_files_per_owner: 1_000_000 }

fn add_routes(edit router: http.Router<Text>) {
  // Only these two routes are open to a caller who hasn't signed in.
  claim before http.Router.adds(_, route, _) {
    route.entry is :credential | :staff or route.text is "POST /login" | "GET /healthz"
  }

  accounts.add_routes(edit router)
  uploads.add_routes(edit router)
  lists.add_routes(edit router)
  reports.add_routes(edit router)
  downloads.add_routes(edit router)
  comparisons.add_routes(edit router)
  machine_keys.add_routes(edit router)
  revisions.add_routes(edit router)
  router.health("/healthz", () => true)
}

fn sign_in(request: http.SignInRequest) -> auth.SignIn<Text> {
  members.identify_caller(request, database.members())
}

fn main() { serve(quota) }

fn serve(files: attachments.Options) {
  system.private_file_modes()  // so that this machine's other users can't read what it saves
  host = settings.host("HOST") else "127.0.0.1"
  port = settings.port("PORT") else 8080
  http_config = http.Config { max_body: 65_536, staff_role: admin_role, logged_params: ["id"] }

  // Check the settings first, since opening the data may upgrade it, and that can't be undone.
  http_config.validate(host)
  with saved_state.Store = saved_state_disk.open(database, saved_state.Options { files }) {
    members.add_admin_from_env_with(
      "ADMIN_NAME",
      "ADMIN_PASSWORD",
      database,
      admin_role,
      (draft, admin) => { draft.state.number_admin(admin.id) },
    )

    cores.each(config.core_count(port), _ => {
      http.serve(
        host,
        port,
        http_config,
        sign_in,
        http.coded_errors,
        add_routes,
        store: database.upkeep(),
      )
    })
  }
}
