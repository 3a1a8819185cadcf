// A service that checks subtitles against a language's style, and repairs their line breaks and
// times. NOTES.md lists what must always hold, and README.md says what checks each of those rules.

import cores
import settings
import system
import server/auth
import server/config
import server/http
import server/members
import server/private_rows
import server/saved_state
import server/saved_state_disk
import ./access
import ./accounts
import ./languages
import ./privacy
import ./state { admin_role, database }
import ./submissions

// A stored file can only be read for the member who submitted it.
claim never uses private_rows.read_as except [access.viewer_for, access.writer_for]

// There's just one way to store a file, so the claims on those two cover every stored report.
claim never uses private_rows.Private.new except [submissions.save_file]
claim never uses submissions.save_file except [submissions.submit]

fn add_routes(edit router: http.Router<Text>) {
  accounts.add_routes(edit router)
  languages.add_routes(edit router)
  submissions.add_routes(edit router)
  router.health("/healthz", () => true)
}

fn sign_in(request: http.SignInRequest) -> auth.SignIn<Text> {
  members.identify_caller(request, database.members())
}

// HOSTS lists the names that the server answers to, and DATA is the folder for its data.
fn main() {
  system.private_file_modes()  // so that this machine's other users can't read what it saves
  host = settings.host("HOST") else "127.0.0.1"
  port = settings.port("PORT") else 8080

  http_config = http.Config {
    max_body: 256 << 10,
    staff_role: admin_role,
    logged_params: ["id", "language"],
  }

  // Check the settings first, since opening the data may upgrade it, and that can't be undone.
  http_config.validate(host)
  with saved_state.Store = saved_state_disk.open(database) {
    members.add_admin_from_env("ADMIN_NAME", "ADMIN_PASSWORD", database)
    cores.each(config.core_count(port), _ => {
      http.serve(
        host,
        port,
        http_config,
        sign_in,
        http.coded_errors,
        add_routes,
        store: database.upkeep(),
      )
    })
  }
}
