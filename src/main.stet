// A service where a forum's members vote to close or reopen questions. NOTES.md lists what must
// always hold, state.stet has the stored data, and audit.stet has the rules on every change to it.

import cores
import settings
import system
import server/auth
import server/config
import server/http
import server/members
import server/saved_state
import ./access
import ./accounts
import ./answers
import ./case_views
import ./checks
import ./flagging
import ./questions
import ./reviews
import ./revisions
import ./secrecy
import ./standing
import ./state { database }
import ./tags

fn add_routes(edit router: http.Router<Text>) {
  accounts.add_routes(edit router)
  questions.add_routes(edit router)
  revisions.add_routes(edit router)
  answers.add_routes(edit router)
  standing.add_routes(edit router)
  tags.add_routes(edit router)
  flagging.add_routes(edit router)
  case_views.add_routes(edit router)
  reviews.add_routes(edit router)
  checks.add_routes(edit router)
  router.health("/healthz", () => true)
}

fn sign_in(request: http.SignInRequest) -> auth.SignIn<Text> {
  members.identify_caller(request, database.members())
}

// HOSTS lists the names that the server answers to, and DATA is the folder for its data.
pub fn main() {
  system.private_file_modes()  // so that this machine's other users can't read what it saves
  host = settings.host("HOST") else "127.0.0.1"
  port = settings.port("PORT") else 8080
  check_rate = reviews.CheckRate { percent: settings.int("CHECK_PERCENT", 0, 100) else 20 }

  http_config = http.Config {
    max_body: 262_144,  // The longest post fits, even if JSON escapes every byte of it.
    staff_role: access.moderator_role,
    logged_params: ["id"],  // The log shows each write's :id, so it mustn't be a secret.
  }

  // Check the settings first, since opening the data may upgrade it, and that can't be undone.
  http_config.validate(host)
  with saved_state.Store = database.open(), settings.Given = settings.give(check_rate) {
    members.add_admin_from_env(
      "MODERATOR_NAME",
      "MODERATOR_PASSWORD",
      database,
      access.moderator_role,
    )

    // Up to four cores serve requests. They share what's provided above, and each has its own
    // copy of anything that's created inside this call.
    cores.each(config.core_count(port), _ => {
      http.serve(
        host,
        port,
        http_config,
        sign_in,
        http.coded_errors,
        add_routes,
        store: database.upkeep(),
      )
    })
  }
}
