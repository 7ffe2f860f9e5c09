// A service where student pairs book optics benches. NOTES.md lists what must never happen, and
// README.md says what stops it.
import cores
import settings
import system
import server/auth
import server/config
import server/http
import server/members
import server/saved_state
import ./accounts
import ./booking_routes
import ./changes
import ./pair_routes
import ./rescue_routes
import ./state { database, instructor_role }
import ./term_routes
import ./timetable_routes

fn add_routes(edit router: http.Router<Text>) {
  accounts.add_routes(edit router)

  // These search for timetables, which budget.max_effort limits. The CPU limit is only a backstop,
  // and leaves room for a slow machine.
  router.with(http.Options { cpu: 20s }, group => {
    group.with_errors(changes.name_the_pair, settling => {
      term_routes.add_routes(edit settling)
      pair_routes.add_routes(edit settling)
    })

    timetable_routes.add_routes(edit group)
    booking_routes.add_routes(edit group)
    rescue_routes.add_routes(edit group)
  })

  router.health("/healthz", () => true)
}

fn sign_in(request: http.SignInRequest) -> auth.SignIn<Text> {
  members.identify_caller(request, database.members())
}

fn main() {
  system.private_file_modes()  // so that this machine's other users can't read what it saves
  host = settings.host("HOST") else "127.0.0.1"
  port = settings.port("PORT") else 8080
  http_config = http.Config { max_body: 65_536, staff_role: instructor_role }

  // Check the settings first, since opening the data may upgrade it, and that can't be undone.
  http_config.validate(host)
  with saved_state.Store = database.open() {
    accounts.add_instructor_from_env()
    cores.each(config.core_count(port), _ => {
      http.serve(
        host,
        port,
        http_config,
        sign_in,
        http.coded_errors,
        add_routes,
        store: database.upkeep(),
      )
    })
  }
}
