// Evidence Custody Continuity: builds exhibit custody timelines from custodians' statements.
import cores
import settings
import system
import tzdata
import zone { Zone }
import server/auth
import server/config
import server/http
import server/members
import server/saved_state
import ./accounts
import ./corrections
import ./people
import ./reports
import ./statements
import ./items
import ./rooms
import ./state { admin_role, database }

fn add_routes(edit router: http.Router<Text>) {
  accounts.add_routes(edit router)
  people.add_routes(edit router)
  rooms.add_routes(edit router)
  items.add_routes(edit router)
  statements.add_routes(edit router)
  corrections.add_routes(edit router)
  reports.add_routes(edit router)
  router.health("/healthz", () => true)
}

fn sign_in(request: http.SignInRequest) -> auth.SignIn<Text> {
  members.identify_caller(request, database.members())
}

fn main() {
  system.private_file_modes()  // so that this machine's other users can't read what it saves
  host = settings.host("HOST") else "127.0.0.1"
  port = settings.port("PORT") else 8080
  court_zone = settings.parsed(
    "TIME_ZONE",
    name => tzdata.load(name),
    "a time zone, such as America/Chicago",
  ) else Zone.new_utc()
  http_config = http.Config { max_body: 65_536, staff_role: admin_role, logged_params: ["name"] }

  // Check the settings first, since opening the data may upgrade it, and that can't be undone.
  http_config.validate(host)
  with saved_state.Store = database.open(), settings.Given = settings.give(court_zone) {
    people.add_admin()
    cores.each(config.core_count(port), _ => {
      http.serve(
        host,
        port,
        http_config,
        sign_in,
        http.coded_errors,
        add_routes,
        store: database.upkeep(),
      )
    })
  }
}
