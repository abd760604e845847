// A service that works out which music a radio network's stations really played, and files that
// as quarterly returns. NOTES.md has the rules, and README.md says how each is checked.
import cores
import settings
import system
import server/auth
import server/config
import server/http
import server/members
import server/saved_state
import ./acceptance
import ./access { admin_rank }
import ./accounts
import ./alias_routes
import ./audit_routes
import ./play_routes
import ./programs
import ./refusals
import ./returns
import ./state { database, State }
import ./statement_routes
import ./stations

// A filing is saved in one change, and grows with the network. `max_body` limits the other changes.
const store_options = saved_state.Options { max_change_bytes: system.no_limit }

// So whatever is filed has to meet `accept`'s claim that it was reviewed.
claim never uses State.file except [acceptance.accept]

fn add_routes(edit router: http.Router<Text>) {
  accounts.add_routes(edit router)
  router.with(http.Options { max_body: 4 << 20 }, group => {
    programs.add_routes(edit group)
    stations.add_routes(edit group)
    alias_routes.add_routes(edit group)
  })

  // These work through a whole quarter of the network's logs.
  router.with(http.Options { time_limit: 5m, cpu: 10s, memory: 2 << 30 }, group => {
    play_routes.add_routes(edit group)

    // An officer can't ask for less than a whole return, so only the process's memory limits these.
    group.with(http.Options { memory: system.no_limit }, unlimited => {
      returns.add_routes(edit unlimited)
      acceptance.add_routes(edit unlimited)
      audit_routes.add_routes(edit unlimited)
      statement_routes.add_routes(edit unlimited)
    })
  })

  router.health("/healthz", () => true)
}

fn sign_in(request: http.SignInRequest) -> auth.SignIn<Text> {
  members.identify_caller(request, database.members())
}

fn main() {
  system.private_file_modes()  // so that this machine's other users can't read what it saves
  host = settings.host("HOST") else "127.0.0.1"
  port = settings.port("PORT") else 8080
  http_config = http.Config { max_body: 65_536, staff_role: admin_rank }

  // Check the settings first, since opening the data may upgrade it, and that can't be undone.
  http_config.validate(host)
  with saved_state.Store = database.open(store_options) {
    accounts.appoint_admin()
    cores.each(config.core_count(port), _ => {
      http.serve(
        host,
        port,
        http_config,
        sign_in,
        refusals.respond,
        add_routes,
        store: database.upkeep(),
      )
    })
  }
}
