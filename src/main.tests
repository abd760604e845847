// The ways in which the tests in src/scenes start the real server. It runs on a simulated network,
// disk and clock, from March 1, 2027.
import server/scenarios

const admin_settings: [Str] = ["ADMIN_NAME=root", "ADMIN_PASSWORD=root passphrase"]

pub fn with_server(scene: fn()) { scenarios.run(main, settings: admin_settings, scene) }

// Earlier releases kept every admin. Each start of this server first adds the one in KEPT_ADMIN, as
// they did.
pub fn with_kept_admin(scene: fn()) {
  settings = admin_settings + ["KEPT_ADMIN=", "KEPT_PASSWORD=kept passphrase"]
  scenarios.run(main_with_kept_admin, settings: settings, scene)
}

fn main_with_kept_admin() -> u8 {
  add_kept_admin() catch _ { return 1 }
  main()
}

fn add_kept_admin() {
  with saved_state.Store = database.open(store_options) {
    members.add_admin_from_env("KEPT_ADMIN", "KEPT_PASSWORD", database, admin_rank)
    database.close()
  }
}

// Starts the server on a folder that an earlier build saved.
pub fn with_saved_data(saved: [(Str, [u8])], scene: fn()) {
  paths = saved.map(((name, _)) => "data/{name}")
  files = List.filled_by(paths.size, index => (paths[index][..], saved[index].1))
  scenarios.run(main, settings: admin_settings, files: files, scene)
}
