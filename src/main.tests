// These tests run the real server on a simulated network, disk and clock, from March 1, 2027.
import server/scenarios { TestClient, anonymous, as_user }

with scenarios

fn with_server(scene: fn()) {
  scenarios.run(main, settings: ["ADMIN_NAME=root", "ADMIN_PASSWORD=root passphrase"], scene)
}

fn enter(path: Str, name: Str) -> TestClient {
  as_user(name).with_login(anonymous().post(path, "name={name}&password={name}+passphrase", :form))
}

fn admin() -> TestClient { enter("/login", "root") }

// Returns a new member, who has the role that's given as JSON.
fn appoint(name: Str, role: Str) -> TestClient {
  member = enter("/join", name)
  expect admin().put("/members/{name}/role", "\{\"role\":{role}}").status() == 204
  member
}

test "only an admin gives and takes roles" {
  with_server(() => {
    olga = appoint("olga", `"officer"`)
    expect olga.put("/members/olga/role", `{"role":{"station":"wxyz"}}`).status() == 403
    expect olga.delete("/members/olga/role").status() == 403
    expect admin().put("/members/olga/role", `{"role":{"station":"WXYZ"}}`).status() == 400
    expect admin().put("/members/olga/role", `{"role":{"station":"wxyz"}}`).status() == 204
    expect admin().put("/members/nobody/role", `{"role":"officer"}`).status() == 404
    expect admin().delete("/members/olga/role").status() == 204
  })
}
