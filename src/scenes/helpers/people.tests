// Members who are signed in, and the roles that the admin gives them.
import json
import server/scenarios { TestClient, anonymous, as_user }

pub fn enter(path: Str, name: Str) -> TestClient {
  as_user(name).with_login(anonymous().post(path, "name={name}&password={name}+passphrase", :form))
}

pub fn admin() -> TestClient { enter("/login", "root") }

// Returns a new member, who has the role that's given as JSON.
pub fn appoint(name: Str, role: Str) -> TestClient {
  member = enter("/join", name)
  expect admin().put("/members/{name}/role", "\{\"role\":{role}}").status() == 204
  member
}

pub fn new_officer() -> TestClient { appoint("olga", `"officer"`) }

pub fn new_producer() -> TestClient { appoint("pat", `{"producer":"acme"}`) }

pub fn new_station() -> TestClient { appoint("sam", `{"station":"wxyz"}`) }

pub fn give_society(name: Str, society: Str) -> Int {
  role = json.object().object("role", json.object().put("society", society))
  admin().put("/members/{name}/role", role.finish()).status()
}
