// Members' names and roles, and who the admin is.
import json
import server/scenarios { TestClient, anonymous, as_user, kill, start }
import ../main { with_kept_admin, with_server }
import ./helpers/people { admin, appoint, enter, give_society, new_officer }
import ./helpers/reviewing { autumn, summer }
import ./helpers/sending { log, monday }

with scenarios

test "logging out ends just that session, for good, and a health check needs none" {
  with_server(() => {
    (first, second) = (admin(), admin())
    expect first.put("/members/root/role", `{"role":"officer"}`).status() == 204
    expect first.post("/logout", "").status() == 204
    for _ in 0..2 {
      expect first.get("{summer}/draft").status() == 401
      expect second.get("{summer}/draft").status() == 200
      expect anonymous().get("/healthz").status() == 200
      start([])
    }
  })
}

test "only an admin gives and takes roles" {
  with_server(() => {
    olga = new_officer()
    expect olga.put("/members/olga/role", `{"role":{"station":"wxyz"}}`).status() == 403
    expect olga.delete("/members/olga/role").status() == 403
    expect admin().put("/members/olga/role", `{"role":{"station":"WXYZ"}}`).status() == 400
    expect admin().put("/members/olga/role", `{"role":{"station":"wxyz"}}`).status() == 204
    expect admin().put("/members/nobody/role", `{"role":"officer"}`).status() == 404
    expect admin().delete("/members/olga/role").status() == 204
  })
}

test "the admin lists everyone who has a role, in byte order, with each role as it was sent" {
  with_server(() => {
    expect admin().get("/members").body == `{"members":[]}`
    _ = appoint("pia", `{"society":" prs"}`)
    _ = appoint("Zed", `{"station":"wxyz"}`)
    _ = appoint("abe", `{"producer":"acme"}`)
    _ = appoint("former", `"officer"`)
    _ = enter("/join", "stranger")
    expect admin().delete("/members/former/role").status() == 204
    expect admin().get("/members").body
      == `{"members":[{"name":"Zed","role":{"station":"wxyz"}},`
        + `{"name":"abe","role":{"producer":"acme"}},{"name":"pia","role":{"society":" prs"}}]}`
  })
}

test "a society's role can't be blank, a placeholder or over 300 bytes" {
  with_server(() => {
    bea = enter("/join", "bea")
    too_long = "BMI{" ".repeat(298)}"
    for society in ["", " \u{200b}", "tbc", " Unknown", "?", too_long] {
      expect give_society("bea", society) == 400
    }

    expect bea.get("{autumn}/filings").status() == 403
    expect give_society("bea", "\u{2014}") == 204 and give_society("bea", "x".repeat(300)) == 204
    expect bea.get("{autumn}/filings").status() == 200
  })
}

test "a member who joins with an email address can be given a role" {
  at = each("@", "%40")
  with_server(() => {
    (pia, clerk) = (enter("/join", "pia@prs.example"), enter("/join", "wxyz@night"))
    expect give_society("pia{at}prs.example", "PRS") == 204
    expect admin().put("/members/wxyz{at}night/role", `{"role":{"station":"wxyz"}}`).status() == 204
    expect pia.get("{autumn}/filings").status() == 200
      and clerk.put(monday, log([])).status() == 200

    expect admin().delete("/members/pia{at}prs.example/role").status() == 204
    expect pia.get("{autumn}/filings").status() == 403
    expect give_society("nobody{at}prs.example", "PRS") == 404
    expect admin().delete("/members/nobody{at}prs.example/role").status() == 404
  })
}

const name_parts: List<Text> = [
  "a", "@", "@x.example", "É", ".", "/", "\\", "%2F", " ", "+", "?", "#",
]

type NamePart = Int where 0 <= it < 12
type NameParts = List<NamePart> where 1 <= it.size <= 5

test "any name that can join can be given a role, and lose it" (parts: NameParts) {
  name = parts.map(part => copy name_parts[part]).join("")
  with_server(() => {
    joined = anonymous()
      .post("/join", json.object().put("name", name).put("password", "a long passphrase").finish())
    if joined.status() == 400 { return }

    member = as_user("member").with_login(joined)
    expect give_society(name.percent_encode(), "PRS") == 204
      and member.get("{autumn}/filings").status() == 200
    expect admin().get("/members").text_at("members.0.name") == joined.text_at("name")
    expect admin().delete("/members/{name.percent_encode()}/role").status() == 204
    expect member.get("{autumn}/filings").status() == 403
  })
}

// Restarts the server with this ADMIN_NAME, or with none if it's empty.
fn restart_as(name: Str) {
  start(["ADMIN_NAME={name}", "ADMIN_PASSWORD={name} passphrase"])
}

// The statuses of all that only an admin may do, which leaves `idle` with no role.
fn admin_statuses(client: TestClient) -> List<Int> {
  path = "/members/idle/role"
  [
    client.put(path, `{"role":"officer"}`).status(),
    client.delete(path).status(),
    client.get("/members").status(),
  ]
}

fn is_admin(client: TestClient) -> Bool {
  statuses = admin_statuses(client)
  expect statuses is [204, 204, 200] | [403, 403, 403]
  statuses[0] == 204
}

test "a new admin shuts out the old one for good, and can take back the roles that they gave" {
  with_server(() => {
    (root, eve) = (admin(), appoint("eve", `"officer"`))
    _ = enter("/join", "idle")
    expect root.put("/members/root/role", `{"role":"officer"}`).status() == 204

    restart_as("root2")
    root2 = enter("/login", "root2")
    expect not is_admin(root) and not is_admin(admin())
    expect root2.get("/members").body
      == `{"members":[{"name":"eve","role":"officer"},{"name":"root","role":"officer"}]}`
    for member in [root, eve] {
      expect member.get("{autumn}/draft").status() == 200
      expect root2.delete("/members/{member.name}/role").status() == 204
      expect member.get("{autumn}/draft").status() == 403
    }

    for name in ["root", "eve", ""] {
      restart_as(name)
      expect is_admin(root2) and not [root, admin(), eve].any(is_admin)
    }
  })
}

// What ADMIN_NAME is set to, and whose account that is.
table Named | setting: Str       | account: Str {
  nobody    | ""                 | ""
  first     | "root"             | "root"
  capitals  | "ROOT"             | "root"
  kept      | "kept"             | "kept"
  new       | "root2"            | "root2"
  address   | "boss@net.example" | "boss@net.example"
  member    | "idle"             | "idle"
  joined    | "eve@net.example"  | "eve@net.example"
}

type Starts = List<Named> where it.size <= 6

test "whatever the starts, the only admin is the last one that was named" (starts: Starts) {
  set_time_limit(5m)
  with_kept_admin(() => {
    start(["ADMIN_NAME=", "KEPT_ADMIN=kept"])
    var clients = [admin(), enter("/login", "kept")]
      + ["idle", "eve@net.example"].map(name => enter("/join", name))
    var admins: List<Text> = ["root", "kept"]
    for named in [Named.nobody] + starts {
      kill()
      restart_as(named.setting)
      is_new = named is not :nobody and not clients.any(client => client.name == named.account)
      if is_new { clients.push(enter("/login", named.account)) }
      if is_new or admins.has(named.account) { admins = [named.account] }

      expect clients.filter(is_admin).map(client => client.name) == admins
    }
  })
}

test "whatever fails as the server starts, it never serves an admin who was replaced" {
  with_server(() => {
    (root, _) = (admin(), enter("/join", "idle"))
    simulate(() => restart_as("root2"))

    // If the new admin couldn't be saved, the server serves as before.
    for _ in 0..2 {
      was_added =
        anonymous().post("/login", "name=root2&password=root2+passphrase", :form).status() == 200
      expect is_admin(root) == not was_added
      restart_as("")
    }

    restart_as("root2")
    expect is_admin(enter("/login", "root2")) and not is_admin(root)
  })
}

test "an admin who can't be added doesn't replace the old one" {
  with_server(() => {
    (root, _) = (admin(), enter("/join", "idle"))
    start(["ADMIN_NAME=root2", "ADMIN_PASSWORD={each("", "short")}"])
    expect is_admin(root)
  })
}

test "a new password alone changes nothing" {
  with_server(() => {
    _ = enter("/join", "idle")
    start(["ADMIN_PASSWORD=another passphrase"])
    expect anonymous().post("/login", "name=root&password=another+passphrase", :form).status()
      == 401
    expect is_admin(admin())
  })
}
