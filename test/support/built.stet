// Starts and calls the built server, for the scripts in test/ and slow/.
import exec
import json
import settings
import system
import web

pub fn start() -> exec.Child {
  program = settings.program("PROGRAM") else panic("PROGRAM isn't set")
  options = exec.Start {
    output: :pipe,
    env: [
      exec.Variable { name: "ADMIN_NAME", value: "root" },
      exec.Variable { name: "ADMIN_PASSWORD", value: "a long passphrase" },
    ],
    overrides: exec.any_environment(),
  }

  :started(server) = exec.start(program, options) else panic("the server didn't start")
  if Exec.stream(server, :output)?.next() is none { panic("the server didn't start") }
  server
}

// Signs in as the admin, and makes them an officer.
pub fn officer() -> web.Client {
  url = settings.url("URL") else panic("URL isn't set")
  var api = web.Client { site: web.site(url), timeout: 2m }
  login = api.post_json<json.Tree>("/login", `{"name":"root","password":"a long passphrase"}`)
  api.auth = web.bearer_from_secret(copy login.at("token").text(), url)
  _ = api.request("/members/root/role", put(`{"role":"officer"}`))
  api
}

// Returns the body of a reply, however large it is.
pub fn fetch(api: web.Client, path: Url) -> List<u8> {
  api.request(path, web.Request { max_body: system.no_limit }).body
}

pub fn put(body: Str) -> web.Request {
  web.Request { method: "PUT", body: :bytes("application/json", body.bytes) }
}

// Each entry is a name and its society.
pub fn put_aliases(api: web.Client, entries: [(Text, Text)]) {
  listed = repeated(entries.size, index => {
    json.object().put("name", entries[index].0).put("society", entries[index].1).finish()
  })

  _ = api.request("/societies/aliases", put(`{"aliases":` + listed + "}"))
}

// A draft may be too large for the JSON library, so this searches its text for the digest.
pub fn acceptance(revision: Int, draft: [u8]) -> Text {
  rest = draft.cut_bytes(`"digest":"`).1 else panic("a draft has no digest")
  digest = rest.cut('"').0.utf8_lossy()
  json.object().put("revision", revision).put("digest", digest).finish()
}

pub fn repeated(count: Size, item: fn(Int) -> Text) -> Text {
  "[" + List.filled_by(count, item).join(",") + "]"
}
