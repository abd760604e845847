// Joining, logging in, and the roles that an admin gives to members.
import error
import json { Json }
import server/http { Anyone, NoLimit, Request, Response, SignedIn, Staff }
import server/members
import server/verbs { Verbs }
import ./access { Role }
import ./placeholders { is_placeholder }
import ./refusals
import ./state { database }

pub fn add_routes(edit router: http.Router<Text>) {
  router.with(members.slow, group => {
    group.write("POST /join", join)
    group.write("POST /login", log_in)
  })

  router.write("POST /logout", log_out)
  router.write("PUT /members/:name/role", give_role)
  router.write("DELETE /members/:name/role", take_role)
}

// server/members limits the rate of these two itself.
fn join(_: Anyone<NoLimit>, request: Request) -> Response {
  members.sign_up_by_name(request, database)
}

fn log_in(_: Anyone<NoLimit>, request: Request) -> Response {
  members.log_in_by_name(request, database)
}

fn log_out(caller: SignedIn<Text>, request: Request) -> Response {
  members.log_out(request, caller, database)
}

data Appointment is Json { role: Role }

fn give_role(admin: Staff<Text>, request: Request, name: Str, body: Appointment) -> Response {
  // This also keeps UNKNOWN's statements to the officers.
  if body.role is :society(society) and is_placeholder(society) {
    fail refusals.placeholder("role.society")
  }

  database.write(request, admin, (state, tx) => {
    member = error.found(tx.members.by_name(name))
    state.roles.put(member.id, body.role)
    tx.withhold_stored_responses(member.id)
    http.empty(204)
  })
}

fn take_role(admin: Staff<Text>, request: Request, name: Str) -> Response {
  database.write(request, admin, (state, tx) => {
    member = error.found(tx.members.by_name(name))
    state.roles.remove(member.id)
    tx.withhold_stored_responses(member.id)
    http.empty(204)
  })
}
