// Joining, logging in, who the admin is, and the roles that they give to members.
import error
import json { Json }
import settings
import server/http { Anyone, NoLimit, Request, Response, SignedIn, Staff }
import server/members
import server/rules
import server/saved_state { Tx }
import server/verbs { Verbs }
import ./access { admin_rank, Role }
import ./placeholders { is_placeholder }
import ./refusals
import ./state { database }

pub fn add_routes(edit router: http.Router<Text>) {
  router.with(members.slow, group => {
    group.write("POST /join", join)
    group.write("POST /login", log_in)
  })

  router.write("POST /logout", log_out)
  router.read("GET /members", list_roles)
  router.write("PUT /members/:name/role", give_role)
  router.write("DELETE /members/:name/role", take_role)
}

// Adds the admin who is named in the settings, if they're new, and makes them the only one. Call it
// before serving.
pub fn appoint_admin() {
  // This is one change, so no crash or disk fault can leave both the new admin and the old.
  members.add_admin_from_env_with(
    "ADMIN_NAME",
    "ADMIN_PASSWORD",
    database,
    admin_rank,
    (draft, added) => { dismiss_admins(edit draft.tx, except: added.id) },
  )

  // An earlier release may have left several.
  name = settings.text("ADMIN_NAME") else return
  admins = admins_among(database.members())
  named = find_member(database.members(), name) else return
  if admins.size > 1 and admins.has(named.id) {
    database.change(rules.no_caller(), (_, tx) => dismiss_admins(edit tx, except: named.id))
  }
}

fn admins_among(known: members.Members) -> List<Text> {
  known.list().items.filter(member => member.role >= admin_rank).map(member => member.id)
}

fn dismiss_admins(edit tx: Tx, except: Str) {
  tx.allow_when_full()
  for id in admins_among(tx.members) {
    if id != except {
      members.set_role(edit tx, id, 0, members.allowed_by_app(), database)
    }
  }
}

// server/members limits the rate of these two itself.
fn join(_: Anyone<NoLimit>, request: Request) -> Response {
  members.sign_up_by_name(request, database)
}

fn log_in(_: Anyone<NoLimit>, request: Request) -> Response {
  members.log_in_by_name(request, database)
}

fn log_out(caller: SignedIn<Text>, request: Request) -> Response {
  members.log_out(request, caller, database)
}

// A name that looks like an email address is just a name. Nothing here confirms one, so `by_name`
// would never find it.
fn find_member(known: members.Members, name: Str) -> members.Member? { known.any_by_name(name) }

data RoleHolder { name: Text, role: Role }
data RolesView is Json { members: List<RoleHolder> }

// Everyone who has a role, in byte order of name.
fn list_roles(_: Staff<Text>, request: Request) -> RolesView {
  // Members are never removed, so reading them last finds everyone who has a role.
  roles = database.state().roles
  known = database.members()
  request.compute(() => {
    holders = roles.all().to_list().map(((id, role)) => {
      member = known.get(id) else panic("only a member has a role")
      RoleHolder { name: member.name, role }
    })

    RolesView { members: holders.sorted_by(holder => holder.name[..]) }
  })
}

data Appointment is Json { role: Role }

fn give_role(admin: Staff<Text>, request: Request, name: Str, body: Appointment) -> Response {
  // This also keeps UNKNOWN's statements to the officers.
  if body.role is :society(society) and is_placeholder(society) {
    fail refusals.placeholder("role.society")
  }

  database.write(request, admin, (state, tx) => {
    member = error.found(find_member(tx.members, name))
    state.roles.put(member.id, body.role)
    tx.withhold_stored_responses(member.id)
    http.empty(204)
  })
}

fn take_role(admin: Staff<Text>, request: Request, name: Str) -> Response {
  database.write(request, admin, (state, tx) => {
    member = error.found(find_member(tx.members, name))
    state.roles.remove(member.id)
    tx.withhold_stored_responses(member.id)
    http.empty(204)
  })
}
