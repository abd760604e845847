// The routes for the table of societies' other names.
import server/http { Request, Response, SignedIn }
import server/verbs { Verbs }
import ./access
import ./aliases { Aliases, AliasTable }
import ./state { database }
import ./uploads { Upload }

pub fn add_routes(edit router: http.Router<Text>) {
  router.write("PUT /societies/aliases", replace_aliases)
  router.read("GET /societies/aliases", show_aliases)
}

fn replace_aliases(caller: SignedIn<Text>, request: Request, sent: AliasTable) -> Response {
  database.write(request, caller, (state, tx) => {
    access.permit(state, tx.user_id, :use_aliases)
    aliases = Aliases.of(sent)
    if state.aliases_at(state.revision) != aliases {
      state.revision += 1
      state.aliases.insert(state.revision, Upload.of(aliases, tx))
    }

    http.json_of(200, aliases.view())
  })
}

fn show_aliases(caller: SignedIn<Text>) -> AliasTable {
  state = database.state()
  access.permit(state, caller.id, :use_aliases)
  state.aliases_at(state.revision).view()
}
