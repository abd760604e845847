// The routes for producers' music lists.
import error
import json { Json }
import server/http { Request, Response, SignedIn }
import server/verbs { Verbs }
import ./access
import ./music { MusicList }
import ./names { Name, program_id, ProgramId }
import ./problems { Flag }
import ./refusals
import ./rundown { Rundown }
import ./sent { SentList }
import ./state { database, State }
import ./upload_views { AsOf, UploadView }
import ./uploads { Upload }

pub fn add_routes(edit router: http.Router<Text>) {
  router.write("PUT /programs/:producer/:name", replace_list)
  router.read("GET /programs/:producer/:name", show_list)
}

data Receipt is Json { program: ProgramId, revision: Int, flags: List<Flag> }

fn replace_list(
  caller: SignedIn<Text>,
  request: Request,
  producer: Name,
  name: Name,
  sent: SentList,
) -> Response {
  list = sent.without_blanks()
  database.write(request, caller, (state, tx) => {
    program = program_id(producer, name)
    access.permit(state, tx.user_id, :change_lists(producer))
    check_timings(list)
    if state.catalog(state.revision).list(program)?.value != list {
      state.revision += 1
      state.lists.insert((program, state.revision), Upload.of(list, tx))
    }

    // Any loop of segments that this list closes runs through it, so this refuses those too.
    flags = flags_of(state, program, list.seconds) catch e { fail refusals.too_nested(e) }
    http.json_of(200, Receipt { program, revision: state.revision, flags })
  })
}

fn check_timings(list: MusicList) {
  if list.music.find_where(cue => cue.span().end > list.seconds) is some(index) {
    fail refusals.past_the_end("music[{index}]")
  }

  if list.segments.find_where(segment => segment.span().end > list.seconds) is some(index) {
    fail refusals.past_the_end("segments[{index}]")
  }
}

// What would be flagged if the whole program were aired.
fn flags_of(state: State, program: ProgramId, seconds: Int) -> List<Flag> {
  rundown = Rundown.of_program(program, state.catalog(state.revision))
  Set.of(rundown.flags.items.filter(flag => flag.span.start < seconds).map(flag => flag.what))
    .keys()
}

fn show_list(
  caller: SignedIn<Text>,
  producer: Name,
  name: Name,
  as_of: AsOf,
) -> UploadView<MusicList> {
  state = database.state()
  access.permit(state, caller.id, :read_lists)
  catalog = state.catalog(as_of.revision_in(state))
  UploadView.of(error.found(catalog.version(program_id(producer, name))))
}
