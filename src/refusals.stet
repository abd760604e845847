// The service's own refusals. If one names a program or a time, that goes to the client but not to
// the log.
import error
import json
import server/http { Request, Response }
import ./airtime { Airing }
import ./expansion { TooNested }

pub fn respond(request: Request, failure: error.Error) -> Response {
  (sentence, values) = failure.sentence() else return http.coded_errors(request, failure)
  var message = copy sentence
  for (name, value) in values { message = message.replace("\{{name}}", value) }
  http.json(
    failure.status,
    json.object().put("error", failure.code).put("message", message).finish(),
  )
}

pub fn not_allowed() -> error.Error {
  error.forbidden("Your role doesn't allow that.", code: "not_allowed")
}

pub fn unknown_revision(revision: Int) -> error.Error {
  error.bad_request("There's no revision {revision}.", code: "unknown_revision")
}

pub fn too_nested(failure: TooNested) -> error.Error {
  error.with_sentence(
    error.conflict(code: "too_nested"),
    `The segments of {program} contain themselves, nest too deeply or have too many parts.`,
    [("program", failure.program)],
  )
}

pub fn past_the_end(field: Str) -> error.Error {
  error.with_field(error.bad_request("ends after the program does"), field)
}

pub fn wrong_day(field: Str) -> error.Error {
  error.with_field(error.bad_request("starts more than a day from the log's date"), field)
}

pub fn in_the_future(field: Str) -> error.Error {
  error.with_field(error.bad_request("hasn't ended yet"), field)
}

pub fn placeholder(field: Str) -> error.Error {
  error.with_field(error.bad_request("is a placeholder"), field)
}

pub fn listed_twice(field: Str) -> error.Error {
  error.with_field(error.bad_request("is listed twice"), field)
}

pub fn also_a_name(field: Str) -> error.Error {
  error.with_field(error.bad_request("is also a name in the table"), field)
}

pub fn clash(first: Airing, second: Airing) -> error.Error {
  error.with_sentence(
    error.conflict(code: "airings_clash"),
    `{first} and {second} can't both have been on the air.`,
    [
      ("first", "{first.program} at {first.starts_at}"),
      ("second", "{second.program} at {second.starts_at}"),
    ],
  )
}

pub fn stale_draft() -> error.Error {
  error.conflict("That isn't the next filing. Review a new draft.", code: "stale_draft")
}

pub fn quarter_not_over() -> error.Error {
  error.conflict("The quarter hasn't ended.", code: "quarter_not_over")
}

pub fn nothing_to_file() -> error.Error {
  error.conflict("Nothing differs from what's filed.", code: "nothing_to_file")
}

pub fn aliases_changed() -> error.Error {
  error.conflict("The aliases have changed. Review a new draft.", code: "aliases_changed")
}

pub fn not_reviewed() -> error.Error {
  error.conflict("That digest isn't this draft's. Review the draft.", code: "not_reviewed")
}
