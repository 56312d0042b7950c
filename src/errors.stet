// The errors that several routes give.
import error
import format { Flat }
import json { Json }
import server/http { Response }

pub fn no_catalog() -> error.Error {
  error.new(404, "no catalog has this name", code: "no_catalog")
}

pub fn no_record() -> error.Error { error.new(404, "no record has this id", code: "no_record") }

data Detailed<T> { error: Text, message: Text, details: Flat<T> }
Detailed<T: Json> is Json

// An `error.Error` can't have more fields. So this is a reply that looks like one, with the fields
// of `details` after its own. Like any 409, it saves nothing.
pub fn conflict_with<T: Json>(code: Str, message: Str, take details: T) -> Response {
  http.json(409, json.encode(Detailed { error: code, message, details: Flat(details) }))
}
