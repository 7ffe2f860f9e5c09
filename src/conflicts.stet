// The 409s that more than one kind of route replies with.
import error
import json { Json }
import server/http { Response }

pub fn too_late() -> error.Error {
  error.conflict("That afternoon has already started.", code: "too_late")
}

pub fn undecided() -> error.Error {
  error.conflict("No full timetable was found in time.", code: "undecided")
}

// A 409 with the usual `error` and `message`, and one more field.
pub fn with_field<T: Json>(conflict: error.Error, name: Str, value: T) -> Response {
  body = json.object().put("error", conflict.code).put("message", conflict.public_message())
  http.json(409, body.put(name, value).finish())
}
