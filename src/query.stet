// Checks a request's query string.
import error
import url
import server/http

// The library skips any parameter that a handler doesn't read, so a misspelled one would change the
// question.
pub fn refuse_unknown_parameters(request: http.Request, known: [Str], refusal: error.Error) {
  query = request.target().cut('?').1 else return
  for parameter in url.parse_query(query) {
    if not known.has(parameter.name) { fail error.with_field(refusal, parameter.name) }
  }
}
