// The library ignores a query parameter that a route doesn't take. A mistyped filter would then
// give a script more than it asked for, such as another board's build.
import error
import url
import server/http { Request }

// Call this before the query is read, so that a mistyped name is reported, and not the missing one.
pub fn refuse_unknown(request: Request, taken: [Str]) {
  (_, query) = request.target().cut('?')
  for parameter in url.parse_query(query else "") {
    if not taken.has(parameter.name) {
      fail error.with_field(error.bad_request("this route has no such parameter"), parameter.name)
    }
  }
}
