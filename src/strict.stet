// Inputs that refuse what a write would otherwise ignore, which may be a preview that's asked for
// wrongly. Each write to a shutdown or an exchanger takes one of these.
import error
import format
import url
import server/http { Request }

pub data NoQuery {}

pub NoQuery is http.Input {
  source = :query
  fn read(request: Request, _name: Str) -> NoQuery {
    refuse_extras(request, allowed: [])
    NoQuery {}
  }
}

// Allows just the parameters that are Q's fields. The handler takes a Q too, to read them.
pub data Only<Q> {}

pub Only<Q: http.Query> is http.Input {
  source = :query
  fn read(request: Request, _name: Str) -> Only<Q> {
    refuse_extras(request, allowed: field_names<Q>)
    Only {}
  }
}

const field_names<Q: http.Query>: List<Str> = format.names_of<Q, http.InQuery>()

fn refuse_extras(request: Request, allowed: [Str]) {
  (_, query) = request.target().cut('?')
  for param in url.parse_query(query else "") {
    if not allowed.has(param.name) {
      fail error.with_field(error.bad_request("this route has no such query parameter"), param.name)
    }
  }

  // `has_body` would also refuse an empty body that's sent in chunks.
  if request.method == "DELETE" {
    error.check(request.any_sent().body().is_empty(), "a DELETE can't have a body")
  }
}
