// Inputs that refuse what a write would otherwise ignore, which may be a preview that's asked for
// wrongly. Each write to a shutdown or an exchanger takes one of these.
import error
import url
import server/http { Request }

pub data NoQuery {}

pub NoQuery is http.Input {
  source = :query
  fn read(request: Request, _name: Str) -> NoQuery {
    refuse_extras(request, allowed: [])
    NoQuery {}
  }
}

pub data PreviewOnly {}

pub PreviewOnly is http.Input {
  source = :query
  fn read(request: Request, _name: Str) -> PreviewOnly {
    refuse_extras(request, allowed: ["preview"])
    PreviewOnly {}
  }
}

fn refuse_extras(request: Request, allowed: [Str]) {
  (_, query) = request.target().cut('?')
  for param in url.parse_query(query else "") {
    if not allowed.has(param.name) {
      fail error.with_field(error.bad_request("this route has no such query parameter"), param.name)
    }
  }

  // `has_body` would also refuse an empty body that's sent in chunks.
  if request.method == "DELETE" {
    error.check(request.any_sent().body().is_empty(), "a DELETE can't have a body")
  }
}
