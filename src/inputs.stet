// The library ignores a body or a query parameter that a handler doesn't read. So each handler's
// last parameter is one of these three, which refuse them. main.stet claims that none is left out.
import error
import format
import json { Json }
import url
import server/http { Later, Request }

// For a route that reads neither a query nor a body.
pub type NoInput {}

pub NoInput is http.Input {
  source = :request
  fn read(request: Request, _name: Str) -> NoInput {
    refuse_others(request, [], reads_body: false)
    NoInput {}
  }
}

// For a route that reads a `Q` from its query.
pub type OnlyQuery<Q> {}

const params_of<Q: http.Query>: List<Str> = format.names_of<Q, http.InQuery>()

pub OnlyQuery<Q: http.Query> is http.Input {
  source = :request
  fn read(request: Request, _name: Str) -> OnlyQuery<Q> {
    refuse_others(request, params_of<Q>, reads_body: false)
    OnlyQuery<Q> {}
  }
}

// For a route that reads its body as JSON, which refuses an unknown field by itself.
pub type OnlyBody {}

pub OnlyBody is http.Input {
  source = :request
  fn read(request: Request, _name: Str) -> OnlyBody {
    refuse_others(request, [], reads_body: true)
    OnlyBody {}
  }
}

// Reads a body that may be left out. The handler takes it as a `Later`, and not as a type from
// here, because main.tests can only make up bodies for the library's own kinds of input.
pub fn optional_body<T: http.Input>(request: Request, body: Later<T>) -> T? {
  if request.any_sent().body().is_empty() { none } else { body.read() }
}

data NoFields is Json {}

fn refuse_others(request: Request, params: [Str], reads_body: Bool) {
  (_, query) = request.target().cut('?')
  for param in url.parse_query(query else "") {
    if not params.has(param.name) {
      fail error.with_field(
        error.bad_request("isn't a known parameter", code: "unknown_name"),
        param.name,
      )
    }
  }

  sent = request.any_sent()
  if not reads_body and not sent.body().is_empty() { _ = sent.read<NoFields>() }
}
