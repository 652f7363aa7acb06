// The routes for the flags that postponements and changed orders leave. A flag stays until an
// engineer clears it.
import error
import json { Json }
import server/http { Request, Response }
import server/verbs { Verbs }
import ./days { Day }
import ./names { Name }
import ./paging { Page, Wanted }
import ./postponement { Passed }
import ./roles { Engineer, Inspector }
import ./state { database, Cause, Flag }
import ./strict { NoQuery }

pub fn add_routes(edit router: http.Router<Text>) {
  router.read("GET /flags", list)
  router.write("DELETE /exchangers/:tag/flags/:id", clear)
}

data FlagView {
  exchanger: Name,
  id: Text,
  cause: Cause,
  shutdown: Name,
  postponed_from: Day,
  postponed_to: Day?,
  passed: List<Passed>,
}

FlagView is Json { writes_null = true }

fn view(exchanger: Name, id: Str, flag: Flag) -> FlagView {
  Flag { shutdown, postponed_from, postponed_to, passed, cause } = flag
  FlagView { exchanger, id, cause, shutdown, postponed_from, postponed_to, passed }
}

fn list(_: Inspector, request: Request, wanted: Wanted) -> Page<FlagView> {
  database.read(request, state => {
    rows = state.flags.all()
    Page(rows.page(wanted.from, wanted.limit, ((tag, id), flag) => some(view(tag, id, flag))))
  })
}

fn clear(engineer: Engineer, request: Request, _: NoQuery, tag: Name, id: Str) -> Response {
  database.write(request, engineer.caller, (state, _) => {
    if not state.flags.has((tag, id)) { fail error.not_found() }
    state.flags.remove((tag, id))
    http.empty(204)
  })
}
