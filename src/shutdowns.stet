// The routes for the shutdown calendar.
import error
import json { Json }
import server/http { Created, Reply, Request, Response }
import server/verbs { Verbs }
import ./calendar { Shutdown }
import ./roles { Engineer, Inspector }
import ./state { database }

pub fn add_routes(edit router: http.Router<Text>) {
  router.write("POST /shutdowns", create)
  router.read("GET /shutdowns", list)
}

data Shutdowns is Json { shutdowns: List<Shutdown> }

fn list(_: Inspector, request: Request) -> Shutdowns {
  database.read(request, state => {
    Shutdowns { shutdowns: state.all_shutdowns().sorted_by(shutdown => shutdown.starts_on) }
  })
}

// A shutdown may be in the past, so that old inspections can be entered.
fn create(engineer: Engineer, request: Request, shutdown: Shutdown) -> Response {
  database.write(request, engineer.caller, (state, _) => {
    if state.shutdowns.has(shutdown.name) {
      fail error.conflict("a shutdown already has that name", code: "taken")
    }

    state.shutdowns.insert(shutdown.name, shutdown.period())
    Created(shutdown).respond()
  })
}
