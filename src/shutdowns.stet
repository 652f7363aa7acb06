// The routes for the shutdown calendar.
import error
import json { Json }
import server/http { Created, Reply, Request, Response }
import server/verbs { Verbs }
import ./calendar { Period, Shutdown }
import ./days { day_of }
import ./names { Name }
import ./postponement { Postponement }
import ./roles { Engineer, Inspector }
import ./state { database, Flagged }
import ./strict { NoQuery, PreviewOnly }

pub fn add_routes(edit router: http.Router<Text>) {
  router.write("POST /shutdowns", create)
  router.read("GET /shutdowns", list)
  router.write("DELETE /shutdowns/:name", cancel)

  // allow(mass-assignment): a Period is just the two dates that an engineer sets.
  router.write("PUT /shutdowns/:name", reschedule)
}

data Shutdowns is Json { shutdowns: List<Shutdown> }

fn list(_: Inspector, request: Request) -> Shutdowns {
  database.read(request, state => {
    Shutdowns { shutdowns: state.all_shutdowns().sorted_by(shutdown => shutdown.starts_on) }
  })
}

// A shutdown may be in the past, so that old inspections can be entered.
fn create(engineer: Engineer, request: Request, _: NoQuery, shutdown: Shutdown) -> Response {
  database.write(request, engineer.caller, (state, _) => {
    if state.shutdowns.has(shutdown.name) {
      fail error.conflict("a shutdown already has that name", code: "taken")
    }

    state.shutdowns.insert(shutdown.name, shutdown.period())
    Created(shutdown).respond()
  })
}

// With ?preview=true, the reply is the same but nothing is saved.
data Trial is http.Query { preview: Bool = false }

data Rescheduled is Json { flagged: List<Flagged> }

// The flags are saved in the same change as the dates, so no report can slip in between.
fn reschedule(
  engineer: Engineer,
  request: Request,
  _: PreviewOnly,
  name: Name,
  trial: Trial,
  period: Period,
) -> Response {
  database.write(request, engineer.caller, (state, tx) => {
    shutdown = state.shutdown(name)
    calendar = state.calendar(day_of(tx.now))
    state.shutdowns.put(name, period)
    new_calendar = state.calendar(calendar.today)
    move = Postponement { shutdown, to: period.starts_on, calendar, new_calendar }
    is_later = period.starts_on > shutdown.starts_on
    flagged = if is_later { state.raise_flags(move, tx.new_id()) } else { List<Flagged>() }
    if trial.preview { tx.dry_run() }
    http.json_of(200, Rescheduled { flagged })
  })
}

// Its work has to wait for the next shutdown, so this flags what a postponement to then would.
fn cancel(
  engineer: Engineer,
  request: Request,
  _: PreviewOnly,
  name: Name,
  trial: Trial,
) -> Response {
  database.write(request, engineer.caller, (state, tx) => {
    shutdown = state.shutdown(name)
    calendar = state.calendar(day_of(tx.now))
    state.shutdowns.remove(name)
    next = state.first_start_after(shutdown.starts_on)
    new_calendar = state.calendar(calendar.today)
    move = Postponement { shutdown, to: next, calendar, new_calendar }
    flagged = state.raise_flags(move, tx.new_id())
    if trial.preview { tx.dry_run() }
    http.json_of(200, Rescheduled { flagged })
  })
}
