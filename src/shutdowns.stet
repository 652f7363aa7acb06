// The routes for the shutdown calendar.
import error
import json { Json }
import server/http { Created, Reply, Request, Response }
import server/saved_state { Tx }
import server/verbs { Verbs }
import ./calendar { Period, Shutdown }
import ./days { Day, day_of, is_sooner }
import ./names { Name }
import ./postponement { Postponement }
import ./roles { Engineer, Inspector }
import ./state { database, Flagged, State }
import ./strict { NoQuery, Only }

pub fn add_routes(edit router: http.Router<Text>) {
  router.write("POST /shutdowns", create)
  router.read("GET /shutdowns", list)
  router.write("DELETE /shutdowns/:name", cancel)

  // allow(mass-assignment): a Period is just the two dates that an engineer sets.
  router.write("PUT /shutdowns/:name", reschedule)
}

data Shutdowns is Json { shutdowns: List<Shutdown> }

fn list(_: Inspector, request: Request) -> Shutdowns {
  database.read(request, state => {
    Shutdowns { shutdowns: state.all_shutdowns().sorted_by(shutdown => shutdown.starts_on) }
  })
}

// A shutdown may be in the past, so that old inspections can be entered.
fn create(engineer: Engineer, request: Request, _: NoQuery, shutdown: Shutdown) -> Response {
  database.write(request, engineer.caller, (state, _) => {
    if state.shutdowns.has(shutdown.name) {
      fail error.conflict("a shutdown already has that name", code: "taken")
    }

    state.shutdowns.insert(shutdown.name, shutdown.period())
    Created(shutdown).respond()
  })
}

// With ?preview=true, the reply is the same but nothing is saved.
data Trial is http.Query { preview: Bool = false }

data Rescheduled is Json { flagged: List<Flagged> }

fn reschedule(
  engineer: Engineer,
  request: Request,
  _: Only<Trial>,
  name: Name,
  trial: Trial,
  period: Period,
) -> Response {
  database.write(request, engineer.caller, (state, tx) => {
    move_or_cancel(edit state, edit tx, name, trial, new_period: period)
  })
}

fn cancel(
  engineer: Engineer,
  request: Request,
  _: Only<Trial>,
  name: Name,
  trial: Trial,
) -> Response {
  database.write(request, engineer.caller, (state, tx) => {
    move_or_cancel(edit state, edit tx, name, trial, new_period: none)
  })
}

// The flags are saved in the same change as the dates, so no report can slip in between.
fn move_or_cancel(
  edit state: State,
  edit tx: Tx,
  name: Name,
  trial: Trial,
  new_period: Period?,
) -> Response {
  shutdown = state.shutdown(name)
  calendar = state.calendar(day_of(tx.now))
  to: Day? = if new_period is some(period) {
    state.shutdowns.put(name, period)
    period.starts_on
  } else {
    state.shutdowns.remove(name)
    state.first_start_after(shutdown.starts_on)  // Its work has to wait for the next one.
  }

  move = Postponement { shutdown, to, calendar, new_calendar: state.calendar(calendar.today) }
  is_put_off = is_sooner(shutdown.starts_on, to)
  flagged = if is_put_off { state.raise_flags(move, tx.new_id()) } else { List<Flagged>() }
  if trial.preview { tx.dry_run() }
  http.json_of(200, Rescheduled { flagged })
}
