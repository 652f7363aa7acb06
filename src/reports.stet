// The routes for inspectors' reports.
import error
import json { Json }
import server/http { Created, Reply, Request, Response }
import server/verbs { Verbs }
import ./days { Day, day_of }
import ./inspections { Inspection, Reading }
import ./layout { Tube }
import ./names { Name }
import ./paging { Page, Wanted }
import ./roles { Engineer, Inspector }
import ./state { database, Reason, Report }
import ./strict { NoQuery }

pub fn add_routes(edit router: http.Router<Text>) {
  router.read("GET /exchangers/:tag/reports", list)
  router.write("POST /exchangers/:tag/reports/:id/withdrawal", withdraw)

  // This has room for a reading of every tube in the largest bundle.
  router.with(http.Options { max_body: 2_000_000 }, group => {
    group.write("POST /exchangers/:tag/reports", submit)
  })
}

data ReportView {
  id: Text,
  shutdown: Name,
  dated: Day,
  inspector: Text,
  readings: List<Reading>,
  plugged: List<Tube>,
  withdrawn_because: Reason?,
}

ReportView is Json { writes_null = true }

fn view(id: Str, report: Report) -> ReportView {
  ReportView {
    id,
    shutdown: report.shutdown,
    dated: report.inspection.on,
    inspector: report.inspector,
    readings: report.inspection.readings,
    plugged: report.inspection.plugged,
    withdrawn_because: report.withdrawn_because,
  }
}

fn list(_: Inspector, request: Request, tag: Name, wanted: Wanted) -> Page<ReportView> {
  database.read(request, state => {
    state.check_exchanger_exists(tag)
    rows = state.reports.all().under(tag)
    Page(rows.page(wanted.from, wanted.limit, ((_, id), report) => some(view(id, report))))
  })
}

data NewReport is Json { shutdown: Name, readings: List<Reading> = [], plugged: List<Tube> = [] }

fn submit(
  inspector: Inspector,
  request: Request,
  _: NoQuery,
  tag: Name,
  new: NewReport,
) -> Response {
  error.check(new.readings.size + new.plugged.size > 0, "a report needs a reading or a plug")
  database.write(request, inspector, (state, tx) => {
    exchanger = state.exchanger(tag)
    period =
      error.check_field("shutdown", state.shutdowns.get(new.shutdown), "isn't in the calendar")
    if period.starts_on > day_of(tx.now) {
      fail error.conflict("that shutdown hasn't started", code: "not_started")
    }

    inspection = Inspection { on: period.starts_on, readings: new.readings, plugged: new.plugged }
    exchanger.bundle.check_history(state.history(tag) + [inspection])
    exchanger.bundle.check_walls(inspection.readings)

    id = tx.new_id()
    name = tx.members.get(tx.user_id)?.name else panic("the caller is a member")
    report = Report { shutdown: new.shutdown, inspector: name, inspection }
    state.reports.insert((tag, id), report)
    state.refresh_outlook(tag)
    Created(view(id, report)).respond()
  })
}

data Withdrawal is Json { reason: Reason }

// A mistyped reading would otherwise condemn its tube for good. The report stays on record.
fn withdraw(
  engineer: Engineer,
  request: Request,
  _: NoQuery,
  tag: Name,
  id: Str,
  withdrawal: Withdrawal,
) -> Response {
  database.write(request, engineer.caller, (state, _) => {
    var report = error.found(state.reports.get((tag, id)))
    if report.withdrawn_because is not none {
      fail error.conflict("that report is already withdrawn", code: "withdrawn")
    }

    report.withdrawn_because = withdrawal.reason
    state.reports.put((tag, id), report)
    state.refresh_outlook(tag)
    http.json_of(200, view(id, report))
  })
}
