// The routes for exchangers, and their bundles, limits and orders.
import error
import json { Json }
import server/http { Request, Response }
import server/saved_state { Tx }
import server/verbs { Verbs }
import ./bundles { Bundle, GivenBundle, Limits }
import ./calendar { Calendar }
import ./days { Day, day_of }
import ./jobs { Job }
import ./names { Name }
import ./orders { Order }
import ./paging { Page, Wanted }
import ./roles { Engineer, Inspector }
import ./state { database, Exchanger, State }
import ./strict { NoQuery }

pub fn add_routes(edit router: http.Router<Text>) {
  router.read("GET /exchangers", list)
  router.read("GET /exchangers/:tag", show)
  router.write("PUT /exchangers/:tag/limits", set_limits)
  router.write("DELETE /exchangers/:tag", remove)
  router.write("PUT /exchangers/:tag/order", set_order)
  router.write("DELETE /exchangers/:tag/order", cancel_order)

  // These have room to list every tube in the largest bundle.
  router.with(http.Options { max_body: 2_000_000 }, group => {
    group.write("POST /exchangers", create)
    group.write("PUT /exchangers/:tag/bundle", set_bundle)
  })
}

data ExchangerView {
  tag: Name,
  bundle: Bundle,
  limits: Limits,
  tubes: Int,
  plugged_tubes: Int,
  disputed_tubes: Int,
  last_measured_on: Day?,
  last_inspected_on: Day?,
  inspect_by: Day?,
  replace_by: Day?,
  order: Order?,
  bundle_ready_on: Day,
  jobs: List<Job>,
  is_flagged: Bool,
}

ExchangerView is Json { writes_null = true }

fn view(state: State, tag: Name, calendar: Calendar) -> ExchangerView {
  exchanger = state.exchanger(tag)
  Exchanger { bundle, limits, order } = exchanger
  outlook = state.outlook(tag)
  ExchangerView {
    tag,
    bundle,
    limits,
    tubes: bundle.layout().tube_count(),
    plugged_tubes: outlook.plugged_tubes,
    disputed_tubes: outlook.disputed_tubes,
    last_measured_on: outlook.last_measured_on,
    last_inspected_on: outlook.last_inspected_on,
    inspect_by: outlook.inspect_by,
    replace_by: outlook.replace_by,
    order,
    bundle_ready_on: exchanger.bundle_ready_on(calendar.today),
    jobs: state.jobs(tag, calendar),
    is_flagged: state.flags.count_under(tag) > 0,
  }
}

// A write's reply shows the exchanger as the change leaves it.
fn respond(status: u16, state: State, tag: Name, tx: Tx) -> Response {
  http.json_of(status, view(state, tag, state.calendar(day_of(tx.now))))
}

fn list(_: Inspector, request: Request, wanted: Wanted) -> Page<ExchangerView> {
  today = day_of(Clock.now())
  database.read(request, state => {
    calendar = state.calendar(today)
    rows = state.exchangers.all()
    Page(rows.page(wanted.from, wanted.limit, (tag, _) => some(view(state, tag, calendar))))
  })
}

fn show(_: Inspector, request: Request, tag: Name) -> ExchangerView {
  today = day_of(Clock.now())
  database.read(request, state => view(state, tag, state.calendar(today)))
}

data NewExchanger is Json { tag: Name, bundle: GivenBundle, limits: Limits }

fn create(engineer: Engineer, request: Request, _: NoQuery, new: NewExchanger) -> Response {
  database.write(request, engineer.caller, (state, tx) => {
    if state.exchangers.has(new.tag) {
      fail error.conflict("an exchanger already has that tag", code: "taken")
    }

    bundle = Bundle(new.bundle)
    check_installed(bundle, day_of(tx.now))
    save(edit state, new.tag, Exchanger { bundle, limits: new.limits })
    respond(201, state, new.tag, tx)
  })
}

fn set_limits(
  engineer: Engineer,
  request: Request,
  _: NoQuery,
  tag: Name,
  limits: Limits,
) -> Response {
  database.write(request, engineer.caller, (state, tx) => {
    save(edit state, tag, Exchanger { ..state.exchanger(tag), limits })
    respond(200, state, tag, tx)
  })
}

// This records a replacement, or corrects a mistake. The date of installation decides which reports
// are of this bundle, so putting the old one back undoes it, apart from an order that was used up.
fn set_bundle(
  engineer: Engineer,
  request: Request,
  _: NoQuery,
  tag: Name,
  given: GivenBundle,
) -> Response {
  database.write(request, engineer.caller, (state, tx) => {
    was = state.exchanger(tag)
    bundle = Bundle(given)
    is_used_up = was.order is some(order) and order.is_used_up(was.bundle, bundle)
    exchanger = Exchanger { ..was, bundle, order: if is_used_up { none } else { was.order } }
    check_installed(bundle, day_of(tx.now))
    save(edit state, tag, exchanger)
    respond(200, state, tag, tx)
  })
}

fn set_order(
  engineer: Engineer,
  request: Request,
  _: NoQuery,
  tag: Name,
  order: Order,
) -> Response {
  database.write(request, engineer.caller, (state, tx) => {
    state.check_exchanger_exists(tag)
    today = day_of(tx.now)
    error.check(order.ordered_on <= today, "ordered_on can't be in the future")
    error.check(
      not order.received or order.arrives_on <= today,
      "arrives_on can't be in the future once it's received",
    )

    state.set_order(tag, order, today, tx.new_id())
    respond(200, state, tag, tx)
  })
}

fn cancel_order(engineer: Engineer, request: Request, _: NoQuery, tag: Name) -> Response {
  database.write(request, engineer.caller, (state, tx) => {
    if state.exchanger(tag).order is none { fail error.not_found() }
    state.set_order(tag, none, day_of(tx.now), tx.new_id())
    respond(200, state, tag, tx)
  })
}

// This is for one that was added by mistake.
fn remove(engineer: Engineer, request: Request, _: NoQuery, tag: Name) -> Response {
  database.write(request, engineer.caller, (state, _) => {
    state.check_exchanger_exists(tag)
    if state.reports.count_under(tag) > 0 {
      fail error.conflict("that exchanger has reports", code: "has_reports")
    }

    state.exchangers.remove(tag)
    _ = state.flags.remove_range(:under(tag))
    state.refresh_outlook(tag)
    http.empty(204)
  })
}

fn check_installed(bundle: Bundle, today: Day) {
  error.check(bundle.installed_on <= today, "installed_on can't be in the future")
}

fn save(edit state: State, tag: Name, exchanger: Exchanger) {
  error.check(
    exchanger.limits.minimum_wall_mm < exchanger.bundle.nominal_wall_mm,
    "minimum_wall_mm must be less than nominal_wall_mm",
  )
  error.check(
    exchanger.limits.max_plugged_tubes < exchanger.bundle.layout().tube_count(),
    "max_plugged_tubes must be less than the number of tubes",
  )

  state.exchangers.put(tag, exchanger)
  exchanger.bundle.check_history(state.history(tag))
  state.refresh_outlook(tag)
}
