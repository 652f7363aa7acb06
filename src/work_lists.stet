// The routes that planners work from: what to do in a shutdown, which bundles to order, which
// are on their way, and how to get by until they come.
import error
import json { Json }
import server/http { Request }
import server/verbs { Verbs }
import ./calendar { Calendar, Shutdown, Timing }
import ./days { Day, day_of }
import ./jobs { Job }
import ./names { Name }
import ./orders { Reference }
import ./outlook { RunTo, survey }
import ./paging { Page, Wanted }
import ./replacements { Replacement, plan_replacement }
import ./roles { Inspector }
import ./state { database, Exchanger, State }

pub fn add_routes(edit router: http.Router<Text>) {
  router.read("GET /shutdowns/:name/work", list_work)
  router.read("GET /orders", list_orders)
  router.read("GET /deliveries", list_deliveries)
  router.read("GET /exchangers/:tag/run-to/:shutdown", show_run_to)
}

// Fails with 404 if there's no such shutdown, and with 409 if it's over.
fn open_shutdown(state: State, name: Name, today: Day) -> Shutdown {
  shutdown = state.shutdown(name)
  if shutdown.ends_on < today { fail error.conflict("that shutdown is over", code: "over") }
  shutdown
}

data ExchangerWork is Json { exchanger: Name, jobs: List<Job> }

fn list_work(_: Inspector, request: Request, name: Name, wanted: Wanted) -> Page<ExchangerWork> {
  today = day_of(Clock.now())
  database.read(request, state => {
    _ = open_shutdown(state, name, today)
    calendar = state.calendar(today)
    page = state.exchangers.all().page(wanted.from, wanted.limit, (tag, _) => {
      due = state.jobs(tag, calendar).filter(job => job.shutdown == name)
      if due.is_empty() { none } else { some(ExchangerWork { exchanger: tag, jobs: due }) }
    })

    Page(page)
  })
}

fn plan_for(exchanger: Exchanger, replace_by: Day, calendar: Calendar) -> Replacement {
  ready_on = exchanger.bundle_ready_on(calendar.today)
  plan_replacement(replace_by, exchanger.limits, ready_on, calendar)
}

// `days_left` is negative once the order deadline has passed.
data ToOrder {
  exchanger: Name,
  order_by: Day,
  days_left: Int,
  replace_by: Day,
  shutdown: Name?,
  timing: Timing,
  missed_shutdown: Name?,
}

ToOrder is Json { writes_null = true }

data Orders is Json { orders: List<ToOrder> }

// The most urgent come first.
fn list_orders(_: Inspector, request: Request) -> Orders {
  today = day_of(Clock.now())
  database.read(request, state => {
    calendar = state.calendar(today)
    orders = state.exchangers.all().keys().filter_map(tag => {
      replace_by = try state.outlook(tag).replace_by
      exchanger = state.exchanger(tag)
      if exchanger.order is not none { return none }
      Replacement { slot, order_by } = plan_for(exchanger, replace_by, calendar)
      ToOrder {
        exchanger: tag,
        order_by,
        days_left: Int(order_by - today),
        replace_by,
        shutdown: slot.shutdown?.name,
        timing: slot.timing,
        missed_shutdown: slot.missed?.name,
      }
    })

    Orders { orders: orders.sorted_by(order => order.order_by) }
  })
}

// The last four are the replacement's, and are none if none is due.
data Delivery {
  exchanger: Name,
  reference: Reference,
  ordered_on: Day,
  arrives_on: Day,
  received: Bool,
  is_overdue: Bool,
  replace_by: Day?,
  shutdown: Name?,
  timing: Timing?,
  missed_shutdown: Name?,
}

Delivery is Json { writes_null = true }

data Deliveries is Json { deliveries: List<Delivery> }

// The soonest come first, and those on one day stay in the order of their tags.
fn list_deliveries(_: Inspector, request: Request) -> Deliveries {
  today = day_of(Clock.now())
  database.read(request, state => {
    calendar = state.calendar(today)
    deliveries = state.exchangers.all().keys().filter_map(tag => {
      exchanger = state.exchanger(tag)
      order = try exchanger.order
      replace_by = state.outlook(tag).replace_by
      slot = replace_by.map(day => plan_for(exchanger, day, calendar).slot)
      Delivery {
        exchanger: tag,
        reference: order.reference,
        ordered_on: order.ordered_on,
        arrives_on: order.arrives_on,
        received: order.received,
        is_overdue: not order.received and order.arrives_on < today,
        replace_by,
        shutdown: slot?.shutdown?.name,
        timing: slot?.timing,
        missed_shutdown: slot?.missed?.name,
      }
    })

    Deliveries { deliveries: deliveries.sorted_by(delivery => delivery.arrives_on) }
  })
}

// The saved deadlines stop at the plug limit, so this goes back to the reports.
fn show_run_to(_: Inspector, request: Request, tag: Name, shutdown: Name) -> RunTo {
  today = day_of(Clock.now())
  database.read(request, state => {
    Exchanger { bundle, limits, .. } = state.exchanger(tag)
    starts_on = open_shutdown(state, shutdown, today).starts_on
    survey(bundle, limits, state.history(tag)).run_to(starts_on, limits.max_plugged_tubes)
  })
}
