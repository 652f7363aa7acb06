// The routes that planners work from: what to do in a shutdown, and which bundles to order.
import error
import json { Json }
import server/http { Request }
import server/verbs { Verbs }
import ./calendar { Timing }
import ./days { Day, day_of }
import ./jobs { Job, replacement }
import ./names { Name }
import ./paging { Page, Wanted }
import ./roles { Inspector }
import ./state { database }

pub fn add_routes(edit router: http.Router<Text>) {
  router.read("GET /shutdowns/:name/work", list_work)
  router.read("GET /orders", list_orders)
}

data ExchangerWork is Json { exchanger: Name, jobs: List<Job> }

fn list_work(_: Inspector, request: Request, name: Name, wanted: Wanted) -> Page<ExchangerWork> {
  today = day_of(Clock.now())
  database.read(request, state => {
    if state.shutdown(name).ends_on < today {
      fail error.conflict("that shutdown is over", code: "over")
    }

    calendar = state.calendar(today)
    page = state.exchangers.all().page(wanted.from, wanted.limit, (tag, _) => {
      due = state.jobs(tag, calendar).filter(job => job.shutdown == name)
      if due.is_empty() { none } else { some(ExchangerWork { exchanger: tag, jobs: due }) }
    })

    Page(page)
  })
}

// `days_left` is negative once the order deadline has passed.
data ToOrder {
  exchanger: Name,
  order_by: Day,
  days_left: Int,
  replace_by: Day,
  shutdown: Name?,
  timing: Timing,
  missed_shutdown: Name?,
}

ToOrder is Json { writes_null = true }

data Orders is Json { orders: List<ToOrder> }

// The most urgent come first.
fn list_orders(_: Inspector, request: Request) -> Orders {
  today = day_of(Clock.now())
  database.read(request, state => {
    calendar = state.calendar(today)
    orders = state.exchangers.all().keys().filter_map(tag => {
      replace_by = try state.outlook(tag).replace_by
      exchanger = state.exchanger(tag)
      if exchanger.order is not none { return none }
      job = replacement(replace_by, exchanger.limits, exchanger.bundle_ready_on(today), calendar)
      order_by = job.order_by else panic("a replacement has an order deadline")
      ToOrder {
        exchanger: tag,
        order_by,
        days_left: Int(order_by - today),
        replace_by,
        shutdown: job.shutdown,
        timing: job.timing,
        missed_shutdown: job.missed_shutdown,
      }
    })

    Orders { orders: orders.sorted_by(order => order.order_by) }
  })
}
