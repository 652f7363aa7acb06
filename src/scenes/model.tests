// The deadlines and jobs are proved, but not that a route passes on the right ones. So this keeps
// the refinery in plain lists, and works everything out afresh after each step.
import json
import server/scenarios { Reply, TestClient }
import ../bundles { Bundle, Limits }
import ../calendar { Calendar, Shutdown, Slot }
import ../days { Day }
import ../inspections { Inspection, Reading }
import ../jobs { Job, jobs_for }
import ../layout { Tube }
import ../orders { Order }
import ../outlook { Outlook, outlook_for }
import ../thinning { Millimeters }
import ./refinery { from_2020, today, with_server }
import ./replies { read_pages }
import ./requests { LimitsBody, add_exchanger, log_in, reschedule, withdraw }

with scenarios

type Which = Int where 0 <= it <= 2
type Column = Int where 1 <= it <= 4
type Tenths = Int where 9 <= it <= 21
type Nudge = Int where -1 <= it <= 1

type Step =
  | inspect(exchanger: Which, past: Which, walls: [Tenths; 4], measured: Column)
  | plug(exchanger: Which, past: Which, column: Column)
  | withdraw(exchanger: Which)
  | set_limits(exchanger: Which, spare_plugs: Which)
  | install(exchanger: Which, age: Which)
  | list_plugs(exchanger: Which, columns: [Column; 2], listed: Which)
  | move(planned: Which, deadline: u8, nudge: Nudge)
  | cancel(planned: Which)
  | order(exchanger: Which, arrival: u8, nudge: Nudge, received: Bool)
  | cancel_order(exchanger: Which)

const past_days = [Day(19_000), Day(19_700), Day(20_400)]
const install_days = [Day(18_322), Day(18_999), Day(19_000)]
const order_day = Day(19_000)

data Unit {
  tag: Text,
  bundle: Bundle,
  limits: Limits,
  order: Order? = none,
  reports: List<(Text, Inspection)> = [],
  flags: List<Text> = [],
}

data Refinery { units: List<Unit>, shutdowns: List<Shutdown> }

fn Unit.outlook(self) -> Outlook {
  history = @reports.map(report => report.1).filter(found => found.on > @bundle.installed_on)
  outlook_for(@bundle, @limits, history)
}

fn Unit.deadlines(self) -> List<Day> {
  due = @outlook()
  due.to_plug.map(wear => wear.worn_out_on)
    + [due.inspect_by, due.replace_by].filter_map(date => date)
}

fn Unit.ready_on(self) -> Day {
  order = @order else return Day(Int(today) + @limits.lead_time_days)
  if order.received { order.arrives_on } else { Day(max(Int(order.arrives_on), Int(today) + 1)) }
}

fn Unit.replaced_in(self, shutdowns: [Shutdown]) -> Slot? {
  deadline = try @outlook().replace_by
  usual = Calendar(shutdowns, today).slot_for(deadline)
  missed = usual.shutdown else return usual
  able = shutdowns.filter(
    each => each.ends_on >= today and (@ready_on() <= each.starts_on or @ready_on() <= today)
  )
  if able.has(missed) {
    usual
  } else if usual.timing == :provisional and @ready_on() <= deadline {
    Slot { timing: :provisional, shutdown: none, missed }
  } else {
    Slot { timing: :late, shutdown: able.min_by(each => each.starts_on), missed }
  }
}

fn Unit.set_order(edit self, order: Order?, shutdowns: [Shutdown]) {
  before = @replaced_in(shutdowns)
  @order = order
  was = before else return
  now = @replaced_in(shutdowns) else panic("an order changes no deadline")
  (from, to) = (was.shutdown?.starts_on, now.shutdown?.starts_on)
  moves_later = from is some(start) and (to is none or to is some(new_start) and new_start > start)
  if now.timing == :late and (moves_later or was.timing == :provisional) {
    lost = was.shutdown else was.missed else panic("the calendar has a shutdown")
    @flags.push("{@tag} order {lost.name} {lost.starts_on} {json.encode(to)}")
  }
}

fn Unit.jobs(self, shutdowns: [Shutdown]) -> List<Job> {
  jobs_for(@outlook(), @limits, @ready_on(), Calendar(shutdowns, today))
}

fn one_day(name: Str, on: Day) -> Shutdown { Shutdown { name, starts_on: on, ends_on: on } }

fn Refinery.new(eve: TestClient) -> Refinery {
  shutdowns = List.filled_by(3, i => one_day("past-{i}", past_days[i]))
    + List.filled_by(3, i => one_day("planned-{i}", Day(Int(today) + 900 * i * i)))
  for each in shutdowns {
    expect eve.post("/shutdowns", json.encode(each)).status() == 201
  }

  units = List.filled_by(3, i => Unit {
    tag: "E-{i}",
    bundle: json.decode<Bundle>(json.encode(from_2020)),
    limits: json.decode<Limits>(json.encode(LimitsBody {})),
  })

  for unit in units { add_exchanger(eve, unit.tag, from_2020) }
  Refinery { units, shutdowns }
}

fn Unit.send(edit self, eve: TestClient, past: Which, readings: [Reading], plugged: [Tube]) {
  body =
    json.object().put("shutdown", "past-{past}").put("readings", readings).put("plugged", plugged)
  reply = eve.post("/exchangers/{@tag}/reports", body.finish())
  on = past_days[past]
  expect reply.status() == if on > @bundle.installed_on { 201 } else { 409 }
  if reply.status() == 201 {
    @reports.push((reply.text_at("id"), Inspection { on, readings, plugged }))
  }
}

// Returns the tags that are flagged. `to` is none if no shutdown is left for the work.
fn Refinery.put_off(edit self, shutdown: Shutdown, to: Day?) -> List<Text> {
  var flagged = List<Text>()
  for edit unit in @units {
    is_passed = unit.deadlines().any(
      date => date >= shutdown.starts_on and (to is none or to is some(start) and date < start)
    )
    is_waiting =
      unit.jobs(@shutdowns).any(job => job.timing == :late and job.shutdown == shutdown.name)
    if is_passed or is_waiting {
      unit.flags.push("{unit.tag} shutdown {shutdown.name} {shutdown.starts_on} {json.encode(to)}")
      flagged.push(unit.tag)
    }
  }

  flagged
}

fn flagged_in(reply: Reply) -> List<Text> {
  List.filled_by(reply.int_at("flagged.size"), i => reply.text_at("flagged.{i}.exchanger"))
}

fn Refinery.take_step(edit self, eve: TestClient, step: Step) {
  match step {
    :inspect(at, past, walls, measured) => {
      readings = List.filled_by(measured, i => Reading {
        row: 1,
        column: i + 1,
        wall_mm: Millimeters.units(100 * walls[i]),
      })

      @units[at].send(eve, past, readings, [])
    }
    :plug(at, past, column) => @units[at].send(eve, past, [], [Tube { row: 1, column }])
    :withdraw(at) => {
      (id, _) = @units[at].reports.pop() else return
      expect withdraw(eve, "E-{at}", id).status() == 200
    }
    :set_limits(at, spare_plugs) => {
      @units[at].limits.max_plugged_tubes = spare_plugs + 1
      @units[at].limits.lead_time_days = 400 * spare_plugs
      @units[at].limits.max_interval_days = 3_650 - 1_500 * spare_plugs
      expect eve.put("/exchangers/E-{at}/limits", json.encode(@units[at].limits)).status() == 200
    }
    :install(at, age) => {
      if install_days[age] == order_day and @units[at].bundle.installed_on < order_day {
        @units[at].order = none
      }

      @units[at].bundle.installed_on = install_days[age]
      expect eve.put("/exchangers/E-{at}/bundle", json.encode(@units[at].bundle)).status() == 200
    }
    :list_plugs(at, columns, listed) => {
      @units[at].bundle.plugged_at_installation =
        columns[..listed].map(column => Tube { row: 1, column })
      expect eve.put("/exchangers/E-{at}/bundle", json.encode(@units[at].bundle)).status() == 200
    }
    :move(planned, deadline, nudge) => {
      at = @shutdowns.find_where(each => each.name == "planned-{planned}") else return
      shutdown = @shutdowns[at]
      deadlines = @units.flat_map(unit => unit.deadlines())
      to = Day(Int(deadlines[Int(deadline) % deadlines.size]) + nudge)
      reply = reschedule(eve, shutdown.name, "{to}", "{to}")
      is_taken = @shutdowns.any(other => other != shutdown and other.starts_on == to)
      expect reply.status() == if is_taken { 409 } else { 200 }
      if is_taken { return }
      expect flagged_in(reply) == if to > shutdown.starts_on { @put_off(shutdown, to) } else { [] }
      @shutdowns[at] = one_day(shutdown.name, to)
    }
    :cancel(planned) => {
      shutdown = @shutdowns.first_where(each => each.name == "planned-{planned}") else return
      starts = @shutdowns.map(each => Day(each.starts_on))
      next = starts.filter(date => date > shutdown.starts_on).min()
      expect flagged_in(eve.delete("/shutdowns/{shutdown.name}")) == @put_off(shutdown, next)
      @shutdowns.retain(each => each != shutdown)
    }
    :order(at, arrival, nudge, received) => {
      starts = @shutdowns.map(each => Day(each.starts_on)).filter(date => date >= today)
      dates = starts + @units[at].deadlines()
      arrives_on = Day(max(Int(dates[Int(arrival) % dates.size]) + nudge, Int(order_day)))
      order = Order { reference: "PO-1", ordered_on: order_day, arrives_on, received }
      status = eve.put("/exchangers/E-{at}/order", json.encode(order)).status()
      expect status == if received and arrives_on > today { 400 } else { 200 }
      if status == 200 { @units[at].set_order(order, @shutdowns) }
    }
    :cancel_order(at) => {
      expect eve.delete("/exchangers/E-{at}/order").status()
        == if @units[at].order is none { 404 } else { 200 }
      @units[at].set_order(none, @shutdowns)
    }
  }
}

fn Refinery.expect_exchangers(self, eve: TestClient) {
  listed = eve.get("/exchangers")
  for at, unit in @units {
    plugged =
      unit.bundle.layout().tubes().filter(tube => unit.bundle.plugged_at_installation.has(tube))
    expect listed.json_at("items.{at}.bundle.plugged_at_installation") == json.encode(plugged)

    due = unit.outlook()
    expect listed.json_at("items.{at}.inspect_by") == json.encode(due.inspect_by)
    expect listed.json_at("items.{at}.replace_by") == json.encode(due.replace_by)
    expect listed.int_at("items.{at}.plugged_tubes") == due.plugged_tubes
    expect listed.int_at("items.{at}.disputed_tubes") == due.disputed_tubes
    expect listed.json_at("items.{at}.last_inspected_on") == json.encode(due.last_inspected_on)
    expect listed.json_at("items.{at}.order") == json.encode(unit.order)
    expect listed.json_at("items.{at}.bundle_ready_on") == json.encode(unit.ready_on())
    expect listed.json_at("items.{at}.jobs") == json.encode(unit.jobs(@shutdowns))
    expect listed.json_at("items.{at}.is_flagged") == json.encode(not unit.flags.is_empty())
  }
}

fn Refinery.expect_lists(self, eve: TestClient) {
  for shutdown in @shutdowns.filter(each => each.ends_on >= today) {
    work = read_pages(
      eve,
      "/shutdowns/{shutdown.name}/work",
      page => "{page.text_at("items.0.exchanger")} {page.json_at("items.0.jobs")}",
    )
    expect work == @units.filter_map(unit => {
      due = unit.jobs(@shutdowns).filter(job => job.shutdown == shutdown.name)
      if due.is_empty() { none } else { some("{unit.tag} {json.encode(due)}") }
    })
  }

  orders = eve.get("/orders")
  ordered = List.filled_by(
    orders.int_at("orders.size"),
    i => (orders.text_at("orders.{i}.order_by"), orders.text_at("orders.{i}.exchanger")),
  )
  expect ordered
    == @units
      .filter(unit => unit.order is none)
      .flat_map(
        unit => unit.jobs(@shutdowns)
          .filter_map(job => job.order_by.map(date => ("{date}", unit.tag)))
      )
      .sorted()

  flags = read_pages(eve, "/flags", page => {
    about = ["exchanger", "cause", "shutdown", "postponed_from"].map(
      field => page.text_at("items.0.{field}")
    )
    "{about.join(" ")} {page.json_at("items.0.postponed_to")}"
  })

  expect flags == @units.flat_map(unit => unit.flags)
}

fn Refinery.expect_deliveries(self, eve: TestClient) {
  expected = @units.filter_map(unit => {
    order = try unit.order
    slot = unit.replaced_in(@shutdowns)
    json.encode(
      (order.arrives_on, unit.tag, slot?.timing, slot?.shutdown?.name, slot?.missed?.name)
    )
  })

  listed = eve.get("/deliveries")
  fields = ["arrives_on", "exchanger", "timing", "shutdown", "missed_shutdown"]
  expect expected.sorted() == List.filled_by(listed.int_at("deliveries.size"), i => {
    "[{fields.map(field => listed.json_at("deliveries.{i}.{field}")).join(",")}]"
  })
}

test "deadlines, work lists, orders and flags agree with a plain model" (steps: [Step; 40]) {
  set_time_limit(5m)
  with_server(() => {
    eve = log_in("ada")
    var refinery = Refinery(eve)
    for step in steps {
      refinery.take_step(eve, step)
      refinery.expect_exchangers(eve)
      refinery.expect_lists(eve)
      refinery.expect_deliveries(eve)
    }
  })
}
