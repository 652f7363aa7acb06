// What raises a flag, and what doesn't.
import tasks
import server/scenarios { day, move_clock, power_loss, start }
import ./refinery {
  from_2020, in_march, makes_y2027, mid_shutdown, shut_down_now, usual_walls, with_plugged_e,
  with_provisional_e, with_refinery, with_unread_e1, with_worn_e,
}
import ./replies { flags_raised, plan_for_e, work_in }
import ./requests {
  add_exchanger, add_row_of, add_shutdown, arriving, five_tubes, install_on, log_in, put_bundle,
  put_order, received_on, report, report_columns, reschedule, set_order,
}

with scenarios

// ## From shutdowns

test "postponing a shutdown flags the exchangers whose deadlines it passes, until that's cleared" {
  with_unread_e1((eve, ian) => {
    add_exchanger(eve, "E-2", from_2020)
    _ = report(ian, "E-1", "y2025", usual_walls)
    expect reschedule(ian, "y2028", "2028-05-18", "2028-06-01").status() == 403
    expect reschedule(eve, "y2028", "2028-05-18", "2028-06-01").json_at("flagged") == "[]"
    expect reschedule(eve, "y2028", "2028-05-19", "2028-06-01").json_at("flagged")
      == `[{"exchanger":"E-1","passed":[{"work":"inspect","due_by":"2028-05-18"}]}]`

    power_loss()
    start([])
    expect work_in(ian, "y2028") == "E-1 inspect late, E-1 plug on_time, E-2 inspect on_time"
    expect ian.get("/exchangers/E-1").json_at("is_flagged") == "true"
    expect ian.get("/exchangers/E-2").json_at("is_flagged") == "false"

    // Neither a longer shutdown nor an earlier one is a postponement.
    expect reschedule(eve, "y2028", "2028-05-19", "2028-07-01").json_at("flagged") == "[]"
    expect reschedule(eve, "y2028", "2028-03-01", "2028-03-20").json_at("flagged") == "[]"

    listed = ian.get("/flags")
    expect listed.int_at("items.size") == 1
      and listed.text_at("items.0.postponed_to") == "2028-05-19"
    path = "/exchangers/E-1/flags/{listed.text_at("items.0.id")}"
    expect ian.delete(path).status() == 403 and eve.delete(path).status() == 204
    expect ian.get("/exchangers/E-1").json_at("is_flagged") == "false"
  })
}

test "a preview or a refused postponement saves nothing" {
  with_unread_e1((eve, ian) => {
    _ = report(ian, "E-1", "y2025", usual_walls)
    before = ian.get("/shutdowns").body
    preview = reschedule(eve, "y2028?preview=true", "2033-12-01", "2033-12-20")
    expect preview.int_at("flagged.0.passed.size") == 3
    expect reschedule(eve, "y2028?preview=true", "2031-03-10", "2031-03-30").status() == 409
    expect reschedule(eve, "y2028", "2031-03-10", "2031-03-30").status() == 409
    expect reschedule(eve, "y2025", "2025-08-23", "2025-09-10").status() == 409
    expect ian.get("/shutdowns").body == before and ian.get("/flags").int_at("items.size") == 0
    expect reschedule(eve, "y2025", "2025-08-22", "2025-09-30").status() == 200
  })
}

test "canceling a shutdown flags the work that can't wait for the next" {
  with_unread_e1((eve, ian) => {
    _ = report(ian, "E-1", "y2025", usual_walls)
    expect eve.delete("/shutdowns/y2025").status() == 409
    expect eve.delete("/shutdowns/y2028?preview=true").int_at("flagged.0.passed.size") == 2
    expect eve.delete("/shutdowns/y2034").json_at("flagged") == "[]"
    expect eve.delete("/shutdowns/y2031").json_at("flagged.0.passed")
      == `[{"work":"replace","due_by":"2033-11-08"}]`
    expect ian.get("/flags").json_at("items.0.postponed_to") == "null"
    expect work_in(ian, "y2028").contains("E-1 replace provisional")
  })
}

test "removing an old shutdown flags nothing that a later one was in time for" {
  with_unread_e1((eve, ian) => {
    _ = add_shutdown(eve, "y2010", "2010-03-01", "2010-03-20")
    _ = report(ian, "E-1", "y2025", [1.2])
    expect eve.delete("/shutdowns/y2010").json_at("flagged") == "[]"
  })
}

test "a past shutdown moves an order deadline, and canceling it flags the replacement" {
  with_refinery(mid_shutdown, eve => {
    add_row_of(eve, "E", 1)
    expect report(eve, "E", "y2025", [1.1]).status() == 201
    expect eve.get("/exchangers/E").text_at("replace_by") == "2026-03-01"
    expect plan_for_e(eve).ends_with("order by 2024-08-13")

    expect add_shutdown(eve, "autumn", "2025-10-01", "2025-10-05").status() == 201
    expect plan_for_e(eve).ends_with("order by 2025-03-15") and flags_raised(eve).is_empty()

    expect eve.delete("/shutdowns/autumn").json_at("flagged")
      == `[{"exchanger":"E","passed":[{"work":"replace","due_by":"2026-03-01"}]}]`
    expect plan_for_e(eve).ends_with("order by 2024-08-13")
  })
}

test "a removed exchanger's flags go with it" {
  with_unread_e1((eve, _) => {
    expect eve.delete("/shutdowns/y2028").int_at("flagged.size") == 1
    expect eve.delete("/exchangers/E-1").status() == 204
    expect eve.get("/flags").int_at("items.size") == 0
  })
}

test "whatever fails, a postponement is never saved without its flags" {
  set_time_limit(5m)
  with_unread_e1((eve, ian) => {
    _ = report(ian, "E-1", "y2025", usual_walls)

    // Whichever of these comes second finds that the shutdown has already moved.
    replies =
      simulate(() => tasks.map_index(2, _ => reschedule(eve, "y2028", "2029-03-01", "2029-03-20")))
    has_moved = ian.get("/shutdowns").contains("2029-03-01")
    if replies.any(reply => reply.end is :status(200)) { expect has_moved }
    expect ian.get("/flags").int_at("items.size") == Int(has_moved)
  })
}

test "a report that races a postponement is flagged just when it's saved first" {
  set_time_limit(5m)
  with_unread_e1((eve, ian) => {
    add_exchanger(eve, "E-2", from_2020)
    _ = report(ian, "E-2", "y2025", usual_walls)
    _ = simulate(() => tasks.map_index(2, i => {
      if i == 0 {
        report(ian, "E-1", "y2025", usual_walls)
      } else {
        reschedule(eve, "y2028", "2029-03-01", "2029-03-20")
      }
    }))

    (reports, listed) = (ian.get("/exchangers/E-1/reports"), ian.get("/flags"))
    flagged =
      List.filled_by(listed.int_at("items.size"), i => listed.text_at("items.{i}.exchanger"))
    if not ian.get("/shutdowns").contains("2029-03-01") {
      expect flagged.is_empty()
      return
    }

    // E-2 is flagged either way, and ids are in the order that they were made.
    came_first = reports.int_at("items.size") == 1
      and reports.text_at("items.0.id") < listed.text_at("items.0.id")
    expect flagged == if came_first { ["E-1", "E-2"] } else { ["E-2"] }
  })
}

test "a postponement flags a late replacement just if it's planned in that shutdown" {
  with_worn_e(eve => {
    _ = set_order(eve, "E", arriving("2030-03-02"))
    expect plan_for_e(eve)
      == "plug [1] on_time y2027, replace late y2033, missed y2027, order by 2026-08-13"
    flagged = `[{"exchanger":"E","passed":[{"work":"replace","due_by":"2029-01-07"}]}]`
    expect reschedule(eve, "y2033?preview=true", "2033-06-01", "2033-06-20").json_at("flagged")
      == flagged
    expect eve.delete("/shutdowns/y2033?preview=true").json_at("flagged") == flagged
    expect reschedule(eve, "y2030?preview=true", "2030-06-01", "2030-06-20").json_at("flagged")
      == "[]"
    expect eve.delete("/shutdowns/y2030?preview=true").json_at("flagged") == "[]"
  })
}

test "a postponement that leaves no room for a provisional replacement flags it" {
  with_provisional_e(eve => {
    _ = set_order(eve, "E", arriving("2034-03-01"))
    expect reschedule(eve, "y2033", "2034-02-09", "2034-02-28").json_at("flagged") == "[]"
    expect plan_for_e(eve).starts_with("replace provisional -")
    expect reschedule(eve, "y2033", "2034-02-10", "2034-03-01").json_at("flagged.0.passed")
      == `[{"work":"replace","due_by":"2034-03-01"}]`
    expect plan_for_e(eve).starts_with("plug [1] on_time y2033, replace late -")
  })
}

test "a postponement flags a tube that wears out with its bundle, which is then listed" {
  with_refinery(in_march([2025, 2028, 2030, 2033]), eve => {
    add_row_of(eve, "E", 3, max_plugged: 1)
    expect report_columns(eve, "E", "y2025", [(2, 1.3)]).status() == 201
    expect eve.get("/exchangers/E").text_at("replace_by") == "2029-01-07"
    expect plan_for_e(eve) == "replace on_time y2028, order by 2027-08-14"

    expect reschedule(eve, "y2028", "2029-03-01", "2029-03-20").status() == 200
    expect eve.get("/flags").json_at("items.0.passed")
      == `[{"work":"inspect","due_by":"2027-02-03"},{"work":"plug","due_by":"2029-01-07"},`
        + `{"work":"replace","due_by":"2029-01-07"}]`
    expect plan_for_e(eve) == "plug [2] late y2028, replace late y2028, order by 2024-08-13"
  })
}

// ## From orders

const lost_y2027 = "order y2027 2027-03-01 2030-03-01"

test "an order that slips past its shutdown is flagged once" {
  with_worn_e(eve => {
    expect set_order(eve, "E", arriving("2027-03-01")).json_at("is_flagged") == "false"
    for _ in 0..2 {
      expect set_order(eve, "E", arriving("2027-03-02")).json_at("is_flagged") == "true"
      expect flags_raised(eve) == [lost_y2027]
    }

    expect eve.get("/flags").json_at("items.0.passed")
      == `[{"work":"replace","due_by":"2029-01-07"}]`
    expect eve.delete("/exchangers/E/order").status() == 200
    expect flags_raised(eve) == [lost_y2027]
  })
}

test "canceling an order that was in time is flagged" {
  with_worn_e(eve => {
    _ = set_order(eve, "E", arriving("2027-03-01"))
    expect eve.delete("/exchangers/E/order").json_at("is_flagged") == "true"
    expect flags_raised(eve) == [lost_y2027]
  })
}

test "a late replacement is flagged for each shutdown that it loses, but not for one that it gains" {
  with_worn_e(eve => {
    for date in ["2030-03-02", "2033-03-02"] { _ = set_order(eve, "E", arriving(date)) }
    expect plan_for_e(eve)
      == "plug [1] on_time y2027, replace late -, missed y2027, order by 2026-08-13"
    raised = flags_raised(eve)
    expect raised == ["order y2030 2030-03-01 2033-03-01", "order y2033 2033-03-01 null"]

    for date in ["9999-12-31", "2033-03-01", "2030-03-01"] {
      _ = set_order(eve, "E", arriving(date))
    }

    expect flags_raised(eve) == raised
  })
}

test "a provisional replacement is flagged once its order passes its deadline, in one step or two" {
  slips_twice = each(false, true)
  with_provisional_e(eve => {
    if slips_twice {
      expect set_order(eve, "E", arriving("2034-03-01")).json_at("is_flagged") == "false"
    }

    _ = set_order(eve, "E", arriving("2034-03-02"))
    expect flags_raised(eve) == ["order y2033 2033-03-01 null"]
  })
}

test "whatever fails, orders that are changed at once are saved with just one flag" {
  set_time_limit(5m)
  with_worn_e(eve => {
    _ = set_order(eve, "E", arriving("2027-03-01"))
    replies = simulate(() => tasks.map_index(2, i => {
      if i == 0 {
        put_order(eve, "E", arriving("2027-03-02"))
      } else {
        eve.delete("/exchangers/E/order")
      }
    }))

    has_changed = eve.get("/exchangers/E").text_at("bundle_ready_on") != "2027-03-01"
    if replies.any(reply => reply.end is :status(200)) { expect has_changed }
    expect flags_raised(eve) == if has_changed { [lost_y2027] } else { [] }
  })
}

// ## Changes that flag nothing

test "an order that's used up flags nothing, even if the old bundle is put back" {
  with_worn_e(eve => {
    shut_down_now(eve)
    _ = set_order(eve, "E", received_on("2027-01-06"))
    for date in ["2016-03-02", "2027-01-08", "2016-03-01"] {
      expect install_on(eve, date).json_at("is_flagged") == "false"
    }

    expect plan_for_e(eve).contains("replace late y2030")
  })
}

test "neither an earlier shutdown nor a passing day flags the replacement that it makes late" {
  moves_shutdown = each(true, false)
  with_worn_e(eve => {
    _ = set_order(eve, "E", arriving("2027-03-01"))
    if moves_shutdown {
      expect reschedule(eve, "y2027", "2027-02-28", "2027-03-20").status() == 200
    } else {
      move_clock(52 * day)
    }

    ada = log_in("ada")
    expect plan_for_e(ada).starts_with("plug [1] on_time y2027, replace late y2030")
    expect flags_raised(ada).is_empty()
  })
}

test "a list that makes a replacement late flags nothing" {
  with_plugged_e(eve => {
    _ = set_order(eve, "E", arriving("2027-03-01"))
    expect plan_for_e(eve) == makes_y2027
    expect put_bundle(eve, "E", five_tubes(plugged: [4, 5])).status() == 200
    expect plan_for_e(eve) == "replace late y2027, order by 2015-08-14"
    expect flags_raised(eve).is_empty()
  })
}
