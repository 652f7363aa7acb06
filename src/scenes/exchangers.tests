// Adding, changing, listing and removing exchangers.
import server/scenarios
import ./refinery {
  from_2020, mid_shutdown, usual_walls, with_refinery, with_server, with_unread_e1,
}
import ./requests {
  BundleBody, LimitsBody, add_exchanger, hire, post_exchanger, put_bundle, put_limits, report,
}

with scenarios

test "an engineer adds exchangers and sets their limits, and an inspector only reads them" {
  with_server(() => {
    (eve, ian) = (hire("eve", "engineer"), hire("ian", "inspector"))
    for tag in ["E-1", "E-2"] { add_exchanger(eve, tag, from_2020) }
    expect post_exchanger(eve, "E-1").status() == 409
    expect post_exchanger(ian, "E-3").status() == 403
    expect ian.get("/exchangers/E-1").text_at("inspect_by") == "2030-02-27"
    expect ian.get("/exchangers/E-3").status() == 404

    sooner = LimitsBody { max_interval_days: 365 }
    expect put_limits(ian, "E-1", sooner).status() == 403
    expect put_limits(eve, "E-1", sooner).text_at("inspect_by") == "2021-03-01"

    cursor = ian.get("/exchangers?limit=1").text_at("next")
    rest = ian.get("/exchangers?from={cursor}")
    expect rest.text_at("items.0.tag") == "E-2" and rest.json_at("next") == "null"
  })
}

test "an exchanger that makes no sense is refused" {
  with_server(() => {
    eve = hire("eve", "engineer")
    bad_bundles = [
      BundleBody { installed_on: "2027-01-09" },
      BundleBody { installed_on: "0202-03-01" },
      BundleBody { rows: [] },
      BundleBody { rows: [4, 0] },
    ]
    for bundle in bad_bundles { expect post_exchanger(eve, "E-1", bundle).status() == 400 }

    bad_limits = [
      LimitsBody { minimum_wall_mm: 2 },
      LimitsBody { minimum_wall_mm: 1.0005 },
      LimitsBody { max_plugged_tubes: 4 },
      LimitsBody { inspection_fraction: 0 },
      LimitsBody { inspection_fraction: 1.01 },
    ]
    for limits in bad_limits {
      expect post_exchanger(eve, "E-1", limits: limits).status() == 400
    }
  })
}

test "a new bundle starts with no readings or plugs, and the old one's reports stay on record" {
  with_unread_e1((eve, ian) => {
    _ = report(ian, "E-1", "y2025", usual_walls, [1])
    before = ian.get("/exchangers/E-1")

    new_bundle = BundleBody { installed_on: "2025-08-22" }
    expect put_bundle(ian, "E-1", new_bundle).status() == 403
    replaced = put_bundle(eve, "E-1", new_bundle)
    expect replaced.int_at("plugged_tubes") == 0 and replaced.json_at("replace_by") == "null"
    expect ian.get("/exchangers/E-1/reports").int_at("items.size") == 1
    expect report(ian, "E-1", "y2025", usual_walls).status() == 409

    // A correction has to fit the reports that it would own.
    expect put_bundle(eve, "E-1", BundleBody { ..from_2020, rows: [3] }).status() == 409
    expect put_bundle(eve, "E-1", from_2020).body == before.body
  })
}

test "an exchanger can be removed only while it has no reports" {
  with_unread_e1((eve, ian) => {
    add_exchanger(eve, "E-2", from_2020)
    _ = report(ian, "E-1", "y2025", usual_walls)
    expect eve.delete("/exchangers/E-1").status() == 409
    expect eve.delete("/exchangers/E-2").status() == 204
    expect eve.get("/exchangers/E-2").status() == 404
  })
}

test "a page has 50 exchangers, or from 1 to 200 if that's asked for" {
  with_refinery(mid_shutdown, eve => {
    for number in 1..=51 { add_exchanger(eve, "E{number.zero_pad(2)}") }
    first = eve.get("/exchangers")
    expect first.int_at("items.size") == 50

    rest = eve.get("/exchangers?from={first.text_at("next")}")
    expect rest.int_at("items.size") == 1 and rest.text_at("items.0.tag") == "E51"
    expect rest.json_at("next") == "null"
    for (limit, status) in [(200, 200), (0, 400), (201, 400)] {
      expect eve.get("/exchangers?limit={limit}").status() == status
    }
  })
}
