import ./drafts

// The complaint about the example, once one piece of it is changed.
fn complaint(before: Str, after: Str) -> Text {
  _ = parse(drafts.replaced(example, before, after)) catch e { return e.message }
  "none"
}

test "the example is read, comments and all" {
  sheet = parse(example)
  expect sheet.drive.scooter.variator.ramp_shape[1].roller_radius_mm == 31.4
  expect sheet.duty.rides[0].load_kg == 0.0 and sheet.duty.rides[1].load_kg == 65.0
  expect sheet.stock.springs[3].name == "2000rpm"
}

test "a mistake is named, with its place" {
  expect complaint(`"slots": 6,`, `"slots": 6`)
    == "must be JSON, but has a syntax error at line 27, column 7"
  expect complaint(`"slots": 6,`, "") == "scooter.variator.slots: is needed"
  expect complaint(`"load_kg"`, `"laod_kg"`)
    == "duty.rides[1].laod_kg: isn't allowed here. Did you mean load_kg?"
  expect complaint(`"efficiency": 0.82`, `"efficiency": 82`)
    == "scooter.chassis.efficiency: must be 0.1 to 1.0"
  expect complaint(`"grams": 8,`, `"grams": 0,`) == "stock.rollers[0].grams: must be 0.1 to 1000"
  expect complaint(`"grams": 8,`, `"grams": 8.125,`)
    == "stock.rollers[0].grams: must have at most 2 digits after the point"
  expect complaint(`"sets": 2`, `"sets": -2`)
    == "stock.rollers[0].sets: must be at least 0, and not too large"
}

test "figures that contradict each other are refused" {
  expect complaint(`"belt_length_mm": 765`, `"belt_length_mm": 865`)
    == "scooter.pulleys: the belt is too long, and would hang slack in the lowest gear"
  expect complaint(`"min_diameter_mm": 46`, `"min_diameter_mm": 100`)
    == "scooter.pulleys.front: min_diameter_mm must be below max_diameter_mm"
  expect complaint(`"rpm": 3000`, `"rpm": 2000`)
    == "scooter.engine.curve: rpm must rise from point to point"
  expect complaint(`"max_rpm": 9000`, `"max_rpm": 9501`)
    == "scooter.engine: the curve must reach from clutch_rpm to max_rpm"
  expect complaint(`"clutch_rpm": 3800`, `"clutch_rpm": 9000`)
    == "scooter.engine: clutch_rpm must be below max_rpm"
  expect complaint(`"no_load_l_per_h": 0.14`, `"no_load_l_per_h": 1.4`)
    == "scooter.engine.curve[0]: no_load_l_per_h is above full_throttle_l_per_h"
  expect complaint(`"travel_mm": 0`, `"travel_mm": 1`)
    == "scooter.variator.ramp_shape: needs two points or more, starting at travel_mm 0"
  expect complaint(`"travel_mm": 4`, `"travel_mm": 2`)
    == "scooter.variator.ramp_shape: travel_mm and roller_radius_mm must both rise"
  expect complaint(`"roller_radius_mm": 34.3`, `"roller_radius_mm": 31.4`)
    == "scooter.variator.ramp_shape: travel_mm and roller_radius_mm must both rise"
  expect complaint(`"top_speed_kmh": 90`, `"top_speed_kmh": 59`)
    == "duty: a ride is faster than top_speed_kmh"
  expect complaint(`"speed_kmh": 25`, `"speed_kmh": 91`)
    == "duty: the climb is faster than top_speed_kmh"
  expect complaint(`"2000rpm"`, `"soft"`) == "stock.springs: two springs have the same name"
}

test "prices, fitted parts and costs are read, and the fitted rollers needn't be in stock" {
  sheet = drafts.example().fitting("14, 12.5").load()
  expect sheet.stock.rollers[0].price == 55_000 and sheet.stock.rollers[3].price is none
  expect sheet.stock.springs[3].price == 120_000
  expect sheet.costs == Costs { fuel_per_l: 10_000, labor: 35_000, km: 20_000 }

  fitted = sheet.fitted else panic("the example has fitted parts")
  expect fitted.fill.slots == [14, 12.5, 14, 12.5, 14, 12.5]
  expect fitted.spring == Spring { name: "fitted", preload_n: 260.0, rate_n_per_mm: 7.0 }
}

test "money and km are whole, and within their ranges" {
  (field, written, low, high) = each(
    ("stock.rollers[0].price", `"price": 55000`, 0, 100_000_000),
    ("stock.springs[0].price", `"price": 70000`, 0, 100_000_000),
    ("costs.fuel_per_l", `"fuel_per_l": 10000`, 1, 100_000_000),
    ("costs.labor", `"labor": 35000`, 0, 100_000_000),
    ("costs.km", `"km": 20000`, 1, 1_000_000),
  )

  name = written.cut(' ').0
  expect complaint(written, "{name} {each(low, high)}") == "none"
  expect complaint(written, "{name} {each(low - 1, high + 1)}")
    == "{field}: must be {low} to {high}"
  expect complaint(written, "{name} 1.5") == "{field}: must be a whole number"
}

test "a mistake in the fitted parts or the costs is named" {
  expect complaint("[13]", "[]") == "fitted.rollers: 0 weights can't be repeated to fill 6 slots"
  expect complaint("[13]", "[8, 10, 12, 15]")
    == "fitted.rollers: 4 weights can't be repeated to fill 6 slots"
  expect complaint("[13]", "[13, 13, 15]")
    == "fitted.rollers: each weight must be spaced evenly around the pulley, and be there at least twice"
  expect complaint("[13]", "[13, 0]") == "fitted.rollers[1]: must be 0.1 to 1000"
  expect complaint(`{ "preload_n": 260,`, `{`) == "fitted.spring.preload_n: is needed"
  expect complaint(`"labor": 35000,`, "") == "costs.labor: is needed"
}

test "a stocked spring may be called fitted only if nothing is" {
  expect complaint(`"1500rpm"`, `"fitted"`)
    == "stock.springs[2].name: can't be fitted, which names the fitted spring"

  unfitted = drafts.example().without("fitted").set("stock.springs[2].name", `"fitted"`)
  expect unfitted.load().stock.springs[2].name == "fitted"
}
