// Input files for the tests, each made by editing the example. An edit names its place by a path
// such as `stock.rollers[4].price`, and fails the test if the file has no such place.
import json { Tree }
import ./sheet { Sheet }

pub data Draft { text: Text }

pub fn example() -> Draft { Draft { text: sheet.example } }

// The example without the two sections that only `swap` needs.
pub fn bare() -> Draft { example().without("fitted").without("costs") }

// Its belt is near slipping, so easing off the throttle holds a lower gear.
pub fn glazed(max_rpm: Int) -> Draft {
  bare()
    .stocking([8, 10], ["soft"])
    .set("scooter.belt_friction", 0.26)
    .set("scooter.torque_cam.degrees", 35)
    .set("scooter.engine.max_rpm", max_rpm)
    .on_grade(15)
}

// Three weights are fitted, of which only one is in stock, and so is a spring like the fitted one.
pub fn mixed() -> Draft {
  shelves = `
    [
      { "grams": 10, "sets": 1, "price": 55000 },
      { "grams": 13, "sets": 0 },
      { "grams": 18, "sets": 1, "price": 80000 },
      { "grams": 18, "sets": 2, "price": 72000 },
      { "grams": 18, "sets": 0, "price": 1000 },
      { "grams": 16, "sets": 1, "price": 200000 }
    ]
    `

  example()
    .set("stock.rollers", shelves)
    .keeping_springs(["1500rpm"])
    .fitting("10, 13, 15", 340, 9)
    .set("costs.fuel_per_l", 12_950)
    .set("costs.km", 12_345)
    .up_to(60)
}

// The example, with only two weights and two springs for sale.
pub fn small_shop() -> Draft {
  shelves = `[{"grams": 12, "sets": 1, "price": 60000}, {"grams": 15, "sets": 1, "price": 60000}]`
  example().set("stock.rollers", shelves).keeping_springs(["standard", "1500rpm"])
}

// Reads it as the program does.
pub fn Draft.load(self) -> Sheet { sheet.parse(@text) }

pub fn Draft.up_to(self, top_speed_kmh: Int) -> Draft { @set("duty.top_speed_kmh", top_speed_kmh) }

// Changes the ramp that it has to climb with a passenger.
pub fn Draft.on_grade(self, percent: Int) -> Draft { @set("duty.climb.grade_percent", percent) }

// The stock is one unpriced set of each of these weights, and just these of its springs.
pub fn Draft.stocking(self, weights: [F64], springs: [Str]) -> Draft {
  shelves = weights.map(grams => "\{\"grams\": {grams}, \"sets\": 1}")
  @set_list("stock.rollers", shelves).keeping_springs(springs)
}

pub fn Draft.keeping_springs(self, names: [Str]) -> Draft {
  tree = @tree()
  springs = tree.get("stock")?.list_at("springs") else panic("the file has no springs")
  kept = springs.filter(spring => names.any(name => spring.at("name").as_text() == name))
  expect kept.size == names.size
  @set_list("stock.springs", kept.map(spring => spring.json()))
}

// Fits a pattern of rollers, such as "12, 15", and a spring of this preload and rate.
pub fn Draft.fitting(self, pattern: Str, preload_n: Int = 260, rate: Int = 7) -> Draft {
  @set("fitted.rollers", "[{pattern}]")
    .set("fitted.spring.preload_n", preload_n)
    .set("fitted.spring.rate_n_per_mm", rate)
}

// Gives the rollers a ramp through these travels and radii.
pub fn Draft.with_ramp(self, points: [(F64, F64)]) -> Draft {
  written = points.map(((travel, radius)) => {
    "\{\"travel_mm\": {travel.to_fixed(2)}, \"roller_radius_mm\": {radius.to_fixed(1)}}"
  })

  @set_list("scooter.variator.ramp_shape", written)
}

// Replaces a value that's there. The new one is a number, or JSON text.
pub fn Draft.set<T: Shown>(self, path: Str, value: T) -> Draft {
  var tree = @tree()
  expect has(tree, path) and tree.put_at(steps(path), parse("{value}"))
  Draft { text: tree.json() }
}

pub fn Draft.set_list(self, path: Str, items: [Text]) -> Draft {
  @set(path, "[{items.join(", ")}]")
}

// Adds a value that isn't there, to an object that is.
pub fn Draft.add<T: Shown>(self, path: Str, value: T) -> Draft {
  var tree = @tree()
  expect has(tree, path.cut_last('.').0) and not has(tree, path)
  expect tree.put_at(steps(path), parse("{value}"))
  Draft { text: tree.json() }
}

// Adds an item to the end of a list.
pub fn Draft.push(self, path: Str, item: Str) -> Draft {
  var tree = @tree()
  expect has(tree, path) and tree.push_at(steps(path), parse(item))
  Draft { text: tree.json() }
}

pub fn Draft.without(self, path: Str) -> Draft {
  var tree = @tree()
  expect tree.remove_at(steps(path)) is not none
  Draft { text: tree.json() }
}

// For text that a path can't name, such as broken JSON or a program's output.
pub fn replaced(text: Str, before: Str, after: Str) -> Text {
  expect text.contains(before)
  text.replace(before, after)
}

fn Draft.tree(self) -> Tree { parse(@text) }

fn parse(text: Str) -> Tree {
  options = json.Options { allow_comments: true }
  (json.parse_with(text, options).tree()) catch e { panic("a draft isn't JSON: {e}") }
}

fn has(take tree: Tree, path: Str) -> Bool { tree.remove_at(steps(path)) is not none }

fn steps(path: Str) -> List<Str> { path.split_in(ascii_set(".[]")).filter(step => step != "") }
