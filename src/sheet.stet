// Reads the file that a mechanic fills in.
import json { Json }
import ./drive { Drive, Newtons, Scooter, SpringRate }
import ./duty { Duty }
import ./money { Costs }
import ./ranking { Fitted, Spring, Stock }
import ./rollers { Fill, Grams }
import ./supply { Supply, is_stocked }
import ./variator { SlotCount }

pub const example: Str = embed "../examples/ojek.json"

pub const fitted_name: Str = "fitted"

data Written { scooter: Scooter, duty: Duty, stock: Stock, fitted: WrittenParts?, costs: Costs? }
data WrittenParts { rollers: List<Grams>, spring: WrittenSpring }
data WrittenSpring { preload_n: Newtons, rate_n_per_mm: SpringRate }

Written is Json

// Every command that gives a verdict works from one of these.
pub type Sheet {
  pub readonly drive: Drive,
  pub readonly duty: Duty,
  pub readonly stock: Stock,
  pub readonly fitted: Fitted?,
  pub readonly costs: Costs?,
}
  claim variator.is_well_spaced(@drive.scooter.variator.ramp_shape)

pub data Invalid { message: Text }

// The rollers that are in stock or fitted, for a command that needs no prices.
pub fn Sheet.supply(self) -> Supply {
  claim result.fitted == (@fitted?.fill.slots else [])
  claim every grams: Grams {
    is_stocked(grams, result.stock) == is_stocked(grams, @stock.rollers)
  }

  Supply.unpriced(@stock.rollers, @fitted?.fill.slots else [])
}

// Returns the two sections that only `swap` needs, once it has checked that the stock is priced.
pub fn Sheet.for_swap(self) -> (Fitted, Costs) {
  fitted = @fitted else fail needed("fitted")
  costs = @costs else fail needed("costs")
  if @stock.rollers.find_where(shelf => shelf.sets > 0 and shelf.price is none) is some(at) {
    fail needed("stock.rollers[{at}].price")
  }

  if @stock.springs.find_where(spring => spring.price is none) is some(at) {
    fail needed("stock.springs[{at}].price")
  }

  (fitted, costs)
}

fn needed(field: Str) -> Invalid { Invalid { message: "{field}: is needed for swap" } }

// Unknown names are refused, or a misspelled `load_kg` would quietly leave a passenger behind.
pub fn parse(source: [u8]) -> Sheet {
  written = decode(source) catch e {
    fail Invalid { message: if e.path.is_empty() { "{e.reason}" } else { "{e.path}: {e.reason}" } }
  }

  drive = Drive(written.scooter) catch misfit {
    fail Invalid { message: "scooter.pulleys: {misfit.message}" }
  }

  if variator.bad_spacing(drive.scooter.variator.ramp_shape) is some(spacing) {
    fail Invalid { message: "scooter.variator.ramp_shape: {spacing.message}" }
  }

  fitted = written.fitted.map(parts => fit(parts, written.scooter.variator.slots, written.stock))
  Sheet { drive, duty: written.duty, stock: written.stock, fitted, costs: written.costs }
}

// Rollers that are already on a scooter have to be spaced evenly too, but needn't be in stock.
fn fit(parts: WrittenParts, slots: SlotCount, stock: Stock) -> Fitted {
  fill = Fill.repeating(parts.rollers, slots) catch refusal {
    fail Invalid { message: "fitted.rollers: {refusal.message()}" }
  }

  if stock.springs.find_where(spring => spring.name == fitted_name) is some(at) {
    fail Invalid {
      message: "stock.springs[{at}].name: can't be {fitted_name}, which names the fitted spring",
    }
  }

  WrittenSpring { preload_n, rate_n_per_mm } = parts.spring
  Fitted { fill, spring: Spring { name: fitted_name, preload_n, rate_n_per_mm } }
}

fn decode(source: [u8]) -> Written {
  document = json.parse_with(source, json.Options { allow_comments: true })
  document.root().decode_strict<Written>(accepts_non_finite: false)
}
