// What parts, labor and fuel cost.
import ./fuel { Fuel }

pub type Money = Int where 0 <= it <= 100_000_000
pub type FuelPrice = Int where 1 <= it <= 100_000_000
pub type Km = Int where 1 <= it <= 1_000_000

pub data Costs {
  fuel_per_l: FuelPrice,
  labor: Money,  // For a swap, however many parts it changes.
  km: Km,        // How far the parts will be ridden.
}

// A Fuel's unit is a thousandth of a liter in 100 km, so it comes to a liter in this many km.
const km_per_unit_liter = 100_000

// It's the price of the fuel for `km`, rounded up to whole money.
pub spec fn Costs.is_fuel_bill(self, bill: Int, used: Fuel) -> Bool {
  (bill - 1) * 100_000 < used.units * @km * @fuel_per_l <= bill * 100_000
}

pub fn Costs.fuel_bill(self, used: Fuel) -> Int {
  claim @is_fuel_bill(result, used)

  used.units.mul_div(@km * @fuel_per_l, km_per_unit_liter, :ceiling)
    else panic("an engine within its limit burns at most 1,000 L/h")
}

// The first whole km at which the fuel that's saved covers `cost`. It's none if none is saved.
pub fn Costs.pays_back_km(self, cost: Size, before: Fuel, after: Fuel) -> Int? {
  spec saved = (before.units - after.units) * @fuel_per_l
  claim (result is none) == (after >= before)
  claim if result is some(km) { (km - 1) * saved < cost * 100_000 <= km * saved }

  if after >= before { return none }

  // Dividing twice rounds as dividing once would, and the product of the divisors can overflow.
  (cost * km_per_unit_liter).ceil_div(@fuel_per_l).ceil_div((before - after).units)
}
