// What parts, labor and fuel cost.

pub type Money = Int where 0 <= it <= 100_000_000
pub type FuelPrice = Int where 1 <= it <= 100_000_000
pub type Km = Int where 1 <= it <= 1_000_000

pub data Costs {
  fuel_per_l: FuelPrice,
  labor: Money,  // For a swap, however many parts it changes.
  km: Km,        // How far the parts will be ridden.
}
