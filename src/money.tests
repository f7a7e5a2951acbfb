const costs = Costs { fuel_per_l: 12_950, labor: 35_000, km: 12_345 }
const dearest = Costs { fuel_per_l: 100_000_000, labor: 100_000_000, km: 1_000_000 }

test "the fuel bill is rounded up to whole money" {
  expect costs.fuel_bill(2.199) == 3_515_492  // From 3,515,491.8225.
  expect Costs { ..costs, km: 20_000 }.fuel_bill(2.199) == 5_695_410
  expect Costs { fuel_per_l: 1, labor: 0, km: 1 }.fuel_bill(0.001) == 1
}

test "a swap pays back at the first whole km that covers its cost" {
  expect costs.pays_back_km(107_000, 2.199, 2.049) == 5509
  expect costs.pays_back_km(12_950, 3, 2) == 100
  expect costs.pays_back_km(12_951, 3, 2) == 101
  expect costs.pays_back_km(0, 3, 2) == 0
}

test "a swap that saves no fuel never pays back, even if it's free" {
  expect costs.pays_back_km(each(0, 107_000), 2.049, each(2.049, 2.05)) is none
}

test "the largest figures don't overflow" {
  expect dearest.fuel_bill(100_000) == 100_000_000_000_000_000  // It's 1,000 L/h at 1 km/h.
  expect dearest.pays_back_km(500_000_000, Fuel.units(Int.max_value()), 0.001) == 1
  expect Costs { ..dearest, fuel_per_l: 1 }.pays_back_km(500_000_000, 2.001, 2)
    == 50_000_000_000_000
}
