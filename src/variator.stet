// The rollers' push on the front pulley, which the shape of their ramps decides.
import math { tau }
import ./curve { interpolate }
import ./numbers { Hundredths }

pub type Travel = Hundredths where 0 <= it <= 10_000
pub type Radius = Hundredths where 1 <= it <= 10_000
pub type SlotCount = Int where 2 <= it <= 100

// Where a roller's center is, from the shaft's, once the pulley has closed by `travel_mm`.
pub data RampPoint { travel_mm: Travel, roller_radius_mm: Radius }

pub type RampShape = List<RampPoint>
  where it.size >= 2 and it[0].travel_mm == 0, "needs two points or more, starting at travel_mm 0",
    rises(it), "travel_mm and roller_radius_mm must both rise"

fn rises(shape: [RampPoint]) -> Bool {
  every i in 1..shape.size {
    shape[i - 1].travel_mm < shape[i].travel_mm
      and shape[i - 1].roller_radius_mm < shape[i].roller_radius_mm
  }
}

// The points can settle the ramp's shape. No gap in travel is under 1 mm, or over twice as long as
// the gap on either side of it. A travel's units are hundredths of a millimeter.
pub spec fn is_well_spaced(shape: [RampPoint]) -> Bool {
  opaque
  every i in 1..shape.size {
    gap = shape[i].travel_mm.units - shape[i - 1].travel_mm.units
    gap >= 100
      and (i == 1 or gap <= 2 * (shape[i - 1].travel_mm.units - shape[i - 2].travel_mm.units))
      and (i == shape.size - 1
        or gap <= 2 * (shape[i + 1].travel_mm.units - shape[i].travel_mm.units))
  }
}

// The rollers' push goes by the slopes between the points. Rounding in the radii swamps the slope
// of a short stretch, and a short stretch's slope is blended too far into a long one beside it.
pub table BadSpacing | message: Str {
  too_close          | "neighboring points must be at least 1 mm of travel apart"
  too_uneven         | "no gap in travel may be more than twice as long as a gap next to it"
}

// Says why these points can't settle the ramp's shape.
pub fn bad_spacing(shape: RampShape) -> BadSpacing? {
  claim (result is none) == is_well_spaced(shape)

  gaps = List.filled_by(shape.size - 1, i => shape[i + 1].travel_mm - shape[i].travel_mm)
  if gaps.any(gap => gap < 1) { return :too_close }
  for i in 1..gaps.size {
    if gaps[i] > gaps[i - 1] * 2 or gaps[i - 1] > gaps[i] * 2 { return :too_uneven }
  }

  none
}

pub data Variator { slots: SlotCount, ramp_shape: RampShape }

// How far the rollers move outward for each unit that the pulley closes.
data Leverage { travel_mm: F64, ratio: F64 }

pub type Ramp { shape: RampShape, leverage: List<Leverage> }

// A real ramp is a smooth curve through the measured points. So each stretch's slope is taken to
// hold at its middle, and to blend into the next, or the force would jump at every point.
pub fn Ramp.new(shape: RampShape) -> Ramp {
  leverage = List.filled_by(shape.size - 1, i => {
    (from, to) = (shape[i], shape[i + 1])
    Leverage {
      travel_mm: F64(from.travel_mm + to.travel_mm) / 2.0,
      ratio: F64(to.roller_radius_mm - from.roller_radius_mm) / F64(to.travel_mm - from.travel_mm),
    }
  })

  Ramp { shape, leverage }
}

// The travel at which the rollers reach the end of their ramps.
pub fn Ramp.max_travel_mm(self) -> F64 { F64(@shape[@shape.size - 1].travel_mm) }

// The travels at which the leverage turns a corner. It's weakest at one of these.
pub fn Ramp.corners_mm(self) -> List<F64> { @leverage.map(point => point.travel_mm) }

// The force with which rollers of this total weight close the pulley. The work that they do in
// flying outward is the work done on the pulley.
pub fn Ramp.force_n(self, travel_mm: F64, grams: F64, rpm: F64) -> F64 {
  @outward_n(travel_mm, grams, rpm) * @leverage_at(travel_mm)
}

// A force that the rollers give at least, anywhere between these two travels.
pub fn Ramp.least_force_n(self, from_mm: F64, to_mm: F64, grams: F64, rpm: F64) -> F64 {
  var least = min(@leverage_at(from_mm), @leverage_at(to_mm))
  for corner in @leverage[@leverage.partition_point(point => point.travel_mm <= from_mm)..] {
    if corner.travel_mm >= to_mm { break }
    least = min(least, corner.ratio)
  }

  @outward_n(from_mm, grams, rpm) * least
}

fn Ramp.outward_n(self, travel_mm: F64, grams: F64, rpm: F64) -> F64 {
  radius_mm = interpolate(
    @shape,
    travel_mm,
    point => F64(point.travel_mm),
    point => F64(point.roller_radius_mm),
  )

  grams / 1000.0 * (rpm * tau / 60.0).powi(2) * radius_mm / 1000.0
}

fn Ramp.leverage_at(self, travel_mm: F64) -> F64 {
  interpolate(@leverage, travel_mm, point => point.travel_mm, point => point.ratio)
}
