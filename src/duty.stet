// What the rider asks of the scooter.
import ./chassis { Kilograms }

pub const max_kmh = 500

pub type Percent = Decimal(1)
pub type Kmh = Int where 1 <= it <= max_kmh
pub type Uphill = Percent where 0 <= it <= 100
pub type Grade = Percent where -100 <= it <= 100
pub type Share = F64 where 0.001 <= it <= 1_000_000.0
pub type Acceleration = F64 where 0.0 <= it <= 10.0
pub type Name = Text where not it.is_blank(), "can't be blank"

// The ramp that it has to climb with a passenger, from rest up to this speed.
pub data Climb { grade_percent: Uphill, speed_kmh: Kmh }

// One typical kind of riding.
pub data Ride {
  name: Name,
  share: Share,  // Of the distance, beside the other rides' shares.
  speed_kmh: Kmh,
  load_kg: Kilograms = 0.0,  // A passenger or cargo.
  grade_percent: Grade = 0,
  acceleration_m_s2: Acceleration = 0.0,
}

pub type Rides = List<Ride> where it.size > 0, "needs at least one ride"

pub data Duty {
  rider_kg: Kilograms,
  passenger_kg: Kilograms,
  top_speed_kmh: Kmh,
  climb: Climb,
  rides: Rides,
}
  where climb.speed_kmh <= top_speed_kmh, "the climb is faster than top_speed_kmh",
    rides.all(ride => ride.speed_kmh <= top_speed_kmh), "a ride is faster than top_speed_kmh"
