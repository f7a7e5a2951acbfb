// What full throttle could do in the gap between two speeds. The sweep asks this to decide where it
// needs another reading.
part of drive

pub data Extremes { most_rpm: F64, most_grip_used: F64, least_thrust_n: F64 }

// The worst that full throttle could give at any speed between these two states, as long as the
// gear stays between theirs. Each factor is taken from whichever end is worse for it.
pub fn Drive.extremes(self, tune: Tune, slower: State, faster: State) -> Extremes {
  is_rising = slower.gear.travel_mm <= faster.gear.travel_mm
  (low, high) = if is_rising { (slower.gear, faster.gear) } else { (faster.gear, slower.gear) }
  (least_rpm, most_rpm) = (slower.rpm_in(high), faster.rpm_in(low))
  (least_nm, most_nm) = @torques.range_nm(least_rpm, most_rpm)

  // More torque always uses more of the grip, since only the cam's part of the squeeze grows too.
  clamp_n = @clamp_n(tune, most_nm, low, cam_gear: high)
  Extremes {
    most_rpm,
    most_grip_used: pull_n(most_nm, low) / @belt.max_pull_n(low, clamp_n),
    least_thrust_n: least_nm * @scooter.chassis.thrust_per_nm() * high.ratio(),
  }
}

// Whether full throttle takes the gear outside these two states' gears, at some speed between
// theirs. In any one gear the rollers gain on the belt as the speed rises, except where the torque
// changes fast. So each gear is only tried where the engine passes one of its sharp speeds.
pub fn Drive.strays(self, tune: Tune, slower: State, faster: State) -> Bool {
  can_fall = slower.gear != @lowest()
  can_rise = faster.gear != @highest()
  (can_rise and @is_ever(:left, faster.gear, tune, slower, faster))
    or (can_fall and @is_ever(:held, slower.gear, tune, slower, faster))
    or (can_fall and @holds_lower(tune, slower, faster))
}

// Whether any of the search's gears below the slower state's is held, at a sharp speed between the
// two.
fn Drive.holds_lower(self, tune: Tune, slower: State, faster: State) -> Bool {
  // Only the search's gears are tried, so a stride that's shorter than one of its steps would cost
  // a bound and seldom rule out another gear.
  marks_per_step = @shortcut.marks.size / search_steps
  sure = @surely_reached(tune, slower, faster, :full, finest: marks_per_step)
  @search_gears.any(gear => {
    sure.travel_mm <= gear.travel_mm < slower.gear.travel_mm
      and @is_ever(:held, gear, tune, slower, faster)
  })
}

type Outcome = held | left

// Whether this gear is held, or left for a higher one, at a sharp speed between the two states.
fn Drive.is_ever(
  self,
  outcome: Outcome,
  gear: Gear,
  tune: Tune,
  slower: State,
  faster: State,
) -> Bool {
  @sharp_between(slower.rpm_in(gear), faster.rpm_in(gear)).any(rpm => {
    kmh = rpm / gear.ratio() / @scooter.chassis.pulley_rpm(1.0)
    @state(gear, tune, kmh, :full).is_shifting_up() == (outcome == :left)
  })
}
