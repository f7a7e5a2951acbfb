// How the rear pulley's squeeze on the belt reaches the front pulley, and when the belt slips.
//
// This is Euler's creep model. On each pulley the belt first keeps the tension that it arrives
// with, and then creeps over an arc in which the tension changes by the pull. The belt slips once
// that arc fills the smaller wrap. The tension, summed around a wrap, is what pushes a pulley's
// faces apart.
import ./pulleys { Gear, Pulleys }

pub type Friction = F64 where 0.05 <= it <= 2.0

pub type Belt {
  groove_friction: F64,  // The groove's wedging makes this several times the rubber's own.
  wedge: F64,
}

pub data Grip {
  front_force_n: F64,  // How hard the belt pushes the front pulley open.
  used: F64,  // The pull, as a share of the most that the belt can carry. Above 1, it slips.
}

pub fn Belt.new(pulleys: Pulleys, friction: Friction) -> Belt {
  Belt { groove_friction: friction / pulleys.half_groove().sin(), wedge: pulleys.wedge() }
}

// `clamp_n` is the rear pulley's squeeze, and `pull_n` is the difference between the tensions of
// the belt's two runs.
pub fn Belt.grip(self, gear: Gear, clamp_n: F64, pull_n: F64) -> Grip {
  rear_sum = clamp_n * @wedge
  max_pull_n = @max_pull_n(gear, clamp_n)
  carried_n = min(pull_n, max_pull_n)

  slack_n = @slack_tension_n(gear, rear_sum, carried_n)
  idle_arc = gear.front_wrap - @creep_arc(slack_n, carried_n)
  front_sum = (slack_n + carried_n) * idle_arc + carried_n / @groove_friction
  Grip { front_force_n: front_sum / @wedge, used: pull_n / max_pull_n }
}

// A push on the front pulley that no pull between these two can exceed, in this gear or a lower
// one, for this squeeze. The push is concave in the pull until the belt slips, and level from
// there, so it stays under its tangent at the least pull.
pub fn Belt.most_push_n(
  self,
  gear: Gear,
  clamp_n: F64,
  least_pull_n: F64,
  most_pull_n: F64,
) -> F64 {
  max_pull_n = @max_pull_n(gear, clamp_n)
  (least_n, most_n) = (min(least_pull_n, max_pull_n), min(most_pull_n, max_pull_n))
  slack_n = @slack_tension_n(gear, clamp_n * @wedge, least_n)
  creep = @creep_arc(slack_n, least_n)
  (tight_n, idle_arc) = (slack_n + least_n, gear.front_wrap - creep)
  creep_sum = least_n / @groove_friction

  // Each newton more of pull raises the tight run, and takes `easing` newtons off the slack one.
  easing = creep_sum / ((gear.rear_wrap - creep) * tight_n + creep_sum)
  slope = idle_arc - (idle_arc + creep_sum / slack_n) * easing
  (tight_n * idle_arc + creep_sum + max(slope, 0.0) * (most_n - least_n)) / @wedge
}

// The most that it carries without slipping. For one squeeze, it's least in the lowest gear.
pub fn Belt.max_pull_n(self, gear: Gear, clamp_n: F64) -> F64 {
  clamp_n * @wedge / @rear_sum_at_slip(gear)
}

fn Belt.creep_arc(self, slack_n: F64, pull_n: F64) -> F64 {
  (pull_n / slack_n).log1p() / @groove_friction
}

// The tension summed around the rear pulley, for each newton of pull, as the belt begins to slip.
fn Belt.rear_sum_at_slip(self, gear: Gear) -> F64 {
  arc = min(gear.front_wrap, gear.rear_wrap)
  (gear.rear_wrap - arc) / (@groove_friction * arc).expm1() + 1.0 / @groove_friction
}

// Finds the slack run's tension by Newton's method. The sum is convex in it, so steps down from the
// first guess never overshoot.
fn Belt.slack_tension_n(self, gear: Gear, rear_sum: F64, pull_n: F64) -> F64 {
  var slack_n = rear_sum / gear.rear_wrap
  loop {
    idle_arc = gear.rear_wrap - @creep_arc(slack_n, pull_n)
    excess = slack_n * idle_arc + pull_n / @groove_friction - rear_sum
    if not (excess > 1e-10 * rear_sum) { return slack_n }
    slack_n -= excess / (idle_arc + pull_n / (@groove_friction * (slack_n + pull_n)))
  }
}
