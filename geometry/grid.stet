// The points whose coordinates are all whole multiples of a step.

import vectors { vec3 }
import ./measures { Bounds, Point }

pub type Grid {
  pub readonly step: F64,
  // How many steps make 1, if the step is a decimal such as 0.1 or 0.05. An F64 can't hold a tenth,
  // so 3 * 0.1 isn't 0.3, but 3 / 10 is.
  per_unit: F64?,
}

// This many steps from the origin, F64s are further apart than the multiples are.
const too_many_steps = F64(1 << 53)

// An F64 can't hold a larger power of ten exactly.
const largest_exact_power = 1e22

// The step has to be finite and above 0.
pub fn Grid.new(step: F64) -> Grid {
  claim identical(result.step, step)

  per_unit = (1.0 / step).round()
  is_decimal = 1.0 / per_unit == step and largest_exact_power % per_unit == 0.0
  Grid { step, per_unit: if is_decimal { per_unit } else { none } }
}

// Returns the grid's nearest point.
pub fn Grid.snap(self, point: Point) -> Point {
  claim @has(result)

  vec3(@nearest(point.x), @nearest(point.y), @nearest(point.z))
}

// Whether all of a box is within `limit` of a plane where one coordinate is a single multiple.
pub fn Grid.has_plane_through(self, box: Bounds, limit: F64) -> Bool {
  levels = @snap(box.center())
  gaps = (box.low - levels).abs().max((box.high - levels).abs())
  gaps.x <= limit or gaps.y <= limit or gaps.z <= limit
}

pub spec fn Grid.has(self, point: Point) -> Bool {
  @is_multiple(point.x) and @is_multiple(point.y) and @is_multiple(point.z)
}

// Any F64 that's far enough out is a multiple, to within rounding.
spec fn Grid.is_multiple(self, x: F64) -> Bool {
  opaque

  @steps_to(x).abs() >= too_many_steps or any count: Int { identical(x, @multiple(count)) }
}

fn Grid.nearest(self, x: F64) -> F64 {
  claim @is_multiple(result)

  steps = @steps_to(x)
  if steps.abs() >= too_many_steps { return x }

  // Far from the origin, `steps` may have been rounded to a half. What's left over isn't rounded.
  rough = steps.round()
  left_over = match @per_unit {
    some(per_unit) => x.mul_add(per_unit, -rough)
    none => rough.mul_add(-@step, x) / @step
  }

  @multiple((rough + left_over.round()).to_int() else panic("no coordinate is NaN"))
}

fn Grid.steps_to(self, x: F64) -> F64 {
  if @per_unit is some(per_unit) { x * per_unit } else { x / @step }
}

fn Grid.multiple(self, count: Int) -> F64 {
  if @per_unit is some(per_unit) { F64(count) / per_unit } else { F64(count) * @step }
}
