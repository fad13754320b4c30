// Where a figure goes in a graph. Both graphs have the distance traveled along the bottom.
import ../rules/track { Step, steps }
import ../scene/drawing { Spot }

pub const width = 440.0
pub const height = 172.0
pub const left = 34.0
pub const right = 424.0
pub const top = 12.0
pub const bottom = 150.0

// The upright axis. It runs between two whole numbers of ticks, which are at least two apart.
pub data Scale { tick: Int, lowest: Int, highest: Int }

pub fn Scale.new(values: [F64]) -> Scale {
  (low, high) = (values.min() else 0.0, values.max() else 0.0)
  tick = [1, 2, 5].first_where(it => high - low <= 5.0 * F64(it)) else 10
  lowest = (low / F64(tick)).floor().to_int_clamped() * tick
  highest = (high / F64(tick)).ceil().to_int_clamped() * tick
  Scale { tick, lowest, highest: max(highest, lowest + 2 * tick) }
}

pub fn Scale.ticks(self) -> List<Int> {
  List.filled_by((@highest - @lowest) / @tick + 1, i => @lowest + i * @tick)
}

pub fn Scale.y(self, value: F64) -> F64 {
  bottom - (bottom - top) * (value - F64(@lowest)) / F64(@highest - @lowest)
}

pub fn x(step: Int) -> F64 { x_of_share(F64(step) / F64(steps)) }

pub fn x_of_share(share: F64) -> F64 { left + (right - left) * share }

pub fn step_at(across: F64) -> Step {
  ((across - left) / (right - left) * F64(steps)).round().to_int_clamped(0, steps)
}

// A spot for each value, where there's one value for each step from the start.
pub fn Scale.plot(self, values: [F64]) -> List<Spot> {
  List.filled_by(values.size, step => Spot { x: x(step), y: @y(values[step]) })
}
