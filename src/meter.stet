// Turns a rate into whole units. It carries the fraction over, so a trickle isn't rounded away, and
// the total doesn't depend on the steps' lengths.
import ./flow { CellSize }

// This is more than the Amazon's flow. Ten seconds of it still fit in 64 bits.
pub const max_cubic_meters_per_second = 500_000

// Liters a second, or micrometers an hour.
pub type Rate = Int where 0 <= it <= max_cubic_meters_per_second * 1000
pub type Milliseconds = Int where 0 <= it <= 10_000

// A Rate times some Milliseconds.
pub type Amount = Int where 0 <= it <= max_cubic_meters_per_second * 1000 * 10_000

// An Amount of 1 is `scale / per_unit` units.
pub type Meter {
  pub readonly scale: Int where 1 <= it <= 1_000_000,
  pub readonly per_unit: Int where 250 * 250 <= it <= 1_000_000 * 1_000_000,
  pub readonly carry: Size = 0,
} where carry < per_unit

pub fn Meter.for_flow(cell_size: CellSize) -> Meter {
  Meter { scale: 1_000_000, per_unit: cell_size * cell_size }
}

pub fn Meter.for_rain() -> Meter { Meter { scale: 1, per_unit: 3_600_000 } }

pub fn Meter.measure(edit self, amount: Amount) -> Size {
  // What isn't handed out is carried.
  claim result * @per_unit + @carry == old @carry + amount * @scale
  claim never panics

  due = @carry + amount * @scale
  @carry = due % @per_unit
  due / @per_unit
}

test "a liter is ten units on a 10 m cell, however slowly it comes" {
  var meter = Meter.for_flow(10_000), total = 0
  for _ in 0..1000 { total += meter.measure(1) }
  expect total == 10
}
