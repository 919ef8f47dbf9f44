// A quantity that changes over time, such as a river's flow.
import ./invalid { Invalid }
import ./meter { max_cubic_meters_per_second }
import ./units { max_height }

pub const ms_per_minute = 60_000

// Minutes from the start of a forecast. The limit is some 66 years, so that seconds fit in 32 bits.
pub type Minute = Int where 0 <= it <= 35_000_000

// What a number in a file measures. The limit on rain is four times the heaviest minute on record.
pub table Quantity | least: Int         | most: Int                   | unit: Str {
  intensity        | 0                  | 10_000                      | "mm an hour"
  discharge        | 0                  | max_cubic_meters_per_second | "m3 a second"
  level            | -max_height / 1000 | max_height / 1000           | "m"
}

// The solver counts in thousandths of the units that files use.
pub fn Quantity.thousandths(self, what: Str, value: F64) -> Int {
  (value * 1000.0).round().to_int(@least * 1000, @most * 1000)
    else fail Invalid { message: "{what}: {value} isn't from {@least} to {@most} {@unit}" }
}

data Reading { ms: Size, thousandths: Int }

pub type Series { readings: List<Reading> }

pub fn Series.new(what: Str, quantity: Quantity, points: [(Minute, F64)]) -> Series {
  if points.first() is not some((0, _)) {
    fail Invalid { message: "{what}: the series must start at minute 0" }
  }

  for at in 1..points.size {
    if points[at].0 <= points[at - 1].0 {
      fail Invalid { message: "{what}: minute {points[at].0} is out of order" }
    }
  }

  Series {
    readings: points.map(((minute, value)) => Reading {
      ms: minute * ms_per_minute,
      thousandths: quantity.thousandths(what, value),
    }),
  }
}

// Returns the latest reading's value, in thousandths.
pub fn Series.held(self, ms: Size) -> Int { @readings[@latest(ms)].thousandths }

// Follows a straight line between readings, and holds the last one.
pub fn Series.interpolated(self, ms: Size) -> Int {
  at = @latest(ms)
  from = @readings[at]
  to = @readings.get(at + 1) else return from.thousandths
  change = (to.thousandths - from.thousandths).mul_div(ms - from.ms, to.ms - from.ms, :half_even)
  from.thousandths + (change else panic("part of a change is no larger than all of it"))
}

// Returns the area under the straight lines for a step within one minute, in thousandths times
// milliseconds. Only running totals are rounded, so the steps' areas add up exactly.
pub fn Series.area(self, start: Size, ms: Size) -> Int {
  at = @latest(start)
  from = @readings[at]
  to = @readings.get(at + 1) else return from.thousandths * ms
  Int(area_until(from, to, start + ms) - area_until(from, to, start))
}

fn area_until(from: Reading, to: Reading, ms: Size) -> i128 {
  (elapsed, span) = (i128(ms - from.ms), i128(to.ms - from.ms))
  change = i128(to.thousandths - from.thousandths)
  (2 * span * from.thousandths + change * elapsed) * elapsed / (2 * span)
}

fn Series.latest(self, ms: Size) -> Int {
  @readings.partition_point(reading => reading.ms <= ms) - 1
}

test "a series is held or interpolated, and keeps its last value" {
  series = Series("it", :level, [(0, 1.0), (2, -3.0), (3, 0.5)])
  times = [0, 30_000, 119_999, 120_000, 180_000, 999_000]
  expect times.map(ms => series.held(ms)) == [1000, 1000, 1000, -3000, 500, 500]
  expect times.map(ms => series.interpolated(ms)) == [1000, 0, -3000, -3000, 500, 500]
}

test "a series starts at 0 and goes forward" {
  expect Series("it", :level, []) fails Invalid { .. }
  expect Series("it", :level, [(1, 0.0)]) fails Invalid { .. }
  expect Series("it", :level, [(0, 0.0), (5, 0.0), (5, 1.0)]) fails Invalid {
    message: "it: minute 5 is out of order",
  }
}
