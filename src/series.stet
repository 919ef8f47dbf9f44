// A quantity that changes over time, such as a river's flow.
import ./invalid { Invalid }

pub const ms_per_minute = 60_000

// Minutes from the start of a forecast. The limit is some 66 years, so that seconds fit in 32 bits.
pub type Minute = Int where 0 <= it <= 35_000_000

data Reading { ms: Size, thousandths: Int }

pub type Series { readings: List<Reading> }

// Files have meters, cubic meters and millimeters, and the solver counts thousandths of them.
pub fn thousandths(value: F64) -> Int {
  (value * 1000.0).round().to_int() else panic("its range was checked when it was read")
}

pub fn Series.new(what: Str, points: [(Minute, F64)]) -> Series {
  if points.first() is not some((0, _)) {
    fail Invalid { message: "{what}: the series must start at minute 0" }
  }

  for at in 1..points.size {
    if points[at].0 <= points[at - 1].0 {
      fail Invalid { message: "{what}: minute {points[at].0} is out of order" }
    }
  }

  Series {
    readings: points.map(((minute, value)) => Reading {
      ms: minute * ms_per_minute,
      thousandths: thousandths(value),
    }),
  }
}

// Returns the latest reading's value, in thousandths.
pub fn Series.held(self, ms: Size) -> Int { @readings[@latest(ms)].thousandths }

// Follows a straight line between readings, and holds the last one.
pub fn Series.interpolated(self, ms: Size) -> Int {
  at = @latest(ms)
  from = @readings[at]
  to = @readings.get(at + 1) else return from.thousandths
  change = (to.thousandths - from.thousandths).mul_div(ms - from.ms, to.ms - from.ms, :half_even)
  from.thousandths + (change else panic("part of a change is no larger than all of it"))
}

fn Series.latest(self, ms: Size) -> Int {
  @readings.partition_point(reading => reading.ms <= ms) - 1
}

test "a series is held or interpolated, and keeps its last value" {
  series = Series("it", [(0, 1.0), (2, -3.0), (3, 0.5)])
  times = [0, 30_000, 119_999, 120_000, 180_000, 999_000]
  expect times.map(ms => series.held(ms)) == [1000, 1000, 1000, -3000, 500, 500]
  expect times.map(ms => series.interpolated(ms)) == [1000, 0, -3000, -3000, 500, 500]
}

test "a series starts at 0 and goes forward" {
  expect Series("it", []) fails Invalid { .. }
  expect Series("it", [(1, 0.0)]) fails Invalid { .. }
  expect Series("it", [(0, 0.0), (5, 0.0), (5, 1.0)]) fails Invalid {
    message: "it: minute 5 is out of order",
  }
}
