// What the sensor measures, and the upward movements that are made of it. Everything is a whole
// number of millimeters or milliseconds, so that speeds can be compared exactly.

// Milliseconds on the log's clock, which may count from 1970.
pub type Time = Int where 0 <= it <= 10_000_000_000_000

// Millimeters from wherever the sensor was zeroed. A log that goes past ten meters is in the wrong
// unit.
pub type Height = Int where -10_000 <= it <= 10_000

// Meters per second, for showing and for fitting a line. The stop call doesn't use it.
pub type Speed = Decimal(3)

pub data Reading { time: Time, height: Height }

// The bar going up from one reading to a later one.
pub data Rise { start: Reading, end: Reading }
  where start.time < end.time and start.height < end.height

pub fn Rise.distance(self) -> Int { @end.height - @start.height }

pub fn Rise.duration(self) -> Int { @end.time - @start.time }

// The mean speed, rounded down.
pub fn Rise.speed(self) -> Speed {
  claim result.units == 1000 * (@end.height - @start.height) / (@end.time - @start.time)

  Speed.units(@distance() * 1000 / @duration())
}

pub fn Rise.is_faster_than(self, other: Rise) -> Bool {
  @distance() * other.duration() > other.distance() * @duration()
}

pub data Rep {
  whole: Rise,
  // All of it, unless a dropout hid an end. Its speed is that of this part.
  timed: Rise,
  // The top end that it should have come back up to, if it has one.
  top: Height? = none,
}

const shortfall_mm = 100

// A missed lift is short, and so is the bounce of a bar that was dropped.
pub fn Rep.is_short(self) -> Bool {
  claim result == (@top is some(top) and @whole.end.height <= top - 100)

  @top is some(top) and top - @whole.end.height >= shortfall_mm
}

// Writes a speed to the nearest hundredth, as in "0.75".
pub fn format(speed: Speed) -> Text { (F64(speed.units) / 1000.0).to_fixed(2) }
