// Temperatures, and what is kept of several of them once they've been folded together.

// Four places hold the sixteenths of a degree that digital sensors report. Sums are exact, so they
// don't depend on the order in which readings are folded.
pub type Degrees = Decimal(4)

// In degrees Celsius. With this upper limit, a day's sum fits even with a reading each microsecond.
pub type Temperature = Degrees where -273.15 <= it <= 9999.9999

pub fn parse_temperature(text: Str) -> Temperature? { Temperature.of(try Degrees.read(text)) }

// Describes one reading or more.
pub data Summary { count: Int, sum: Degrees, min: Temperature, max: Temperature }
  where count >= 1 and min <= max

pub fn Summary.of_one(temperature: Temperature) -> Summary {
  claim result.describes([temperature])

  Summary { count: 1, sum: temperature, min: temperature, max: temperature }
}

pub fn Summary.merged(self, other: Summary) -> Summary {
  claim every these: [Temperature], those: [Temperature] {
    if @describes(these) and other.describes(those) { result.describes(these + those) }
  }

  Summary {
    count: @count + other.count,
    sum: @sum + other.sum,
    min: min(@min, other.min),
    max: max(@max, other.max),
  }
}

// A reading that only reaches the limit isn't above it.
pub fn Summary.is_above(self, limit: Temperature) -> Bool {
  claim every readings: [Temperature] {
    if @describes(readings) {
      result == any reading in readings { reading > limit }
    }
  }

  @max > limit
}

pub fn Summary.mean(self) -> Degrees { @sum.div(@count, :half_even) }

// Whether this has the exact count, sum, minimum and maximum of these readings.
pub spec fn Summary.describes(self, readings: [Temperature]) -> Bool {
  @count == readings.size
    and @sum.units == readings.sum(reading => reading.units)
    and readings.has(@min)
    and readings.has(@max)
    and every reading in readings { @min <= reading <= @max }
}
