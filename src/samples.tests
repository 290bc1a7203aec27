// Measurements and options for the other tests.
import ./instrument { Value }
import ./measurements { Measurement }

pub fn measured(reading: Value, lowest: Value, highest: Value) -> Measurement {
  Measurement { reading, lowest, highest }
}

pub const header = "reading,lowest,highest\n"

pub fn sheet_of(given: [Measurement]) -> Text {
  header + given.map(one => "{one.reading},{one.lowest},{one.highest}\n").join("")
}

// A beam that's narrow enough to sample even these small inputs.
pub type NarrowBeam = Int where 4 <= it <= 8

// How many more entries there's room for than the plain table takes.
pub type Spare = Int where 0 <= it <= 6

type Small = Int where 0 <= it <= 6
type Width = Int where 0 <= it <= 3

// A measurement from a world so small that repeats and conflicts are common.
pub data Scattered { reading: Small, lowest: Small, width: Width }

pub fn scatter(points: [Scattered]) -> List<Measurement> {
  points.map(point => measured(point.reading, point.lowest, point.lowest + point.width))
}

type Gap = Int where 1 <= it <= 4
type Climb = Int where -1 <= it <= 5

// The way from one measurement of a mostly rising curve to the next.
pub data Step { gap: Gap, climb: Climb, width: Width }
pub type Steps = List<Step> where 1 <= it.size <= 10

// A curve whose tolerances leave room for guards. Every third reading is measured twice.
pub fn roomy_walk(steps: Steps) -> List<Measurement> {
  var given = List<Measurement>()
  for at, one in walk(steps) {
    room = 2 * (one.highest - one.lowest)
    given.push(measured(one.reading, 2 * one.lowest - room, 2 * one.highest + 1 - at % 2))
    if at % 3 == 2 {
      given.push(measured(one.reading, 2 * one.lowest - 3, 2 * one.lowest + 4))
    }
  }

  given.reversed()
}

// A rising curve whose tolerances are thousands of steps wide, so that a narrow beam samples them.
pub fn wide_walk(steps: Steps) -> List<Measurement> {
  var given = List<Measurement>(), reading = 0, middle = 0
  for step in steps {
    reading += step.gap
    middle += 1009 * (step.climb + 1)
    room = 701 * (step.width + 1)
    given.push(measured(reading, middle - room, middle + room))
  }

  given
}

pub fn walk(steps: Steps) -> List<Measurement> {
  var given = List<Measurement>(), reading = -5, lowest = -5
  for step in steps {
    reading += step.gap
    lowest += step.climb
    given.push(measured(reading, lowest, lowest + step.width))
  }

  given
}

// Chooses a row as the empty pan's, and moves the curve so that 0 is somewhere in its interval or
// just above it. Returns the moved rows and that row's reading.
pub fn around_zero(given: [Measurement], choice: u8) -> (List<Measurement>, Value) {
  empty = given[choice % given.size]
  shift = empty.lowest + Int(choice) / 3 % (empty.highest - empty.lowest + 2)
  (given.map(one => measured(one.reading, one.lowest - shift, one.highest - shift)), empty.reading)
}
