// Measurements for the other tests.
import ./instrument { Value }
import ./measurements { Measurement }

pub fn measured(reading: Value, lowest: Value, highest: Value) -> Measurement {
  Measurement { reading, lowest, highest }
}

type Small = Int where 0 <= it <= 6
type Width = Int where 0 <= it <= 3

// A measurement from a world so small that repeats and conflicts are common.
pub data Scattered { reading: Small, lowest: Small, width: Width }

pub fn scatter(points: [Scattered]) -> List<Measurement> {
  points.map(point => measured(point.reading, point.lowest, point.lowest + point.width))
}
