// Where a block places its sound.
import ./problem { Location, Problem, has_error }

pub table Axis | title: Str  | is_polar: Bool | default: Number? {
  azimuth      | "azimuth"   | true           | none
  elevation    | "elevation" | true           | none
  distance     | "distance"  | true           | 1.0
  x            | "X"         | false          | none
  y            | "Y"         | false          | none
  z            | "Z"         | false          | 0.0
}

// One position element, as it's written. With a `bound`, it's a limit on a loudspeaker's place.
pub data Coordinate { axis: Text, value: Text, is_bound: Bool, at: Location }

// A NaN would make a channel differ from its own copy.
pub type Number = F64 where not it.is_nan()

// A value for each of the three polar axes, or each of the three Cartesian ones.
pub data Position { values: List<(Axis, Number)> }

pub fn Position.is_polar(self) -> Bool { @values.any(((axis, _)) => axis.is_polar) }

pub fn Position.describe(self) -> Text {
  @values.map(((axis, value)) => "{axis.title} {value}").join(", ")
}

fn number_in(text: Str) -> Number? { Number.of(try text.to_float()) }

fn range_problem(block: Str, axis: Axis, value: F64, at: Location) -> Problem? {
  has = "{block} has {axis.title} {value}"
  match axis {
    :azimuth if value.abs() > 180.0 => at.error("{has}, outside -180 to 180")
    :elevation if value.abs() > 90.0 => at.error("{has}, outside -90 to 90")
    :distance if value < 0.0 => at.error("{has}, which is negative")
    :x | :y | :z if value.abs() > 1.0 => at.warning("{has}, outside the room's -1 to 1")
    else => none
  }
}

// Fails with the Problem that keeps the coordinates from giving one position. `at` is the block's.
pub fn of(
  block: Str,
  at: Location,
  coordinates: [Coordinate],
  edit problems: List<Problem>,
) -> Position {
  claim if has_error(old problems) { has_error(problems) }

  var given = Map<Axis, Number>()
  for written in coordinates {
    axis = Axis.all.first_where(candidate => candidate.title == written.axis)
      else fail written.at.error("{block} has the unknown coordinate \"{written.axis}\"")
    value = number_in(written.value)
      else fail written.at.error("the {axis.title} of {block}, \"{written.value}\", isn't a number")
    if range_problem(block, axis, value, written.at) is some(problem) { problems.push(problem) }
    if written.is_bound { continue }
    if given.has(axis) {
      fail written.at.error("{block} gives its {axis.title} twice")
    }

    given[axis] = value
  }

  is_polar = (given.keys().first() else fail at.error("{block} has no position")).is_polar
  if given.any((axis, _) => axis.is_polar != is_polar) {
    fail at.error("{block} mixes polar and Cartesian coordinates")
  }

  var values = List<(Axis, Number)>()
  for axis in Axis.all {
    if axis.is_polar != is_polar { continue }
    value = given.get(axis) else axis.default else fail at.error("{block} has no {axis.title}")
    values.push((axis, value))
  }

  Position { values }
}
